// Repairs that are made with loose parts.
import calls { Edit }
import tasks
import test_tabs { css }
import server/scenarios { becomes_true, kill, start }
import ./depot { claiming, correct, open_depot, writing_off }
import ./fixtures { model, with_faults, wrecked, wrecked_with }
import ./main { play }
import ./models
import ./repairs

with scenarios

test "a loose part is proposed, promised, freed and fitted, and each screen says where it's from"
    with test_tabs {
  play(() => {
    depot = open_depot()
    a = depot.add("A", with_faults([:screen]))
    expect depot.status(a) == :waiting
    tab = depot.ana.open_tab("/shortages")
    tab.click("Record a delivery of screen, Small")
    expect tab.value("How many") == "1"
    tab.type("How many", "3")
    tab.type("Crate", "s1")
    for button in ["Record the delivery", "Bench list"] { tab.click(button) }
    expect tab.texts(css(".route")) == ["Loose screen from crate S1"]
    expect depot.shortages().is_empty() and depot.tally(1) == [3, 0, 0, 0]

    tab.click("Claim A")
    expect tab.texts(css(".step")) == ["Take the loose screen from crate S1"]
    expect tab.texts(css(".parts .state"))[0] == "faulty, with a loose one promised from crate S1"
    expect depot.tally(1) == [2, 1, 0, 0] and not tab.has_text(css("body"), "stock has changed")
    for button in ["Release", "Release it"] { tab.click(button) }
    expect depot.tally(1) == [3, 0, 0, 0]

    for button in ["Bench list", "Claim A", "Finish the repair", "It's repaired"] {
      tab.click(button)
    }

    if each(false, true) {
      kill()
      start([])
    }

    tab.visit("/laptops/{a}")
    expect tab.is_visible("Ready to go")
    expect tab.texts(css(".parts .state"))[0] == "replaced with a loose one from crate S1"
    tab.click("Loose parts")
    expect tab.texts(css("tbody td")) == ["Screen, Small", "S1", "3", "2", "0", "1", "0"]
  })
}

test "a delivery saves a laptop from being taken apart" {
  play(() => {
    depot = open_depot()
    _ = depot.add("A", with_faults([:screen]))
    b = depot.add("B", with_faults([:keyboard]))
    expect depot.proposed() == ["A: screen from B"] and depot.status(b) == :for_parts

    _ = depot.deliver(:screen, 1)
    expect depot.proposed() == ["A: screen from crate S1"] and depot.status(b) == :waiting
    expect depot.shortages() == [(:keyboard, 1, 0)]

    _ = depot.deliver(:keyboard, 1, crate: "K1")
    expect depot.proposed() == ["A: screen from crate S1", "B: keyboard from crate K1"]
  })
}

test "salvage is used first, and then the oldest delivery" {
  play(() => {
    depot = open_depot()
    for serial in ["A", "B", "C"] { _ = depot.add(serial, with_faults([:screen])) }
    _ = depot.add("D", wrecked)
    for crate in ["S1", "S2"] { _ = depot.deliver(:screen, 1, crate: crate) }
    expect depot.proposed()
      == ["A: screen from D", "B: screen from crate S1", "C: screen from crate S2"]
  })
}

test "loose parts are spare until a proposal uses them, perhaps beside a donor's" {
  play(() => {
    depot = open_depot()
    for serial in ["A", "B", "C"] { _ = depot.add(serial, with_faults([:screen, :battery])) }
    _ = depot.deliver(:screen, 2)
    expect depot.proposed().is_empty()
    expect depot.shortages() == [(:battery, 3, 0), (:screen, 1, 2)]

    _ = depot.add("D", wrecked_with([:screen]))
    expect depot.proposed() == ["A: screen from crate S1, battery from D"]
    expect depot.shortages() == [(:battery, 2, 0), (:screen, 1, 1)]
  })
}

test "loose storage counts as wiped, and a hold doesn't give it back" {
  play(() => {
    depot = open_depot()
    a = depot.add("A", with_faults([:storage], is_wiped: false))
    id = depot.deliver(:storage, 1)
    depot.repair(a, [:storage])
    expect depot.status(a) == :ready

    depot.hold_back(a, with_faults([:storage]))
    expect depot.status(a) == :waiting and depot.shortages() == [(:storage, 1, 0)]
    expect depot.tally(id) == [0, 0, 1, 0]
  })
}

test "a laptop with loose storage in it has to be held back, and not marked as unwiped" {
  play(() => {
    depot = open_depot()
    a = depot.add("A", with_faults([:storage]))
    _ = depot.deliver(:storage, 1)
    depot.repair(a, [:storage])
    expect correct(depot, a, it => { it.condition.is_wiped = false }) fails e
      and e.message.starts_with("A now has loose storage from crate S1")
  })
}

test "a promised part can't be written off, or made not to fit" with test_tabs {
  play(() => {
    depot = open_depot()
    a = depot.add("A", with_faults([:screen]))
    id = depot.deliver(:screen, 3)
    _ = depot.ana.send(claiming(a, [:screen]))
    (claimed, widening) = (depot.seen_claim(a), retyping(depot.xo, model("XO", "Small")))
    expect depot.ana.send(writing_off(id, 1)) fails e and e.kind is :forbidden
    expect depot.elena.send(writing_off(id, 3)) fails e and e.message.ends_with("delivery has 2.")
    expect depot.elena.send(widening) fails e and e.message.starts_with("That would spoil ana's")
    depot.elena.send(writing_off(id, 2))
    expect depot.tally(id) == [0, 1, 0, 2]

    depot.ana.send(Server.repairs.release(claimed))
    _ = depot.elena.send(widening)
    expect depot.tally(id) == [1, 0, 0, 2] and depot.status(a) == :waiting

    // The MG shares that type of screen, so the delivery is only marked once it has changed too.
    tab = depot.ana.open_tab("/loose-parts")
    expect not tab.is_visible("Fits no model")
    _ = depot.elena.send(retyping(depot.mg, depot.elena.send(Server.models.list())[0].details))
    tab.reload()
    expect tab.is_visible("Fits no model")
  })
}

fn retyping(id: Str, was: models.ModelDetails) -> calls.ExportCall<models.ModelDetails> {
  var now = copy was
  now.types.screen = "Wide"
  Server.models.update(id, Edit.of(was, now))
}

test "a delivery changes no claimed repair, and a claim whose crate has changed says so"
    with test_tabs {
  play(() => {
    depot = open_depot()
    a = depot.add("A", with_faults([:screen]))
    _ = depot.add("B", with_faults([:keyboard]))
    _ = depot.ana.send(claiming(a, [:screen]))
    claimed = depot.seen_claim(a)
    first = depot.deliver(:screen, 1)
    _ = depot.deliver(:screen, 1, crate: "S2")
    depot.ana.send(Server.repairs.release(claimed))  // It would be refused if anything had changed.

    tab = depot.bruno.open_tab("/")
    tab.set_network(:late_request(2s))
    tab.click("Claim A")
    depot.elena.send(writing_off(first, 1))
    expect becomes_true(
      20s,
      () => tab.texts(css(".step")) == ["Take the loose screen from crate S2"],
    )
    expect tab.has_text(css(".toast"), "The stock has changed")
  })
}

test "if the last loose part is claimed just as it's written off, only one is saved" {
  set_time_limit(5m)
  play(() => {
    depot = open_depot()
    a = depot.add("A", with_faults([:screen]))
    id = depot.deliver(:screen, 1)
    simulate(only: [], () => {
      statuses = tasks.all(
        () => depot.ana.post_call(claiming(a, [:screen])).status(),
        () => depot.elena.post_call(writing_off(id, 1)).status(),
      )

      expect (statuses, depot.status(a), depot.tally(id))
        == if statuses.0 == 200 {
          ((200, 400), :on_bench, [0, 1, 0, 0])
        } else {
          ((400, 200), :waiting, [0, 0, 0, 1])
        }
    })
  })
}
