import calls { Edit, Seen }
import tasks
import test_tabs { css }
import server/scenarios { kill, start, wait }
import ../share/condition { Health }
import ./deliveries { DeliveryRow }
import ./depot { Depot, claiming, correct, open_depot, taking_out, writing_off }
import ./dispatch
import ./fixtures { with_faults, wrecked, wrecked_with }
import ./inventory
import ./laptops
import ./main { play }
import ./repairs

with scenarios

// Returns the reason, once it has seen that nothing has changed.
fn refusal(depot: Depot, id: Int, part: Part, crate: Crate = "S1") -> Text {
  before = records(depot, id)
  _ = depot.ana.send(taking_out(id, part, crate: crate)) catch e {
    expect records(depot, id) == before
    return e.message
  }

  panic("it was taken out")
}

fn records(
  depot: Depot,
  id: Int,
) -> (inventory.LaptopSheet, List<inventory.Deed>, List<DeliveryRow>) {
  sheet = depot.sheet(id)
  (sheet, depot.ana.send(Server.inventory.history(id)), depot.deliveries())
}

test "a part becomes a delivery of one, of its own type, and is all that its laptop loses" {
  play(() => {
    depot = open_depot()
    d = depot.add("D", wrecked, model_id: depot.mg)
    (part, part_type) = each((Part.screen, "Small"), (:battery, "Large"), (:storage, "Large"))
    id = depot.ana.send(taking_out(d, part, crate: " río  1"))
    expect depot.deliveries().map(it => (it.id, it.part, it.part_type, it.count, it.crate))
      == [(id, part, part_type, 1, "RÍO 1")]

    parts = depot.sheet(d).parts
    for it in Part.all {
      expect parts.get(it).state == if it == part { :missing } else { :working }
    }
  })
}

test "a proposal follows its part to the crate" {
  play(() => {
    depot = open_depot()
    part = each(Part.screen, :storage)
    (a, d) = (depot.add("A", with_faults([part])), depot.add("D", wrecked))
    expect depot.proposed() == ["A: {part.name} from D"]
    id = depot.ana.send(taking_out(d, part))
    expect depot.proposed() == ["A: {part.name} from crate S1"]
    depot.repair(a, [part])
    expect depot.status(a) == :ready and depot.tally(id) == [0, 0, 1, 0]
  })
}

test "it's used after salvage and older deliveries" {
  play(() => {
    depot = open_depot()
    for serial in ["A", "B", "C"] { _ = depot.add(serial, with_faults([:screen])) }
    (d, _) = (depot.add("D", wrecked), depot.add("E", wrecked))
    _ = depot.deliver(:screen, 1)
    _ = depot.ana.send(taking_out(d, :screen, crate: "S2"))
    expect depot.proposed()
      == ["A: screen from E", "B: screen from crate S1", "C: screen from crate S2"]
  })
}

test "a spare is still one spare once it's taken out" {
  play(() => {
    depot = open_depot()
    for serial in ["A", "B"] { _ = depot.add(serial, with_faults([:screen, :battery])) }
    d = depot.add("D", wrecked_with([:battery]))
    expect depot.shortages() == [(:battery, 2, 0), (:screen, 1, 1)]
    _ = depot.ana.send(taking_out(d, :screen))
    expect depot.shortages() == [(:battery, 2, 0), (:screen, 1, 1)]
  })
}

// ## Refusals

test "it's refused for every other status" {
  play(() => {
    depot = open_depot()
    _ = depot.deliver(:battery, 2)
    (sent, claimed) = (depot.add("A", with_faults([])), depot.add("B", with_faults([:battery])))
    depot.ana.send(Server.dispatch.send_back([sent]))
    _ = depot.ana.send(claiming(claimed, [:battery]))
    for (id, status) in [
      (sent, "Sent back"),
      (claimed, "On a bench"),
      (depot.add("C", with_faults([])), "Ready to go"),
      (depot.add("D", with_faults([], is_wiped: false)), "Needs wiping"),
      (depot.add("E", with_faults([:battery])), "Can be fixed"),
      (depot.add("F", with_faults([:keyboard]), model_id: depot.mg), "Waiting for parts"),
    ] {
      expect refusal(depot, id, :screen).ends_with("is listed as \"{status}\".")
    }

    expect depot.ana.send(taking_out(99, :screen)) fails e and e.kind is :not_found
  })
}

test "it's refused for a part that's faulty, missing or unwiped, and without a crate" {
  play(() => {
    depot = open_depot()
    var found = wrecked_with([:keyboard], is_wiped: false)
    found.parts.battery = :missing
    d = depot.add("D", found)
    for (part, state) in [
      (Part.keyboard, "faulty"),
      (:battery, "missing"),
      (:storage, "not wiped"),
    ] {
      expect refusal(depot, d, part)
        == "The {part.name} of D is {state}, so it can't be kept as a loose part."
    }

    no_crate = "Name the crate, in up to 40 characters."
    expect refusal(depot, d, :screen, crate: "\u{200e}") == no_crate
    for blank in ["", " "] {
      body = `{"part":"screen",` + "\"id\":{d},\"crate\":\"{blank}\"}"
      reply = depot.ana.post("/_calls/take_outs/take_out", body)
      expect reply.status() == 400 and reply.body.contains(no_crate)
    }

    expect depot.deliveries().is_empty()
    _ = depot.bruno.send(taking_out(d, :screen))
    expect refusal(depot, d, :screen) == "The screen of D has already been taken out."
  })
}

test "its crate has to fit once it's in capitals, as does a delivery's" {
  play(() => {
    depot = open_depot(share_screens: false)
    d = depot.add("D", wrecked)
    (too_long, longest, no_crate) =
      ("ß".repeat(21), "ß".repeat(20), "Name the crate, in up to 40 characters.")
    expect depot.deliver(:screen, 1, crate: too_long) fails e
      and e.field == "crate"
      and e.message == no_crate
    expect depot.ana.send(taking_out(d, :screen, crate: too_long)) fails e
      and e.field == "crate"
      and e.message == no_crate
    expect depot.sheet(d).parts.screen.state == :working

    _ = depot.deliver(:screen, 1, crate: longest)
    _ = depot.ana.send(taking_out(d, :screen, crate: longest))
    expect depot.deliveries().map(it => it.crate) == ["S".repeat(40), "S".repeat(40)]
  })
}

test "it's refused for a part that a repair has, even once that laptop is held back" {
  play(() => {
    depot = open_depot()
    (a, d) = (depot.add("A", with_faults([:screen])), depot.add("D", wrecked))
    _ = depot.bruno.send(claiming(a, [:screen]))
    expect refusal(depot, d, :screen) == "The screen of D is promised to bruno's repair of A."
    _ = depot.ana.send(taking_out(d, :battery))

    depot.bruno.send(Server.repairs.finish(depot.seen_claim(a)))
    expect refusal(depot, d, :screen) == "The screen of D has already been given to A."
    depot.hold_back(a, wrecked)
    expect refusal(depot, d, :screen) == "The screen of D has already been given to A."

    // That screen is now in A, which can give it up again.
    _ = depot.ana.send(taking_out(a, :screen))
    expect depot.deliveries().map(it => it.part) == [:screen, :battery]
  })
}

test "if two people take out a part at the same moment, just one does" {
  set_time_limit(5m)
  play(() => {
    depot = open_depot()
    d = depot.add("D", wrecked)
    simulate(only: [], () => {
      statuses = tasks.all(
        () => depot.ana.post_call(taking_out(d, :screen, crate: "S1")).status(),
        () => depot.bruno.post_call(taking_out(d, :screen, crate: "S2")).status(),
      )

      expect statuses == (200, 400) or statuses == (400, 200)
      expect depot.deliveries().map(it => it.crate) == [if statuses.0 == 200 { "S1" } else { "S2" }]
    })
  })
}

// ## The laptop afterwards

test "a correction can't bring the part back, and the delivery keeps its crate and type" {
  play(() => {
    depot = open_depot()
    d = depot.add("D", wrecked)
    _ = depot.ana.send(taking_out(d, :battery))
    before = depot.deliveries()
    expect correct(depot, d, it => { it.condition.parts.battery = each(:working, :faulty) }) fails e
      and e.message == "The battery of D has been taken out, so it has to stay marked as missing."

    correct(depot, d, it => { (it.crate, it.model_id) = ("C9", depot.mg) })
    for health in [Health.missing, :working] {
      correct(depot, d, it => { it.condition.parts.screen = health })
    }

    expect depot.deliveries() == before
  })
}

test "a laptop that was only proposed as a donor is never repaired once a part is taken out" {
  play(() => {
    depot = open_depot()
    _ = depot.add("A", with_faults([:screen]))
    b = depot.add("B", with_faults([:keyboard]))
    id = depot.ana.send(taking_out(b, :screen))
    expect depot.proposed() == ["A: screen from crate S1"] and depot.shortages().is_empty()

    depot.elena.send(writing_off(id, 1))
    for part in Part.all { _ = depot.deliver(part, 5, crate: "S2") }
    expect depot.proposed() == ["A: screen from crate S2"] and depot.status(b) == :for_parts
    expect depot.ana.send(claiming(b, [:screen, :keyboard])) fails e
      and e.message == "B gives parts to other laptops, so it won't be repaired."

    // It's salvage now, which comes before loose parts.
    _ = depot.add("C", with_faults([:battery]))
    expect depot.proposed() == ["A: screen from crate S2", "C: battery from B"]
  })
}

test "nor is one that turns out not to be beyond repair, even with its own part" {
  play(() => {
    depot = open_depot()
    d = depot.add("D", wrecked)
    _ = depot.ana.send(taking_out(d, :screen))
    correct(depot, d, it => { it.condition.is_beyond_repair = false })
    expect depot.proposed().is_empty() and depot.status(d) == :for_parts
  })
}

test "an engineer can still remove the laptop, even while its part is promised" {
  play(() => {
    depot = open_depot()
    (a, d) = (depot.add("A", with_faults([:screen])), depot.add("D", wrecked))
    id = depot.ana.send(taking_out(d, :screen))
    _ = depot.ana.send(claiming(a, [:screen]))
    sheet = depot.elena.send(Server.inventory.sheet(d))
    expect sheet.may_remove
    removing = Server.laptops.remove(Seen.of(sheet.record))
    expect depot.ana.send(removing) fails e and e.kind is :forbidden
    depot.elena.send(removing)
    depot.finish(a)
    expect depot.tally(id) == [0, 0, 1, 0]
  })
}

// ## The page

test "a part is taken out from its laptop's screen, and each history links to the other"
    with test_tabs {
  play(() => {
    depot = open_depot()
    d = depot.add("D", wrecked)
    tab = depot.ana.open_tab("/laptops/{d}")
    tab.click("Take out the screen")
    expect tab.has_text(css("dialog"), "This can't be undone.")
    tab.type("Crate", "cañada 1")
    tab.set_network(each(:ok, :lost_reply(1)))
    tab.click("Take it out")
    wait(1m)
    expect not tab.is_visible(css("dialog"))
    if each(false, true) {
      kill()
      start([])
      tab.reload()
    }

    expect tab.texts(css(".parts .state")) == ["missing", "works", "works", "works"]
    expect not tab.is_visible("Take out the screen") and tab.count(css(".parts button")) == 3
    expect tab.texts(css(".deed"))[0] == "ana took its screen out, to crate CAÑADA 1"
    tab.click("crate CAÑADA 1")
    expect tab.texts(css(".deed")) == ["ana took it out of D"]
    tab.click("D")
    expect tab.address() == "/laptops/{d}"
    tab.click("Loose parts")
    expect tab.texts(css("tbody td")) == ["Screen, Small", "CAÑADA 1", "1", "1", "0", "0", "0"]
  })
}

test "it's only offered for a part that could be taken out" with test_tabs {
  play(() => {
    depot = open_depot()
    a = depot.add("A", with_faults([:screen]))
    d = depot.add("D", wrecked_with([:keyboard], is_wiped: false))
    _ = depot.ana.send(claiming(a, [:screen]))
    tab = depot.bruno.open_tab("/laptops/{a}")
    expect tab.count(css(".parts button")) == 0
    tab.visit("/laptops/{d}")
    expect tab.count(css(".parts button")) == 1 and tab.is_visible("Take out the battery")
    for button in ["Mark as wiped", "It's wiped"] { tab.click(button) }
    expect tab.is_visible("Take out the storage")
  })
}

test "the form says why it's refused, and neither Enter nor Cancel saves it" with test_tabs {
  play(() => {
    depot = open_depot()
    d = depot.add("D", wrecked)
    tab = depot.ana.open_tab("/laptops/{d}")
    tab.click("Take out the battery")
    tab.type("Crate", " ")
    tab.click("Take it out")
    expect tab.texts(css(".field-error")) == ["Name the crate, in up to 40 characters."]
    tab.type("Crate", "B1")
    tab.press_in("Crate", "enter")
    expect tab.is_focused("Take it out")
    tab.click("Cancel")
    expect depot.deliveries().is_empty()

    tab.click("Take out the screen")
    expect tab.value("Crate") == ""
    tab.type("Crate", "S1")
    _ = depot.bruno.send(taking_out(d, :screen, crate: "S2"))
    wait(5s)
    tab.click("Take it out")
    expect tab.has_text(css("dialog"), "The screen of D has already been taken out.")
    expect depot.deliveries().map(it => it.crate) == ["S2"]
  })
}
