import test_tabs { css }
import server/scenarios { wait }
import ./depot { claiming, one, open_depot, spare, stocked_depot, two, wreck }
import ./fixtures { with_faults, wrecked, wrecked_with }
import ./main { play }

with scenarios

test "a faulty part is replaced from the next most broken laptop" with test_tabs {
  play(() => {
    depot = stocked_depot()
    tab = depot.ana.open_tab("/")
    for button in ["Claim ONE", "Problem with the screen", "It is faulty", "Record it"] {
      tab.click(button)
    }

    expect tab.texts(css(".step")) == ["Take the screen from TWO"]
    expect tab.has_text(css(".toast"), "Take the screen from TWO instead.")
    expect depot.sheet(wreck).parts.screen.state == :faulty
    expect depot.status(two) == :for_parts
  })
}

test "with no other part, the repair is released and frees the rest" with test_tabs {
  play(() => {
    depot = stocked_depot()
    tab = depot.ana.open_tab("/")
    for button in ["Claim TWO", "Problem with the battery", "It is missing", "Record it"] {
      tab.click(button)
    }

    expect tab.has_text(css(".toast"), "There's no other battery")
      and tab.is_visible("Waiting for parts")
    tab.visit("/laptops/{spare}")
    expect tab.texts(css(".parts .state")) == ["faulty", "works", "missing", "faulty"]
  })
}

test "storage that turns out to be no good isn't offered again" {
  play(() => {
    depot = open_depot()
    patient = depot.add("A", with_faults([:storage]))
    _ = depot.add("B", wrecked)
    _ = depot.add("C", wrecked_with([], is_wiped: false))
    _ = depot.ana.send(claiming(patient, [:storage]))
    problem: Problem = each(:faulty, :missing, :not_wiped)
    expect depot.ana.send(Server.bad_parts.report(depot.seen_claim(patient), :storage, problem))
      is none
    expect depot.status(patient) == :waiting
  })
}

test "a report is refused from a colleague, if it makes no sense, or if it comes twice" {
  play(() => {
    depot = stocked_depot()
    _ = depot.ana.send(claiming(one, [:screen]))
    seen = depot.seen_claim(one)
    reporting = Server.bad_parts.report(seen, :screen, :faulty)
    expect depot.bruno.send(reporting) fails e and e.kind is :forbidden
    expect depot.ana.send(Server.bad_parts.report(seen, :battery, :faulty)) fails e
      and e.kind is :invalid
    expect depot.ana.send(Server.bad_parts.report(seen, :screen, :not_wiped)) fails e
      and e.kind is :invalid
    _ = depot.ana.send(reporting)
    expect depot.ana.send(reporting) fails e and e.code == "changed_elsewhere"
  })
}

// ## Loose parts

test "a bad loose part is written off alone, and only once" with test_tabs {
  play(() => {
    depot = open_depot()
    a = depot.add("A", with_faults([:screen]))
    id = depot.deliver(:screen, 2)
    tab = depot.ana.open_tab("/")
    tab.click("Claim A")
    late = Server.bad_parts.report(depot.seen_claim(a), :screen, :faulty)
    for button in ["Problem with the screen", "It is faulty", "Record it"] { tab.click(button) }
    expect tab.has_text(css(".toast"), "Take the next loose screen from crate S1 instead.")
    expect depot.tally(id) == [0, 1, 0, 1]

    expect depot.elena.send(late) fails e and e.code == "changed_elsewhere"
    expect depot.tally(id) == [0, 1, 0, 1]

    for button in ["Problem with the screen", "It is missing", "Record it"] { tab.click(button) }
    expect tab.is_visible("Waiting for parts") and depot.tally(id) == [0, 0, 0, 2]
  })
}

test "a ticket that was open before a colleague's report doesn't write off the next part"
    with test_tabs {
  play(() => {
    depot = open_depot()
    a = depot.add("A", with_faults([:screen]))
    id = depot.deliver(:screen, 2)
    _ = depot.ana.send(claiming(a, [:screen]))
    tab = depot.elena.open_tab("/laptops/{a}")
    _ = depot.ana.send(Server.bad_parts.report(depot.seen_claim(a), :screen, :faulty))
    wait(each(0s, 20s))  // The page may or may not have caught up.
    for button in ["Problem with the screen", "It is faulty", "Record it"] { tab.click(button) }
    expect tab.has_text(css("#notices"), "changed") and depot.tally(id) == [0, 1, 0, 1]
  })
}

test "after a report, the next part is salvage, then loose, then another laptop's, ahead of proposals" {
  play(() => {
    depot = open_depot()
    a = depot.add("A", with_faults([:screen]))
    first = depot.deliver(:screen, 1)
    _ = depot.ana.send(claiming(a, [:screen]))
    _ = depot.add("B", with_faults([:screen]))
    whole = depot.add("C", with_faults([:keyboard, :battery]))
    second = depot.deliver(:screen, 1)
    dead = depot.add("D", wrecked_with([:keyboard, :battery]))
    for next in [Source.donor(dead), :loose(second), :donor(whole)] {
      _ = depot.ana.send(Server.bad_parts.report(depot.seen_claim(a), :screen, :faulty))
      expect depot.seen_claim(a).value.sources.screen == next
    }

    expect [first, second].all(id => depot.tally(id) == [0, 0, 0, 1])
  })
}
