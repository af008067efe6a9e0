import tasks
import test_tabs { css }
import server/scenarios { becomes_true, kill, start, wait }
import ./bench
import ./depot { claiming, fine, one, open_depot, spare, stocked_depot, stuck, two, wreck }
import ./fixtures { with_faults, wrecked }
import ./inventory
import ./main { play }
import ./tickets

with scenarios

test "a technician claims a repair, and sees where each part comes from" with test_tabs {
  play(() => {
    depot = stocked_depot()
    (ana, bruno) = (depot.ana.open_tab("/"), depot.bruno.open_tab("/"))
    ana.click("Claim TWO")
    expect ana.texts(css(".step")) == [
      "Take the keyboard from SPARE",
      "Take the battery from SPARE",
      "Wipe this laptop's own storage",
    ]
    expect ana.texts(css(".ticket small"))[0] == "XO in crate C3"
    ana.visit("/laptops/{spare}")
    expect ana.texts(css(".parts .state"))
      == ["faulty", "promised to TWO", "promised to TWO", "faulty"]
    ana.visit("/")
    expect ana.texts(css(".mine .laptop a")) == ["TWO"]

    expect becomes_true(15s, () => bruno.texts(css(".stats dd")) == ["1", "1", "1", "0"])
    expect bruno.texts(css(".offer .laptop a")) == ["ONE"]
    expect bruno.count(css(".mine")) == 0 and bruno.texts(css(".others a")) == ["TWO"]
  })
}

test "of two technicians who press Claim together, the second is told who has it" with test_tabs {
  play(() => {
    depot = stocked_depot()
    (ana, bruno) = (depot.ana.open_tab("/"), depot.bruno.open_tab("/"))
    bruno.set_network(:late_request(2s))
    bruno.click("Claim ONE")
    ana.click("Claim ONE")
    expect becomes_true(10s, () => bruno.is_visible("ana has already claimed ONE."))
    expect ana.is_visible("Your repair") and bruno.address() == "/"
  })
}

test "when everyone claims everything at once, two screens make two repairs" {
  set_time_limit(5m)
  play(() => {
    depot = open_depot()
    patients = ["A", "B", "C"].map(serial => depot.add(serial, with_faults([:screen])))
    donors = ["X", "Y"].map(serial => depot.add(serial, wrecked))
    people = [depot.ana, depot.bruno, depot.elena]
    simulate(only: [], () => {
      replies =
        tasks.map_index(9, i => people[i % 3].post_call(claiming(patients[2 - i / 3], [:screen])))
      expect replies.count(reply => reply.status() == 200) == 2
      expect replies.all(reply => reply.status() < 500)
      promised =
        depot.ana.send(Server.tickets.open()).map(ticket => ticket.moves[0].origin.source())
      expect promised.filter_map(it => it.donor_id()).sorted() == donors
    })
  })
}

test "a claim whose donor has changed meanwhile goes through, and says so" with test_tabs {
  play(() => {
    depot = stocked_depot()
    tab = depot.bruno.open_tab("/")
    tab.set_network(:late_request(2s))
    tab.click("Claim ONE")
    _ = depot.add("DEAD", wrecked)
    expect becomes_true(20s, () => tab.texts(css(".step")) == ["Take the screen from DEAD"])
    expect tab.has_text(css(".toast"), "The stock has changed")
  })
}

test "only a proposed repair can be claimed, and only with the faults that it has" {
  play(() => {
    ana = stocked_depot().ana
    for call in [
      claiming(stuck, [:storage]),
      claiming(fine, []),
      claiming(spare, [:screen, :storage]),
    ] {
      expect ana.send(call) fails e and e.message.contains("isn't on the bench list")
    }

    expect ana.send(claiming(two, [:keyboard])) fails e and e.code == "changed_elsewhere"
    expect ana.send(claiming(99, [:screen])) fails e and e.kind is :not_found
  })
}

test "a donor isn't repaired even when parts for it arrive" {
  play(() => {
    depot = stocked_depot()
    _ = depot.ana.send(claiming(two, [:keyboard, :battery]))
    _ = depot.add("DEAD", wrecked)
    expect depot.ana.send(Server.bench.list("spare", 1)).offers.is_empty()
    expect depot.bruno.send(claiming(spare, [:screen, :storage])) fails e
      and e.message == "SPARE gives parts to other laptops, so it won't be repaired."
  })
}

test "a claim is made once whatever the network does, and outlasts a restart" with test_tabs {
  play(() => {
    depot = stocked_depot()
    tab = depot.ana.open_tab("/")
    tab.set_network(each(:lost_request(1), :lost_reply(1), :repeat(5s)))
    tab.click("Claim ONE")
    wait(45s)
    expect tab.is_visible("Your repair") and not tab.has_text(css("body"), "already claimed")
    kill()
    start([])
    expect depot.bruno.send(Server.tickets.open()).map(it => it.moves[0].origin.source())
      == [:donor(wreck)]
    expect depot.bruno.send(Server.inventory.sheet(wreck)).parts.screen.state == :promised
  })
}

test "a claim is saved whole and once, even if the server crashes or its disk fails" {
  set_time_limit(5m)
  play(() => {
    depot = stocked_depot()
    same_call = depot.ana.with_header("idempotency-key", "first-claim")
    _ = simulate(() => same_call.post_call(claiming(two, [:keyboard, :battery])))
    _ = same_call.send(claiming(two, [:keyboard, :battery]))
    moves = depot.bruno.send(Server.tickets.open()).flat_map(ticket => copy ticket.moves)
    expect moves.map(move => move.origin.source()) == [:donor(spare), :donor(spare)]
  })
}

// ## Finishing and releasing

test "a repair is only finished once the laptop's own storage has been wiped" with test_tabs {
  play(() => {
    depot = stocked_depot()
    tab = depot.ana.open_tab("/")
    tab.click("Claim TWO")
    expect tab.is_disabled("Finish the repair")
    expect depot.finish(two) fails e and e.message.starts_with("Wipe this")
    for button in ["Mark as wiped", "It's wiped", "Finish the repair", "It's repaired"] {
      tab.click(button)
    }

    expect tab.texts(css(".stats dd")) == ["1", "0", "1", "1"]

    tab.visit("/laptops/{two}")
    expect tab.is_visible("Ready to go") and not tab.is_visible("Release")
    expect tab.texts(css(".parts .state"))
      == ["works", "replaced from SPARE", "replaced from SPARE", "works"]
    tab.visit("/laptops/{spare}")
    expect tab.texts(css(".parts .state")) == ["faulty", "given to TWO", "given to TWO", "faulty"]
    expect depot.elena.send(Server.repairs.release(depot.seen_claim(two))) fails e
      and e.message == "That repair has already been finished."
  })
}

test "another technician can't finish or release a repair, but an engineer can" with test_tabs {
  play(() => {
    depot = stocked_depot()
    _ = depot.ana.send(claiming(one, [:screen]))
    (onlooker, seen) = (depot.bruno.open_tab("/laptops/{one}"), depot.seen_claim(one))
    expect onlooker.is_visible("ana's repair") and not onlooker.is_visible("Release")
    for call in [Server.repairs.finish(seen), Server.repairs.release(seen)] {
      expect depot.bruno.send(call) fails e
        and e.message == "Only ana or an engineer can change that repair."
    }

    tab = depot.elena.open_tab("/laptops/{one}")
    tab.click("Release")
    tab.click("Release it")
    expect tab.is_visible("Can be fixed")
    expect depot.ana.send(Server.repairs.finish(seen)) fails e
      and e.message == "That repair has been released."
    expect depot.bruno.send(claiming(one, [:screen])).screen == some(:donor(wreck))
  })
}

test "a late Release doesn't undo a newer claim" {
  play(() => {
    depot = stocked_depot()
    _ = depot.ana.send(claiming(one, [:screen]))
    releasing = Server.repairs.release(depot.seen_claim(one))
    depot.ana.send(releasing)
    _ = depot.bruno.send(claiming(one, [:screen]))
    expect depot.elena.send(releasing) fails e and e.code == "changed_elsewhere"
  })
}
