import calls { Edit, Seen }
import tasks
import test_tabs { css }
import server/scenarios
import ../share/condition { Condition }
import ../share/parts { Sources }
import ./depot { claiming, correct, fine, one, open_depot, stocked_depot, taking_out, wreck }
import ./dispatch
import ./fixtures { with_faults, wrecked, wrecked_with }
import ./inventory
import ./laptops { LaptopDetails }
import ./main { play }
import ./models
import ./repairs

with scenarios

test "correcting a record changes what's proposed" with test_tabs {
  play(() => {
    tab = stocked_depot().ana.open_tab("/laptops/{wreck}")
    for button in ["Edit", "Screen: Faulty", "Save"] { tab.click(button) }
    expect tab.texts(css(".parts .state")) == ["faulty", "faulty", "faulty", "faulty"]
    tab.visit("/")
    expect tab.texts(css(".moves .route")) == ["Screen from TWO"]
  })
}

test "a correction can't spoil a claimed repair, though others go through" {
  play(() => {
    depot = stocked_depot()
    _ = depot.ana.send(claiming(one, [:screen]))
    refusal = "That would spoil ana's repair of ONE, which has to be released first."
    expect correct(depot, wreck, it => { it.condition.parts.screen = :faulty }) fails e
      and e.message == refusal
    expect correct(depot, wreck, it => { it.model_id = depot.mg }) fails e and e.message == refusal
    expect correct(depot, one, it => { it.condition.parts.battery = :faulty }) fails e
      and e.message == refusal
    expect correct(depot, one, it => { it.condition.is_beyond_repair = true }) fails e
      and e.message == refusal
    correct(depot, one, it => { it.crate = "C9" })
    correct(depot, wreck, it => { it.condition = with_faults([:battery]) })
    expect depot.status(wreck) == :for_parts
  })
}

test "a donor that turns out to have no faults isn't taken apart" {
  play(() => {
    depot = open_depot()
    (patient, donor) =
      (depot.add("A", with_faults([:screen])), depot.add("B", with_faults([:keyboard])))
    _ = depot.ana.send(claiming(patient, [:screen]))
    expect correct(depot, donor, it => { it.condition = with_faults([]) }) fails e
      and e.message
        == "B would have no faults, so ana's repair of A, which takes from it, has to be released first."

    depot.ana.send(Server.repairs.release(depot.seen_claim(patient)))
    correct(depot, donor, it => { it.condition = with_faults([]) })
    expect depot.status(donor) == :ready
  })
}

test "a donor that has lost a part may turn out to have no other fault" {
  play(() => {
    depot = open_depot()
    (first, second) =
      (depot.add("A", with_faults([:screen])), depot.add("B", with_faults([:battery])))
    donor = depot.add("C", wrecked)
    _ = depot.ana.send(claiming(first, [:screen]))
    _ = depot.ana.send(claiming(second, [:battery]))
    depot.finish(first)
    correct(depot, donor, it => { it.condition = with_faults([]) })
    expect depot.status(donor) == :for_parts
  })
}

test "a donor that an earlier release left with no faults can still be moved to another crate" {
  var db = State {}
  donor = Laptop { serial: "B", model_id: "xo", crate: "C1", condition: with_faults([]), note: "" }
  db.laptops.insert(1, Laptop { ..donor, serial: "A", condition: with_faults([:screen]) })
  db.laptops.insert(2, donor)
  sources = Sources.by(part => if part == :screen { some(:donor(2)) } else { none })
  db.repairs.insert(1, Repair { technician_id: "ana", sources, claimed_at: Moment.epoch() })
  expect check_laptop(db, 2, donor, Laptop { ..donor, crate: "C2" }) succeeds
}

test "storage that has been reused can't be recorded as unwiped" {
  play(() => {
    depot = open_depot()
    (patient, donor) =
      (depot.add("A", with_faults([:storage])), depot.add("B", with_faults([:screen])))
    depot.repair(patient, [:storage])
    expect correct(depot, donor, it => { it.condition.is_wiped = false }) fails e
      and e.message.ends_with("finished repair of A. If A still has that storage, hold it back.")
  })
}

test "once reused storage has left the depot, the refusal gives no way to stop it" {
  play(() => {
    depot = open_depot(share_screens: false)
    a = depot.add("A", with_faults([:storage]))
    d = depot.add("D", wrecked)
    depot.repair(a, [:storage])
    depot.ana.send(Server.dispatch.send_back([a]))
    expect correct(depot, d, it => { it.condition.is_wiped = false }) fails e
      and e.message == "That can't be changed, since it's part of the finished repair of A."
    correct(depot, d, it => { it.crate = "C2" })
    expect depot.details(d).crate == "C2"

    // With no advice to give, it no longer comes before the refusals of the other parts.
    _ = depot.ana.send(taking_out(d, :screen))
    unwiped = wrecked_with([], is_wiped: false)
    expect correct(depot, d, it => { it.condition = unwiped }) fails e
      and e.message.starts_with("The screen of D has been taken out")
  })
}

test "of several reasons to refuse, the wipe of promised storage comes first, and then each part" {
  play(() => {
    depot = open_depot(share_screens: false)
    a = depot.add("A", with_faults([:screen, :storage]))
    d = depot.add("D", wrecked)
    _ = depot.ana.send(claiming(a, [:screen, :storage]))
    _ = depot.ana.send(taking_out(d, :keyboard))
    spoils = "That would spoil ana's repair of A, which has to be released first."
    refusals: List<(Condition, Text)> = [
      (
        wrecked_with([:screen], is_wiped: false),
        "This storage is promised to ana's repair of A. If it isn't wiped, open A and report it "
          + "on that repair, under \"Problem?\".",
      ),
      (wrecked_with([:screen]), spoils),
      (
        wrecked_with([:storage]),
        "The keyboard of D has been taken out, so it has to stay marked as missing.",
      ),
      (wrecked.without(:keyboard).without(:storage), spoils),
    ]

    for (found, refusal) in refusals {
      expect correct(depot, d, it => { it.condition = found }) fails e and e.message == refusal
    }
  })
}

test "a laptop isn't left ready to go after someone records its storage as unwiped" with test_tabs {
  play(() => {
    depot = open_depot()
    patient = depot.add("A", with_faults([:storage]))
    _ = depot.add("B", with_faults([:screen]))
    depot.repair(patient, [:storage])
    tab = depot.bruno.open_tab("/laptops/{patient}/edit")
    for button in ["Its storage has been wiped", "Save"] { tab.click(button) }
    expect tab.has_text(css("form"), "A now has the storage from B, and its repair is finished")
    expect depot.details(patient).condition.is_wiped
    correct(depot, patient, it => { it.crate = "C9" })
  })
}

test "two models can't stop sharing a part while an open repair relies on it" {
  play(() => {
    depot = stocked_depot()
    _ = depot.ana.send(claiming(one, [:screen]))
    saved = copy depot.elena.send(Server.models.list())[0].details
    var corrected = copy saved
    corrected.types.screen = "Large"
    updating = Server.models.update(depot.mg, Edit.of(saved, corrected))
    expect depot.elena.send(updating) fails e and e.message.contains("ana's repair of ONE")
    expect depot.elena.send(Server.models.list())[0].details == saved
    depot.finish(one)
    expect depot.elena.send(updating) == corrected
  })
}

test "only an engineer removes a laptop, and not one that a repair needs" with test_tabs {
  play(() => {
    depot = stocked_depot()
    _ = depot.ana.send(claiming(one, [:screen]))
    for id in [one, wreck] {
      sheet = depot.elena.send(Server.inventory.sheet(id))
      expect not sheet.may_remove
      expect depot.elena.send(Server.laptops.remove(Seen.of(sheet.record))) fails e
        and e.message.contains("is part of a repair")
    }

    unused = depot.sheet(fine)
    expect not unused.may_remove
    expect depot.ana.send(Server.laptops.remove(Seen.of(unused.record))) fails e
      and e.kind is :forbidden
    tab = depot.elena.open_tab("/laptops/{fine}")
    tab.click("Remove")
    tab.click("Remove it")
    expect depot.sheet(fine) fails e and e.kind is :not_found
    expect depot.add("FINE", with_faults([])) == fine + 1
  })
}

test "if storage is claimed just as it's recorded as unwiped, only one of those is saved" {
  set_time_limit(5m)
  play(() => {
    depot = open_depot()
    (patient, donor) =
      (depot.add("A", with_faults([:storage])), depot.add("B", with_faults([:screen])))
    saved = depot.bruno.send(Server.inventory.sheet(donor)).record.details
    unwiped = LaptopDetails { ..saved, condition: with_faults([:screen], is_wiped: false) }
    simulate(only: [], () => {
      replies = tasks.map_index(2, i => match i {
        0 => depot.ana.post_call(claiming(patient, [:storage]))
        else => depot.bruno.post_call(Server.laptops.update(donor, Edit.of(saved, unwiped)))
      })

      expect replies.map(reply => reply.status()).sorted() == [200, 400]
    })
  })
}
