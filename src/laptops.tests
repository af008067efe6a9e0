import tasks
import test_tabs { css }
import unicode
import server/scenarios
import ../share/spelling { has_no_small_letters, in_capitals, serial_key }
import ./depot { Depot, open_depot }
import ./fixtures { lookalikes, put_model, with_faults }
import ./inventory
import ./main { play }
import ./models

with scenarios

test "of two people who check in the same laptop at once, only one succeeds" {
  play(() => {
    depot = open_depot()
    serials: [Serial] = ["Ñ1", each("Ñ1", "ñ1")]
    details = serials.map(serial => LaptopDetails { ..details_of(serial), model_id: depot.xo })

    people = [depot.ana, depot.bruno]
    replies = tasks.map_index(2, i => people[i].post_call(Server.laptops.check_in(details[i])))
    expect replies.count(reply => reply.status() == 200) == 1
  })
}

test "a laptop needs a listed model, which then can't be removed" {
  play(() => {
    depot = open_depot()
    expect depot.add("A1", with_faults([]), model_id: "other") fails e and e.field == "model_id"
    _ = depot.add("A1", with_faults([]))
    xo = copy depot.elena.send(Server.models.list())[1]
    expect depot.elena.send(Server.models.remove(calls.Seen.of(xo))) fails e
      and e.message == "Laptops of this model have been checked in, so it has to stay."
  })
}

test "missing storage can't be wiped, and a second wipe adds nothing to the history" {
  play(() => {
    depot = open_depot(share_screens: false)
    (a, b) = (
      depot.add("A", with_faults([]).without(:storage)),
      depot.add("B", with_faults([], is_wiped: false)),
    )
    expect mark_as_wiped(depot, a) fails e and e.message == "A has no storage to wipe."
    for _ in 0..2 { mark_as_wiped(depot, b) }
    expect depot.ana.send(Server.inventory.history(b)).map(it => it.event) == [:wiped, :checked_in]
  })
}

fn mark_as_wiped(depot: Depot, id: Int) {
  record = depot.sheet(id).record
  depot.ana.send(Server.laptops.mark_wiped(Seen.of(record)))
}

test "a crate has one name, in capitals with its accents" with test_tabs {
  play(() => {
    depot = open_depot()
    id = depot.add("A1", with_faults([]), crate: "Paysandú-03")
    _ = depot.add("A2", with_faults([]), crate: "PAYSANDÚ-03")
    _ = depot.add("A3", with_faults([]), crate: "Paysandu\u{301}-03\u{a0}")
    tab = depot.ana.open_tab("/laptops")
    expect tab.count(css("td", text: "PAYSANDÚ-03")) == 3

    tab.visit("/laptops/{id}/edit")
    tab.type("Crate", "Cañada Nieto")
    tab.click("Save")
    expect depot.details(id).crate == "CAÑADA NIETO"
  })
}

test "a serial number that's pasted with invisible characters is only checked in once" {
  play(() => {
    depot = open_depot()
    _ = depot.add("UY 1", with_faults([]), crate: "\u{202a}C1\u{202c}")
    for pasted in ["UY 1\u{200b}", "\u{202a}UY 1\u{202c}", "UY 1\u{1d}", "UY\u{a0}1", "UY  1"] {
      expect depot.add(pasted, with_faults([])) fails e
        and e.message == "UY 1 is already checked in, in crate C1."
    }

    expect depot.add("\u{200e}", with_faults([])) fails e and e.field == "serial"
  })
}

fn details_of(serial: Serial, crate: Crate = "C1") -> LaptopDetails {
  LaptopDetails { serial, model_id: "xo", crate, condition: with_faults([]) }
}

// Records that have kept the spelling that they were saved with. Their ids count from 1.
fn saved_with(serials: [Serial]) -> State {
  var db = State {}
  put_model(edit db, "xo", "XO", "Small")
  for index, serial in serials {
    laptop = Laptop { serial, model_id: "xo", crate: "RíO", condition: with_faults([]), note: "" }
    db.laptops.insert(index + 1, laptop)
  }

  db
}

test "a record that isn't in capitals keeps its serial number to itself, until it's corrected" {
  db = saved_with(["ñ1"])
  expect checked(db, 2, details_of(each("ñ1", "Ñ1"))) fails e
    and e.message == "Ñ1 is already checked in, in crate RíO."
  corrected = checked(db, 1, details_of("ñ1", crate: "RíO"))
  expect corrected.serial == "Ñ1" and corrected.crate == "RÍO"
}

test "of two older records with one serial number, the misspelled one has to be given another" {
  db = saved_with(["ñ1", "Ñ1"])
  expect checked(db, 2, details_of("Ñ1", crate: "C2")).crate == "C2"
  expect checked(db, 1, details_of("ñ1")) fails e and e.field == "serial"
  expect checked(db, 1, details_of("ñ2")).serial == "Ñ2"
}

test "text that no longer fits once it's in capitals is refused at its field" {
  db = saved_with([])
  expect checked(db, 1, details_of("ß".repeat(20))).serial == "S".repeat(40)
  unfit = "ß".repeat(21)
  expect checked(db, 1, details_of(unfit)) fails e
    and e == calls.invalid("Enter a serial number of up to 40 characters.", field: "serial")
  expect checked(db, 1, details_of("A1", crate: unfit)) fails e
    and e == calls.invalid("Name the crate, in up to 40 characters.", field: "crate")
}

test "any text is saved in capitals, and keeps its key and its spelling after that" (typed: Text) {
  saved = in_capitals(typed)
  expect has_no_small_letters(saved) and in_capitals(saved) == saved
  expect serial_key(saved) == serial_key(typed)
}

test "no character that can't be seen tells two serial numbers or two crates apart" {
  db = saved_with([])
  for typed in lookalikes() {
    saved = checked(db, 1, details_of(typed, crate: typed))
    expect saved.serial == "A 1" and saved.crate == "A 1"
    expect serial_key(typed) == serial_key("A 1")  // An older record may be spelled that way.
  }
}

test "every letter is saved as a capital, and has the same key in either case" {
  for pair in unicode.case_pairs().chunks(2) {
    (one, other) = ("{Char(pair[0])}", "{Char(pair[1])}")
    expect has_no_small_letters(in_capitals(one)) and has_no_small_letters(in_capitals(other))
    expect serial_key(in_capitals(one)) == serial_key(other)
  }
}
