// These tests break each rule on purpose. The mutations never do, so nothing else would notice if a
// rule were weakened or removed.
import ../share/parts { Part, Source, Sources }
import ../share/spelling { Crate, Serial }
import ./fixtures { put_model, with_faults }
import ./roles { Role }
import ./state { Delivery, DeliveryEntry, Entry, Hold, Laptop, PartCount, Repair }

fn put_laptop(
  edit db: State,
  id: Int,
  faults: [Part],
  model_id: Str = "xo",
  is_wiped: Bool = true,
) {
  found = with_faults(faults, is_wiped: is_wiped)
  db.laptops.put(id, Laptop { serial: "S{id}", model_id, crate: "C1", condition: found, note: "" })
  db.last_laptop_id = max(db.last_laptop_id, id)
}

fn put_spelled(edit db: State, id: Int, serial: Serial, crate: Crate = "C1") {
  db.laptops.put(id, Laptop { serial, model_id: "xo", crate, condition: with_faults([]), note: "" })
  db.last_laptop_id = max(db.last_laptop_id, id)
}

fn repair_with(part: Part, donor_id: Int, technician_id: Str = "ana") -> Repair {
  sources = Sources.by(it => if it == part { Source.donor(donor_id) } else { none })
  Repair { technician_id, sources, claimed_at: Moment.epoch() }
}

fn repair_from(part: Part, delivery_id: Int) -> Repair {
  sources = Sources.by(it => if it == part { Source.loose(delivery_id) } else { none })
  Repair { technician_id: "ana", sources, claimed_at: Moment.epoch() }
}

fn write_off(edit db: State, id: Int, count: Int) {
  _ = db.deliveries.update(id, delivery => { delivery.written_off += count })
}

fn deliver(edit db: State, id: Int, part: Part, count: PartCount, crate: Crate = "S1") {
  db.deliveries.put(id, Delivery {
    part,
    part_type: "small",
    count,
    crate,
    is_wiped: true,
    note: "",
  })

  db.last_delivery_id = max(db.last_delivery_id, id)
}

// The delivery alone, which is 9 unless it's given an id.
fn deliver_from(edit db: State, laptop_id: Int, part: Part, id: Int = 9, count: PartCount = 1) {
  deliver(edit db, id, part, count)
  _ = db.deliveries.update(id, delivery => { delivery.taken_from = laptop_id })
}

fn take_out(edit db: State, laptop_id: Int, part: Part, id: Int = 9, count: PartCount = 1) {
  deliver_from(edit db, laptop_id, part, id: id, count: count)
  _ = db.laptops.update(laptop_id, it => { it.condition = it.condition.without(part) })
}

fn finish(edit db: State, id: Int) {
  _ = db.repairs.update(id, repair => { repair.finished_at = Moment.epoch() })
}

fn hold_back(edit db: State, id: Int, faults: [Part]) {
  laptop = db.laptops.get(id) else panic("it has been checked in")
  repair = db.repairs.get(id) else panic("it has a repair")
  db.last_laptop_id += 1
  db.holds.put(db.last_laptop_id, Hold { laptop_id: id, condition: laptop.condition, repair })
  db.laptops.put(id, Laptop {
    ..laptop,
    condition: with_faults(faults),
    last_hold: db.last_laptop_id,
  })

  db.repairs.remove(id)
}

// Ana has claimed the repair of 1, with the screen of 2. She has finished that of 7, with the
// storage of 2. Neither 1 nor 4 has been wiped, and 8 has left. 9 and 10 are older records, whose
// serial numbers differ only in capitals. 12 got the keyboard of 11, and was then held back.
// Delivery 1 is of one screen. 2 is of two batteries, one of which has been written off. 3 is of
// five keyboards, and Ana has claimed the repair of 14 with one of those. 4 is the battery that
// was taken out of 15.
fn sample_state() -> State {
  var db = State {}
  put_model(edit db, "xo", "A model", "small")
  put_model(edit db, "mg", "A model", "large")
  put_laptop(edit db, 1, [:screen], is_wiped: false)
  put_laptop(edit db, 2, [:keyboard])
  put_laptop(edit db, 3, [:screen])
  put_laptop(edit db, 4, [:battery], is_wiped: false)
  put_laptop(edit db, 5, [:storage])
  put_laptop(edit db, 6, [:battery], model_id: "mg")
  put_laptop(edit db, 7, [:storage])
  db.repairs.put(1, repair_with(:screen, 2))
  db.repairs.put(7, repair_with(:storage, 2))
  finish(edit db, 7)
  put_laptop(edit db, 8, [])
  send_back(edit db, 8)
  put_spelled(edit db, 9, "ñú9", crate: "RíO")
  put_spelled(edit db, 10, "Ñú9")
  put_laptop(edit db, 11, [:battery, :storage])
  put_laptop(edit db, 12, [:keyboard])
  db.repairs.put(12, repair_with(:keyboard, 11))
  finish(edit db, 12)
  hold_back(edit db, 12, [:keyboard])
  deliver(edit db, 1, :screen, 1)
  entry = DeliveryEntry { event: :recorded, laptop_id: none, user_id: "ana", at: Moment.epoch() }
  db.delivery_history.put((1, "a"), entry)
  deliver(edit db, 2, :battery, 2)
  write_off(edit db, 2, 1)
  deliver(edit db, 3, :keyboard, 5)
  put_laptop(edit db, 14, [:keyboard])
  db.repairs.put(14, repair_from(:keyboard, 3))
  put_laptop(edit db, 15, [])
  take_out(edit db, 15, :battery, id: 4)
  db.history.put((8, "a"), Entry { event: :wiped, user_id: "ana", at: Moment.epoch() })
  db
}

// Returns the name of the first rule that this edit breaks, or "" if it's allowed. Elena is the
// only engineer.
fn broken_by(user_id: Str, make_edit: fn(edit State)) -> Text {
  before = sample_state()
  var after = copy before
  make_edit(edit after)
  broken_between(user_id, before, after)
}

fn broken_between(user_id: Str, before: State, after: State) -> Text {
  role: Role = if user_id == "elena" { :engineer } else { :technician }
  var tx = saved_state.fake_tx(user_id, Moment.epoch(), role.rank())
  saved_state.run_rules(before, after, edit tx)
  if tx.broken_rule is some(rule) { "{rule.text()}" } else { "" }
}

test "only an engineer can set someone else's name" {
  expect broken_by(each("ana", "elena"), db => db.names.put("ana", "Ana")) == ""
  expect broken_by("bruno", db => db.names.put("ana", "Ana")).contains("someone else's name")
}

test "only an engineer can change the models" {
  expect broken_by("elena", db => put_model(edit db, "new", "A model", "small")) == ""
  expect broken_by("ana", db => put_model(edit db, each("new", "mg"), "A model", "small"))
    .contains("change the models")
}

test "only an engineer can remove a laptop" {
  expect broken_by("elena", db => db.laptops.remove(3)) == ""
  expect broken_by("ana", db => db.laptops.remove(3)) == "only an engineer can remove a laptop"
}

test "ids count up as laptops arrive" {
  rule = "ids count up as laptops arrive"
  expect broken_by("ana", db => put_laptop(edit db, 16, [])) == ""
  expect broken_by("ana", db => put_laptop(edit db, 0, [])) == rule
  expect broken_by("ana", db => { db.last_laptop_id -= 1 }) == rule
  expect broken_by("ana", db => {
    put_laptop(edit db, 16, [])
    db.last_laptop_id = 15
  }) == rule

  expect broken_by("ana", db => {
    _ = db.laptops.update(12, it => { it.last_hold = each(none, some(1), some(16)) })
  }) == rule
}

test "every laptop's model is listed" {
  rule = "every laptop's model is listed"
  expect broken_by("ana", db => put_laptop(edit db, 20, [], model_id: "other")) == rule
  expect broken_by("elena", db => db.models.remove("xo")) == rule
}

test "no part is promised twice, whether or not it has been fitted" {
  rule = "no part is promised twice"
  expect broken_by("ana", db => db.repairs.put(3, repair_with(:screen, 4))) == ""
  expect broken_by("ana", db => db.repairs.put(4, repair_with(:battery, 2))) == ""
  expect broken_by("ana", db => db.repairs.put(3, repair_with(:screen, 2))) == rule
  expect broken_by("ana", db => db.repairs.put(5, repair_with(:storage, 2))) == rule
}

test "a laptop that gives parts is never repaired, whichever comes first" {
  rule = "a laptop that gives parts is never repaired"
  expect broken_by("ana", db => db.repairs.put(2, repair_with(:keyboard, 3))) == rule
  expect broken_by("ana", db => db.repairs.put(4, repair_with(:battery, each(1, 7)))) == rule
}

test "a repair fixes every fault, with a working part that fits" {
  rule = "a repair fixes every fault"
  expect broken_by("ana", db => db.repairs.put(3, repair_with(:keyboard, 4))) == rule
  expect broken_by("ana", db => db.repairs.put(3, repair_with(:screen, each(6, 99)))) == rule
  expect broken_by("ana", db => put_laptop(edit db, each(1, 2), [:screen, :keyboard])) == rule
  expect broken_by("ana", db => put_laptop(edit db, 2, [:keyboard], model_id: "mg")) == rule
  expect broken_by("elena", db => db.laptops.remove(each(1, 2))) == rule
}

test "unwiped storage is never promised" {
  rule = "unwiped storage is never promised"
  expect broken_by("ana", db => db.repairs.put(5, repair_with(:storage, 3))) == ""
  expect broken_by("ana", db => db.repairs.put(5, repair_with(:storage, 4))) == rule
  expect broken_by("ana", db => put_laptop(edit db, 2, [:keyboard], is_wiped: false)) == rule
}

test "a repair isn't finished with unwiped storage" {
  expect broken_by("ana", db => finish(edit db, 1))
    == "a repair isn't finished with unwiped storage"
  expect broken_by("ana", db => {
    put_laptop(edit db, 1, [:screen])
    finish(edit db, 1)
  }) == ""
}

test "a repair is its technician's, until it's finished" {
  expect broken_by(each("bruno", "elena"), db => db.repairs.put(3, repair_with(:screen, 4)))
    .contains("for someone else")
  expect broken_by(each("ana", "elena"), db => db.repairs.remove(1)) == ""
  expect broken_by("bruno", db => db.repairs.remove(1)).contains("only its technician")
  expect broken_by(each("ana", "elena"), db => db.repairs.remove(7)).contains("finished repair")
}

test "a colleague changes an open repair only to stop its storage" {
  rule = "only its technician or an engineer can change a repair, except to stop its storage"
  source: Source = each(:donor(3), :loose(9))
  var before = sample_state()
  for id in [8, 9] { deliver(edit before, id, :storage, 1) }
  put_laptop(edit before, 5, [:screen, :storage])
  sources = Sources { screen: :donor(4), keyboard: none, battery: none, storage: source }
  was = Repair { technician_id: "ana", sources, claimed_at: Moment.epoch() }
  before.repairs.put(5, was)

  now = Repair { ..was, sources: Sources { ..sources, storage: :loose(8) }, reports: 1 }
  changes: List<(Repair?, Str)> = [
    (none, ""),
    (now, ""),
    (Repair { ..now, reports: 0 }, rule),
    (Repair { ..now, finished_at: Moment.epoch() }, rule),
    (Repair { ..now, sources: Sources { ..now.sources, screen: :loose(1) } }, rule),
  ]

  for (saved, broken) in changes {
    var after = copy before
    if saved is some(repair) { after.repairs.put(5, repair) } else { after.repairs.remove(5) }
    expect broken_between("bruno", before, after) == rule

    if source is :loose(id) {
      write_off(edit after, id, 1)
    } else {
      put_laptop(edit after, 3, [:screen], is_wiped: false)
    }

    expect broken_between("bruno", before, after) == broken
  }
}

test "not even an engineer can take a repair over without releasing it" {
  expect broken_by(
    "elena",
    db => db.repairs.put(1, repair_with(:screen, 2, technician_id: "elena")),
  ) == "a repair keeps its technician"
}

fn send_back(edit db: State, id: Int) {
  _ = db.laptops.update(id, laptop => { laptop.has_left = true })
}

test "a laptop only leaves if it works and is wiped" {
  rule = "a laptop only leaves if it works and is wiped"
  expect broken_by("ana", db => send_back(edit db, 7)) == ""
  expect broken_by("ana", db => send_back(edit db, each(1, 3))) == rule
  expect broken_by("ana", db => {
    put_laptop(edit db, 20, [], is_wiped: false)
    send_back(edit db, 20)
  }) == rule
}

test "a laptop isn't left ready to go once it's marked as not wiped" {
  expect broken_by("ana", db => put_laptop(edit db, 3, [:screen], is_wiped: false)) == ""
  expect broken_by("ana", db => put_laptop(edit db, 7, [:storage], is_wiped: false))
    == "a laptop isn't left ready to go once it's marked as not wiped"
}

test "a laptop that has left is never changed, and gives no parts" {
  expect broken_by("ana", db => put_laptop(edit db, 8, []))
    == "a laptop that has left is never changed"
  expect broken_by("ana", db => db.repairs.put(3, repair_with(:screen, 8)))
    == "a repair fixes every fault"
}

test "anyone may hold back a repaired laptop, and that has to stop it leaving" {
  rule = "a hold stops a repaired laptop from leaving"
  expect broken_by("bruno", db => hold_back(edit db, 7, [:screen])) == ""
  expect broken_by("ana", db => hold_back(edit db, 7, [])) == rule
  expect broken_by("ana", db => hold_back(edit db, 1, [:screen])) == rule
  expect broken_by("ana", db => send_back(edit db, 12))
    == "a laptop only leaves if it works and is wiped"
}

test "a hold keeps its repair as it was, and its laptop, for good" {
  rule = "a finished repair is never changed"
  expect broken_by("elena", db => db.holds.remove(13)) == rule
  expect broken_by("elena", db => {
    hold_back(edit db, 7, [:screen])
    _ = db.holds.update(16, hold => { hold.repair.sources.storage = none })
  }) == rule

  expect broken_by("elena", db => db.laptops.remove(12))
    == "a laptop that has been held back isn't removed"
}

test "a held-back laptop's parts stay given, though it may give its own" {
  rule = "a held-back laptop's parts stay given"
  expect broken_by("ana", db => db.repairs.put(3, repair_with(:screen, 12))) == ""
  expect broken_by("ana", db => db.repairs.put(12, repair_with(:keyboard, 11)))
    == "no part is promised twice"
  expect broken_by("ana", db => {
    put_laptop(edit db, 11, [:battery])
    db.repairs.put(11, repair_with(:battery, 3))
  }) == "a laptop that gives parts is never repaired"

  expect broken_by("ana", db => put_laptop(edit db, 11, [:keyboard])) == rule
  expect broken_by("elena", db => db.laptops.remove(11)) == rule
}

test "the history is never changed" {
  expect broken_by("elena", db => db.history.remove((8, "a"))) == "the history is never changed"
  expect broken_by("elena", db => db.delivery_history.remove((1, "a")))
    == "the history is never changed"
}

test "serial numbers and crates are saved in capitals" {
  rule = "serial numbers and crates are saved in capitals"
  expect broken_by("ana", db => put_spelled(edit db, each(3, 20), "Ñ1", crate: "RÍO")) == ""
  expect broken_by("ana", db => put_spelled(edit db, each(3, 20), "ñ1")) == rule
  expect broken_by("ana", db => put_spelled(edit db, each(3, 20), "Ñ1", crate: "RíO")) == rule
  expect broken_by("ana", db => deliver(edit db, 9, :screen, 1, crate: "RíO")) == rule
}

test "a serial number isn't checked in twice, however it's spelled, until its laptop has left" {
  rule = "a serial number isn't checked in twice"
  expect broken_by("ana", db => put_spelled(edit db, each(3, 20), each("S1", "ÑÚ9"))) == rule
  expect broken_by("ana", db => put_spelled(edit db, 20, each("S8", "NU9"))) == ""
}

test "older records that share a serial number can still be worked on" {
  expect broken_by("ana", db => send_back(edit db, each(9, 10))) == ""
  expect broken_by("elena", db => {
    db.laptops.remove(10)
    put_spelled(edit db, 9, "ÑÚ9")
  }) == ""
}

test "ids count up as deliveries arrive" {
  rule = "ids count up as deliveries arrive"
  expect broken_by("ana", db => deliver(edit db, 9, :screen, 1)) == ""
  expect broken_by("ana", db => deliver(edit db, 0, :screen, 1)) == rule
  expect broken_by("ana", db => { db.last_delivery_id -= 1 }) == rule
}

test "a delivery is never edited or removed" {
  rule = "a delivery is never edited or removed"
  expect broken_by("elena", db => deliver(edit db, 1, :screen, 2)) == rule
  expect broken_by("elena", db => db.deliveries.remove(1)) == rule
  expect broken_by("elena", db => write_off(edit db, 2, -1)) == rule
  expect broken_by("elena", db => deliver(edit db, 4, :battery, 1)) == rule
}

test "a delivery's parts are promised, fitted or written off only once" {
  rule = "a delivery's parts add up"
  expect broken_by("ana", db => db.repairs.put(3, repair_from(:screen, 1))) == ""
  expect broken_by("elena", db => write_off(edit db, 1, 1)) == ""
  expect broken_by("ana", db => {
    for id in [1, 3] { db.repairs.put(id, repair_from(:screen, 1)) }
    if each(false, true) { finish(edit db, 3) }
  }) == rule

  expect broken_by("elena", db => {
    db.repairs.put(1, repair_from(:screen, 1))
    write_off(edit db, 1, 1)
  }) == rule
}

test "a loose part has to be the part that's needed, and to fit" {
  rule = "a repair fixes every fault"
  expect broken_by("ana", db => db.repairs.put(4, repair_from(:battery, 2))) == ""
  expect broken_by("ana", db => db.repairs.put(6, repair_from(:battery, 2))) == rule
  expect broken_by("ana", db => db.repairs.put(3, repair_from(:screen, each(2, 99)))) == rule
}

test "only an engineer can write off free parts" {
  rule = "only an engineer can write off free parts, except for one drive"
  expect broken_by("ana", db => write_off(edit db, 1, 1)) == rule
  for (count, broken) in [(1, ""), (2, rule)] {
    expect broken_by("ana", db => {
      db.repairs.remove(14)
      write_off(edit db, 3, count)
    }) == broken
  }

  expect broken_by("ana", db => write_off(edit db, 3, 1)) == rule
  for (count, broken) in [(1, ""), (2, rule)] {
    expect broken_by("ana", db => {
      deliver(edit db, 9, :storage, 5)
      write_off(edit db, 9, count)
    }) == broken
  }
}

test "loose stock gains just the part that a laptop loses" {
  rule = "loose stock gains just the part that a laptop loses"
  expect broken_by("ana", db => take_out(edit db, each(2, 3), :battery)) == ""
  expect broken_by("ana", db => deliver_from(edit db, each(3, 99), :battery)) == rule
  expect broken_by("ana", db => take_out(edit db, 3, :battery, count: 2)) == rule

  // These are faulty, unwiped, promised, given, already out, and of another type.
  for (id, part) in [
    (3, Part.screen),
    (4, :storage),
    (2, :screen),
    (11, :keyboard),
    (15, :battery),
    (6, :screen),
  ] {
    expect broken_by("ana", db => take_out(edit db, id, part)) == rule
  }
}

test "a part that's taken out stays out, though its laptop may be removed" {
  rule = "a part that's taken out stays out"
  expect broken_by("elena", db => db.laptops.remove(15)) == ""
  expect broken_by("ana", db => put_laptop(edit db, 15, [each(:battery, :screen)])) == rule
  expect broken_by("ana", db => {
    for id in [8, 9] { take_out(edit db, 3, :battery, id: id) }
  }) == rule
}

test "a laptop that has had a part taken out is never repaired, whichever comes first" {
  rule = "a laptop that gives parts is never repaired"
  expect broken_by("ana", db => db.repairs.put(15, repair_from(:battery, each(2, 4)))) == rule
  expect broken_by("ana", db => take_out(edit db, each(1, 7), :battery)) == rule
}
