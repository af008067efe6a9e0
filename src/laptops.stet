// Checking laptops in, and keeping their records right.
import calls { Edit, Seen }
import server/backend { Staff, User }
import ../share/condition { Condition }
import ../share/spelling { Crate, Serial, spelled_crate, spelled_serial }
import ./access
import ./corrections
import ./state { Laptop, Note, State }
import ./state_lemmas

pub data LaptopDetails {
  serial: Serial,
  model_id: Text,
  crate: Crate,
  condition: Condition,
  note: Note = "",
}

pub data LaptopRecord { id: Int, details: LaptopDetails }

pub fn record_of(id: Int, laptop: Laptop) -> LaptopRecord {
  Laptop { serial, model_id, crate, condition, note, .. } = laptop
  LaptopRecord { id, details: LaptopDetails { serial, model_id, crate, condition, note } }
}

export mutation check_in(_: User, edit db: State, details: LaptopDetails) -> Int {
  id = db.last_laptop_id + 1
  db.laptops.insert(id, checked(db, id, details))
  db.last_laptop_id = id
  id
}

export mutation update(
  _: User,
  edit db: State,
  id: Int,
  change: Edit<LaptopDetails>,
) -> LaptopDetails {
  saved = access.laptop_to_change(db, id)
  var corrected = checked(db, id, change.over(record_of(id, saved).details))
  corrected.last_hold = saved.last_hold
  corrections.check_laptop(db, id, saved, corrected)
  db.laptops.put(id, corrected)
  proof state_lemmas.corrected_stays_broken(old db, db, id)
  record_of(id, corrected).details
}

export mutation mark_wiped(_: User, edit db: State, seen: Seen<LaptopRecord>) {
  id = seen.value.id
  var laptop = access.laptop_to_change(db, id)
  seen.check_unchanged(record_of(id, laptop))
  if laptop.condition.is_wiped { return }
  if laptop.condition.parts.storage == :missing {
    fail calls.invalid("{laptop.serial} has no storage to wipe.")
  }

  laptop.condition.is_wiped = true
  db.laptops.put(id, laptop)
}

// For a laptop that was entered by mistake, or has been scrapped whole.
export mutation remove(_: Staff, edit db: State, seen: Seen<LaptopRecord>) {
  id = seen.value.id
  laptop = access.laptop_to_change(db, id)
  seen.check_unchanged(record_of(id, laptop))
  if db.is_in_a_repair(id) {
    fail calls.invalid("{laptop.serial} is part of a repair, so its record has to stay.")
  }

  db.laptops.remove(id)
}

// Makes a laptop from what was typed. One that was listed twice could give each part twice, so its
// serial number has to be new to the depot.
fn checked(db: State, id: Int, details: LaptopDetails) -> Laptop {
  LaptopDetails { model_id, condition, note, .. } = details
  if not db.models.has(model_id) {
    fail calls.invalid("Choose one of the listed models.", field: "model_id")
  }

  serial = spelled_serial(details.serial)
  crate = spelled_crate(details.crate)

  // A record that keeps its serial number can be corrected even if an older one shares it.
  if db.laptops.get(id)?.serial != serial { check_serial_is_free(db, id, serial) }
  Laptop { serial, model_id, crate, condition, note }
}

fn check_serial_is_free(db: State, id: Int, serial: Str) {
  other_id = db.holders_of(serial).first_where(it => it != id) else return
  crate = access.laptop(db, other_id).crate
  fail calls.invalid("{serial} is already checked in, in crate {crate}.", field: "serial")
}
