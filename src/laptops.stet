// Checking laptops in, and keeping their records right.
import calls { Seen }
import server/backend { User }
import ../share/condition { Condition }
import ./access
import ./state { Crate, Laptop, Note, Serial, State }

pub data LaptopDetails {
  serial: Serial,
  model_id: Text,
  crate: Crate,
  condition: Condition,
  note: Note = "",
}

pub data LaptopRecord { id: Int, details: LaptopDetails }

pub fn record_of(id: Int, laptop: Laptop) -> LaptopRecord {
  Laptop { serial, model_id, crate, condition, note, .. } = laptop
  LaptopRecord { id, details: LaptopDetails { serial, model_id, crate, condition, note } }
}

export mutation check_in(_: User, edit db: State, details: LaptopDetails) -> Int {
  id = db.last_laptop_id + 1
  db.laptops.insert(id, checked(db, id, details))
  db.last_laptop_id = id
  id
}

export mutation mark_wiped(_: User, edit db: State, seen: Seen<LaptopRecord>) {
  id = seen.value.id
  var laptop = access.laptop(db, id)
  seen.check_unchanged(record_of(id, laptop))
  if laptop.condition.is_wiped { return }
  if laptop.condition.parts.storage == :missing {
    fail calls.invalid("{laptop.serial} has no storage to wipe.")
  }

  laptop.condition.is_wiped = true
  db.laptops.put(id, laptop)
}

// Makes a laptop from what was typed. One that was listed twice could give each part twice, so its
// serial number has to be new to the depot.
fn checked(db: State, id: Int, details: LaptopDetails) -> Laptop {
  LaptopDetails { model_id, crate, condition, note, .. } = details
  if not db.models.has(model_id) {
    fail calls.invalid("Choose one of the listed models.", field: "model_id")
  }

  serial = details.serial.trim().upper_ascii()
  if db.laptops.find(it => it.serial, serial) is some((other_id, other)) and other_id != id {
    fail calls.invalid("{serial} is already checked in, in crate {other.crate}.", field: "serial")
  }

  Laptop { serial, model_id, crate: crate.trim().upper_ascii(), condition, note }
}
