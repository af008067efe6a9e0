// Holding back a repaired laptop that turns out to be bad.
import calls { Edit, Seen }
import server/backend { User }
import ../share/condition { Condition }
import ./access
import ./state { Hold, Laptop, Repair, State }
import ./tickets { Claim, claim_of }

// `condition` is what the repair left, with any correction since.
pub data Repaired { serial: Text, claimed: Claim, condition: Condition }

// It's refused, with the reason, for a laptop that can't be held back.
export query repaired(_: User, db: State, id: Int) -> Repaired {
  laptop = access.laptop_to_change(db, id)
  repair = finished_repair(db, id, laptop)
  Repaired {
    serial: laptop.serial,
    claimed: claim_of(id, repair),
    condition: laptop.condition.repaired_with(repair.sources),
  }
}

// The laptop starts again as if it had just been checked in, under the same id. It's refused if
// it has been held back since `seen` was shown, even if another repair has been finished by now.
export mutation hold_back(
  _: User,
  edit db: State,
  seen: Seen<Claim>,
  change: Edit<Condition>,
) -> Condition {
  id = seen.value.laptop_id
  laptop = access.laptop_to_change(db, id)
  repair = finished_repair(db, id, laptop)
  seen.check_unchanged(
    claim_of(id, repair),
    message: "{laptop.serial} has been repaired again since you looked at it.",
  )
  found = change.over(laptop.condition.repaired_with(repair.sources))
  if found.is_faultless() and found.is_wiped {
    fail calls.invalid(
      "{laptop.serial} can only be held back if a part is faulty or missing, its storage isn't "
        + "wiped, or it's beyond repair."
    )
  }

  arrival = db.last_laptop_id + 1
  db.holds.insert(arrival, Hold { laptop_id: id, condition: laptop.condition, repair })
  db.repairs.remove(id)
  db.laptops.put(id, Laptop { ..laptop, condition: found, last_hold: arrival })
  db.last_laptop_id = arrival
  found
}

fn finished_repair(db: State, id: Int, laptop: Laptop) -> Repair {
  if db.repairs.get(id) is some(repair) and repair.is_finished() { return repair }
  fail calls.invalid(
    if laptop.last_hold is none {
      "{laptop.serial} hasn't been repaired, so it can't be held back."
    } else {
      "{laptop.serial} has already been held back, and hasn't been repaired since."
    }
  )
}
