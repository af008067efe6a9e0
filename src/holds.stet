// Holding back a repaired laptop that turns out to be bad.
import calls { Edit, Seen }
import server/backend { User }
import ../share/condition { Condition }
import ../share/parts { Part }
import ./access
import ./state { Hold, Laptop, Repair, State }
import ./state_lemmas
import ./state_spec {
  has_lost, held_repair_has, is_promised_or_given, is_valid, number_fitted, number_free,
  only_broken_give, repair_has, works_and_is_wiped,
}
import ./tickets { Claim, claim_of }

// `condition` is what the repair left, with any correction since.
pub data Repaired { serial: Text, claimed: Claim, condition: Condition }

// It's refused, with the reason, for a laptop that can't be held back.
export query repaired(_: User, db: State, id: Int) -> Repaired {
  laptop = access.laptop_to_change(db, id)
  repair = finished_repair(db, id, laptop)
  Repaired {
    serial: laptop.serial,
    claimed: claim_of(id, repair),
    condition: laptop.condition.repaired_with(repair.sources),
  }
}

// The laptop starts again as if it had just been checked in, under the same id. It's refused if
// it has been held back since `seen` was shown, even if another repair has been finished by now.
export mutation hold_back(
  _: User,
  edit db: State,
  seen: Seen<Claim>,
  change: Edit<Condition>,
) -> Condition {
  // It becomes the latest to arrive, and the hold keeps the condition that it had.
  spec held_id = seen.value.laptop_id
  claim if succeeds {
    (old db).laptops.row(held_id) is some(was)
      and not was.has_left
      and db.laptops.row(held_id)
        == Laptop { ..was, condition: result, last_hold: db.last_laptop_id }
      and db.last_laptop_id > (old db).last_laptop_id
      and db.holds.row(db.last_laptop_id)?.condition == was.condition
  }

  claim db.laptops.differs_only_at(old db.laptops, held_id)
  claim db.repairs.differs_only_at(old db.repairs, held_id)

  // It can't leave as it is, and no part is freed.
  claim if succeeds {
    db.laptops.row(held_id) is some(held) and not works_and_is_wiped(db, held_id, held)
  }

  claim every part: Part, donor_id: Int {
    is_promised_or_given(db, part, donor_id) == is_promised_or_given(old db, part, donor_id)
  }

  claim every delivery_id: Int {
    number_fitted(db, delivery_id) == number_fitted(old db, delivery_id)
      and number_free(db, delivery_id) == number_free(old db, delivery_id)
  }

  claim if is_valid(old db) { is_valid(db) }
  claim if is_valid(old db) and only_broken_give(old db) { only_broken_give(db) }

  id = seen.value.laptop_id
  laptop = access.laptop_to_change(db, id)
  repair = finished_repair(db, id, laptop)
  seen.check_unchanged(
    claim_of(id, repair),
    message: "{laptop.serial} has been repaired again since you looked at it.",
  )
  found = change.over(laptop.condition.repaired_with(repair.sources))
  if found.is_faultless() and found.is_wiped {
    fail calls.invalid(
      "{laptop.serial} can only be held back if a part is faulty or missing, its storage isn't "
        + "wiped, or it's beyond repair."
    )
  }

  arrival = db.last_laptop_id + 1
  db.holds.insert(arrival, Hold { laptop_id: id, condition: laptop.condition, repair })
  db.repairs.remove(id)
  db.laptops.put(id, Laptop { ..laptop, condition: found, last_hold: arrival })
  db.last_laptop_id = arrival
  prove every donor_id: Int, part: Part {
    if repair_has(old db, id, part, donor_id) { held_repair_has(db, arrival, part, donor_id) }
  }

  prove every donor_id: Int, part: Part {
    if has_lost(old db, donor_id, part) { has_lost(db, donor_id, part) }
  }

  proof state_lemmas.hold_keeps_parts_given(old db, db, id, arrival)
  prove every delivery_id: Int {
    number_fitted(db, delivery_id) == number_fitted(old db, delivery_id)
      and number_free(db, delivery_id) == number_free(old db, delivery_id)
  } by {
    state_lemmas.hold_keeps_parts_fitted(old db, db, id, arrival, delivery_id)
  }

  found
}

fn finished_repair(db: State, id: Int, laptop: Laptop) -> Repair {
  if db.repairs.get(id) is some(repair) and repair.is_finished() { return repair }
  fail calls.invalid(
    if laptop.last_hold is none {
      "{laptop.serial} hasn't been repaired, so it can't be held back."
    } else {
      "{laptop.serial} has already been held back, and hasn't been repaired since."
    }
  )
}
