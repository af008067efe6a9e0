// Sending working laptops back to their schools.
import calls
import server/backend { User }
import ./access
import ./rules/laptop_rules
import ./standing
import ./state { Laptop, State }
import ./state_spec { every_fault_fixed, works_and_is_wiped }

// If any of them isn't ready, none is sent.
export mutation send_back(_: User, edit db: State, ids: List<Int>) {
  for id in ids {
    invariant if every_fault_fixed(old db) { every_fault_fixed(db) }
    invariant every other: Int { is_same_or_fit(old db, db, other) }

    send_one(edit db, id)
  }
}

fn send_one(edit db: State, id: Int) {
  laptop = access.laptop_to_change(db, id)
  if not laptop_rules.is_fit_for_school(db, id, laptop) {
    reason = if standing.works(db, id, laptop) {
      "hasn't been wiped"
    } else {
      "isn't in working order"
    }

    held = if standing.is_held_back(db, id, laptop) { "has been held back and " } else { "" }
    fail calls.invalid("{laptop.serial} {held}{reason}, so nothing was sent back.")
  }

  db.laptops.put(id, Laptop { ..laptop, has_left: true })
}

// The laptop hasn't been touched, or else was still here, is fit to leave, and keeps its
// condition and serial number.
spec fn is_same_or_fit(before: State, after: State, id: Int) -> Bool {
  identical(after.laptops.row(id), before.laptops.row(id))
    or (before.laptops.row(id)?.has_left == false
      and after.laptops.row(id) is some(sent)
      and before.laptops.row(id)?.condition == sent.condition
      and before.laptops.row(id)?.serial == sent.serial
      and works_and_is_wiped(after, id, sent))
}
