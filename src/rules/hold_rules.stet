// What holding a laptop back may change.
import server/saved_state { Checks, Tx }
import ../../share/parts { Part }
import ../state { Hold, State }
import ./laptop_rules { is_fit_for_school }
import ./repair_rules { has_parts_to_itself }

pub fn guard_hold_stops_laptop(before: State, after: State, edit tx: Tx) {
  each_stops_one = after.holds.all_changes(before.holds, (_, _, saved) => {
    hold = saved else return true
    stops_a_repaired_laptop(before, after, hold)
  })

  kept = tx.keeps_rule("a hold stops a repaired laptop from leaving", each_stops_one)
  proved require kept
}

// The hold has taken a finished repair off its laptop, which is now here and not fit to leave.
fn stops_a_repaired_laptop(before: State, after: State, hold: Hold) -> Bool {
  id = hold.laptop_id
  before.repairs.get(id) == hold.repair
    and hold.repair.is_finished()
    and not after.repairs.has(id)
    and after.laptops.get(id) is some(laptop)
    and not is_fit_for_school(after, id, laptop)
}

pub fn guard_held_laptop_not_removed(before: State, after: State, edit tx: Tx) {
  stays_if_held = after.laptops.all_changes(before.laptops, (_, was, saved) => {
    was?.last_hold is none or saved is not none
  })

  kept = tx.keeps_rule("a laptop that has been held back isn't removed", stays_if_held)
  proved require kept
}

// Rules 1 to 4, for each repair in `holds` that a change could have spoiled. Its own laptop has
// started again, so only its donors are looked at.
pub fn guard_given_parts_stay_given(before: State, after: State, edit checks: Checks) {
  State { holds, laptops, .. } = after
  each_keeps_its_parts = holds.all_changes(
    before.holds,
    (_, _, saved) => keeps_its_parts(after, saved),
  )
    and laptops.all_changes(before.laptops, (id, _, _) => {
      Part.all.all(part => keeps_its_parts(after, after.hold_with(id, part)))
    })

  checks.guard_rule("a held-back laptop's parts stay given", each_keeps_its_parts)
}

fn keeps_its_parts(db: State, saved: Hold?) -> Bool {
  hold = saved else return true
  has_parts_to_itself(db, hold.laptop_id, hold.repair) and Part.all.all(part => {
    donor_id = hold.repair.sources.get(part)?.donor_id() else return true
    donor = db.laptops.get(donor_id) else return false
    donor.condition.is_usable(part) and not donor.has_left and not db.repairs.has(donor_id)
  })
}
