// How a laptop arrives and leaves, and what's true of its record in between.
import server/saved_state { Tx }
import ../../share/parts { Part }
import ../state { Laptop, State }
import ../state_spec { is_valid, works_and_is_wiped }

// ## Arriving

// The planner goes by the order of arrival, and the history is kept by id.
pub fn guard_ids_count_up(before: State, after: State, edit tx: Tx) {
  (last_before, last_after) = (before.last_laptop_id, after.last_laptop_id)
  arrives_last = last_after >= last_before
    and after.laptops.all_changes(before.laptops, (id, was, saved) => {
      laptop = saved else return true
      (was is not none or last_before < id <= last_after)
        and (was?.last_hold == laptop.last_hold
          or (laptop.last_hold is some(it) and last_before < it <= last_after))
    })

  kept = tx.keeps_rule("ids count up as laptops arrive", arrives_last)
  proved require kept
}

pub fn is_every_model_listed(before: State, after: State) -> Bool {
  State { models, laptops, .. } = after
  is_listed_when_chosen =
    laptops.all_new_values(before.laptops, it => it.model_id, id => models.has(id))
  stays_while_used = models.all_changes(before.models, (id, _, _) => {
    models.has(id) or laptops.count_by(it => it.model, id) == 0
  })

  is_listed_when_chosen and stays_while_used
}

// This only looks at what a change spells anew, since older records may share a serial number.
pub fn guard_serial_checked_in_once(before: State, after: State, edit tx: Tx) {
  is_serial_free = after.laptops.all_changes(before.laptops, (id, was, saved) => {
    laptop = saved else return true
    was?.serial == laptop.serial or after.holders_of(laptop.serial).all(it => it == id)
  })

  kept = tx.keeps_rule("a serial number isn't checked in twice", is_serial_free)
  proved require kept
}

// ## Leaving

pub fn guard_leaves_only_if_fit(before: State, after: State, edit tx: Tx) {
  is_fit_if_left = after.laptops.all_changes(before.laptops, (id, _, saved) => {
    laptop = saved else return true
    not laptop.has_left or is_fit_for_school(after, id, laptop)
  })

  kept = tx.keeps_rule("a laptop only leaves if it works and is wiped", is_fit_if_left)
  proved require kept
}

pub fn is_fit_for_school(db: State, id: Int, laptop: Laptop) -> Bool {
  claim result == works_and_is_wiped(db, id, laptop)

  not laptop.condition.is_beyond_repair and not db.gives_parts(id) and Part.all.all(part => {
    laptop.condition.is_usable(part)
      or (db.repairs.get(id) is some(repair)
        and repair.is_finished()
        and repair.sources.get(part) is not none)
  })
}

pub fn guard_unwiped_not_ready(before: State, after: State, edit tx: Tx) {
  is_stopped_if_unwiped = after.laptops.all_changes(before.laptops, (id, was, saved) => {
    laptop = saved else return true
    is_newly_unwiped = was?.condition.is_wiped == true and not laptop.condition.is_wiped
    not (is_newly_unwiped and is_fit_for_school(after, id, laptop))
  })

  tx.guard_rule(
    "a laptop isn't left ready to go once it's marked as not wiped",
    is_stopped_if_unwiped,
  )

  // Its proof rests on the invariants, which `keeps_rule` can't assume.
  if not tx.skips_proof {
    proved require if is_valid(before) { is_stopped_if_unwiped }
  }
}

pub fn guard_unchanged_once_left(before: State, after: State, edit tx: Tx) {
  was_still_here = after.laptops.all_old_rows(before.laptops, laptop => not laptop.has_left)
  kept = tx.keeps_rule("a laptop that has left is never changed", was_still_here)
  proved require kept
}
