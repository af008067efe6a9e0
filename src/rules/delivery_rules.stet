// What's true of loose parts, whether they were delivered or taken out of a laptop.
import server/saved_state { Checks, Tx }
import ../../share/parts { Part }
import ../state { Delivery, Repair, State, part_key }

// ## Every delivery

// The oldest delivery is used first.
pub fn guard_ids_count_up(before: State, after: State, edit tx: Tx) {
  arrives_last = after.last_delivery_id >= before.last_delivery_id
    and after.deliveries.all_changes(before.deliveries, (id, was, _) => {
      was is not none or before.last_delivery_id < id <= after.last_delivery_id
    })

  kept = tx.keeps_rule("ids count up as deliveries arrive", arrives_last)
  proved require kept
}

pub fn guard_never_edited(before: State, after: State, edit tx: Tx) {
  is_as_delivered = after.deliveries.all_changes(before.deliveries, (_, was, saved) => {
    delivered = was else return true
    saved is some(it) and has_only_more_written_off(it, delivered)
  })

  kept = tx.keeps_rule("a delivery is never edited or removed", is_as_delivered)
  proved require kept
}

pub fn has_only_more_written_off(saved: Delivery, was: Delivery) -> Bool {
  saved.written_off >= was.written_off
    and saved.taken_from == was.taken_from
    and (saved.part, saved.part_type, saved.count, saved.crate, saved.is_wiped, saved.note)
      == (was.part, was.part_type, was.count, was.crate, was.is_wiped, was.note)
}

// No delivery that a change has touched has given out more parts than it had.
pub fn guard_no_delivery_overdrawn(before: State, after: State, edit checks: Checks) {
  State { deliveries, repairs, holds, .. } = after
  each_has_enough = deliveries.all_changes(before.deliveries, (id, _, _) => has_enough(after, id))
    and repairs.all_changes(before.repairs, (_, _, saved) => has_enough_for(after, saved))
    and holds.all_changes(before.holds, (_, _, saved) => has_enough_for(after, saved?.repair))
  checks.guard_rule("a delivery's parts add up", each_has_enough)
}

fn has_enough_for(db: State, saved: Repair?) -> Bool {
  repair = saved else return true
  Part.all.all(part => {
    id = repair.sources.get(part)?.delivery_id() else return true
    has_enough(db, id)
  })
}

fn has_enough(db: State, id: Int) -> Bool {
  db.deliveries.get(id) is some(delivery) and db.tally(id, delivery).free >= 0
}

// ## Parts that are taken out

pub fn guard_gains_what_was_taken_out(before: State, after: State, edit tx: Tx) {
  each_came_out = after.deliveries.all_changes(before.deliveries, (_, was, saved) => {
    delivery = saved else return true
    id = delivery.taken_from else return true
    was is not none or has_just_come_out(before, after, id, delivery)
  })

  kept = tx.keeps_rule("loose stock gains just the part that a laptop loses", each_came_out)
  proved require kept
}

// The new delivery is the one part that this change has taken out of the laptop. It was fit to use
// until then, and no repair had it.
fn has_just_come_out(before: State, after: State, id: Int, delivery: Delivery) -> Bool {
  delivery.count == 1
    and before.laptops.get(id) is some(was)
    and was.condition.is_usable(delivery.part)
    and not before.is_promised_or_given(id, delivery.part)
    and before.models.get(was.model_id) is some(model)
    and model.types.get(delivery.part) == delivery.part_type
    and after.laptops.get(id)?.condition.parts.get(delivery.part) == :missing
}

// A part that has been taken out is in one delivery, and is missing from any record of its laptop.
pub fn guard_taken_out_parts_stay_out(before: State, after: State, edit checks: Checks) {
  each_stays_out = after.laptops.all_changes(
    before.laptops,
    (id, _, _) => lacks_what_was_taken_out(after, id),
  )
    and after.deliveries.all_changes(before.deliveries, (_, _, saved) => {
      id = saved?.taken_from else return true
      lacks_what_was_taken_out(after, id)
    })

  checks.guard_rule("a part that's taken out stays out", each_stays_out)
}

// Its id has to be used up, or a later laptop could be given it.
fn lacks_what_was_taken_out(db: State, id: Int) -> Bool {
  id <= db.last_laptop_id
    and Part.all.all(part => match db.deliveries.count_by(it => it.part, part_key(id, part)) {
      0 => true
      1 => not db.laptops.has(id) or db.laptops.get(id)?.condition.parts.get(part) == :missing
      else => false
    })
}
