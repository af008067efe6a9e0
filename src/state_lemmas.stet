// The lemmas by which the mutations are proved to keep the rules in state_spec.stet.
import ../share/parts { Part, Source }
import ./state { Laptop, Repair, State }
import ./state_spec {
  came_out, draws_on, every_fault_fixed, given_parts_stay_given, has_given, has_lost,
  held_repair_has, holds_using, is_broken, is_promised_or_given, is_taken_out, is_valid,
  no_delivery_overdrawn, number_fitted, number_free, number_promised, number_promised_or_fitted,
  number_usable, only_broken_give, only_wiped_loose_storage_promised, repair_has, repairs_using,
}

// ## Any depot

pub proof fn new_depot_is_valid() {
  claim is_valid(State {}) and only_broken_give(State {}) and no_delivery_overdrawn(State {})
}

// Loose storage is only recorded if it's wiped, so a repair that's complete has no other.
pub proof fn loose_storage_is_wiped(db: State) {
  claim if every_fault_fixed(db) { only_wiped_loose_storage_promised(db) }
}

// ## Counting loose parts

// So the indexes can be trusted to count loose parts.
pub proof fn indexes_agree(db: State, delivery_id: Int) {
  spec promised = db.repairs.rows_with(it => it.promised, delivery_id)
  spec fitted = db.repairs.rows_with(it => it.fitted, delivery_id)
  spec held = db.holds.rows_with(it => it.fitted, delivery_id)
  claim number_promised(db, delivery_id) == promised.size()
  claim number_fitted(db, delivery_id) == fitted.size() + held.size()

  prove every id: Int {
    repairs_using(db, delivery_id, false).get(id) == promised.get(id)
      and repairs_using(db, delivery_id, true).get(id) == fitted.get(id)
      and holds_using(db, delivery_id).get(id) == held.get(id)
  } by {
    indexes_have_the_right_rows(db, delivery_id, id)
  }

  prove repairs_using(db, delivery_id, false) == promised
  prove repairs_using(db, delivery_id, true) == fitted
  prove holds_using(db, delivery_id) == held
}

proof fn indexes_have_the_right_rows(db: State, delivery_id: Int, id: Int) {
  claim db.repairs.rows_with(it => it.promised, delivery_id).has(id)
    == (db.repairs.row(id) is some(it)
      and it.finished_at is none
      and draws_on(it.sources, delivery_id))
  claim db.repairs.rows_with(it => it.fitted, delivery_id).has(id)
    == (db.repairs.row(id) is some(it)
      and it.finished_at is not none
      and draws_on(it.sources, delivery_id))
  claim db.holds.rows_with(it => it.fitted, delivery_id).has(id)
    == (db.holds.row(id) is some(it) and draws_on(it.repair.sources, delivery_id))
}

// How many of this delivery's parts the repair has.
spec fn share_of(repair: Repair?, delivery_id: Int) -> Int {
  if repair is some(it) and draws_on(it.sources, delivery_id) { 1 } else { 0 }
}

// A change to one repair only moves the loose parts that it had, or has now.
pub proof fn counts_follow(before: State, after: State, id: Int, delivery_id: Int) {
  require after.repairs.differs_only_at(before.repairs, id) and identical(after.holds, before.holds)
  claim number_promised_or_fitted(after, delivery_id) - share_of(after.repairs.row(id), delivery_id)
    == number_promised_or_fitted(before, delivery_id)
      - share_of(before.repairs.row(id), delivery_id)

  indexes_agree(before, delivery_id)
  indexes_agree(after, delivery_id)
  indexes_have_the_right_rows(before, delivery_id, id)
  indexes_have_the_right_rows(after, delivery_id, id)
}

// A repair may take any loose part that's free, and each one that's written off has to leave it.
pub proof fn stays_in_stock(before: State, after: State, id: Int) {
  require after.repairs.differs_only_at(before.repairs, id) and identical(after.holds, before.holds)
  require every delivery_id: Int {
    number_usable(before, delivery_id)
        - number_usable(after, delivery_id)
        + share_of(after.repairs.row(id), delivery_id)
      <= share_of(before.repairs.row(id), delivery_id) + max(number_free(before, delivery_id), 0)
  }

  claim if no_delivery_overdrawn(before) { no_delivery_overdrawn(after) }

  prove every delivery_id: Int {
    if number_free(before, delivery_id) >= 0 { number_free(after, delivery_id) >= 0 }
  } by {
    counts_follow(before, after, id, delivery_id)
  }
}

// A report gives up one part of a repair, which is written off if it's loose, and takes a free one.
pub proof fn report_keeps_stock(before: State, after: State, id: Int, part: Part, next: Source?) {
  require after.repairs.differs_only_at(before.repairs, id) and identical(after.holds, before.holds)
  require before.repairs.row(id) is some(was)
    and (every delivery_id: Int {
      number_usable(after, delivery_id)
          + (if was.sources.get(part) == some(:loose(delivery_id)) { 1 } else { 0 })
        == number_usable(before, delivery_id)
    })
    and if after.repairs.row(id) is some(now) {
      every it: Part {
        now.sources.get(it) == if it == part { next } else { was.sources.get(it) }
      }
    }

  require if next is some(:loose(delivery_id)) { number_free(before, delivery_id) > 0 }
  claim if every_fault_fixed(before) and no_delivery_overdrawn(before) {
    no_delivery_overdrawn(after)
  }

  if every_fault_fixed(before) { stays_in_stock(before, after, id) }
}

// ## Donors stay broken

// Changing a repair that isn't finished, or finding another fault, mends no laptop.
pub proof fn stays_broken(before: State, after: State, id: Int) {
  require after.repairs.differs_only_at(before.repairs, id)
  require before.repairs.row(id)?.finished_at is none
  require identical(after.holds, before.holds)
  require every other: Int {
    if before.laptops.row(other) is some(was) {
      after.laptops.row(other) is some(now)
        and now.condition.is_beyond_repair == was.condition.is_beyond_repair
        and every part: Part {
          if now.condition.parts.get(part) == :working { was.condition.parts.get(part) == :working }
        }
    }
  }

  claim every other: Int {
    if is_broken(before, other) { is_broken(after, other) }
  }

  prove every donor_id: Int, part: Part, other: Int {
    if has_given(before, donor_id, part, other) { has_given(after, donor_id, part, other) }
  }
}

// Nor does a correction mend a donor, so long as it only clears the last fault of one that has lost
// a part.
pub proof fn corrected_stays_broken(before: State, after: State, id: Int) {
  require after.laptops.differs_only_at(before.laptops, id)
  require identical(after.repairs, before.repairs) and identical(after.holds, before.holds)
  require before.laptops.row(id) is some(was)
    and after.laptops.row(id) is some(now)
    and (was.condition.is_faultless()
      or not now.condition.is_faultless()
      or (every part: Part { not is_promised_or_given(before, part, id) })
      or any part: Part { has_lost(before, id, part) })

  claim if only_broken_give(before) { only_broken_give(after) }

  prove every donor_id: Int, part: Part {
    if has_lost(before, donor_id, part) { has_lost(after, donor_id, part) }
  }
}

// ## Holding back

// The finished repair of `id` has moved to a new hold, and no other repair or hold has changed.
spec fn has_moved_to_hold(before: State, after: State, id: Int, arrival: Int) -> Bool {
  after.repairs.differs_only_at(before.repairs, id)
    and after.holds.differs_only_at(before.holds, arrival)
    and after.repairs.row(id) is none
    and before.holds.row(arrival) is none
    and after.holds.row(arrival) is some(hold)
    and before.repairs.row(id) == hold.repair
    and hold.repair.finished_at is not none
}

pub proof fn hold_keeps_parts_given(before: State, after: State, id: Int, arrival: Int) {
  require has_moved_to_hold(before, after, id, arrival)
  require after.laptops.differs_only_at(before.laptops, id)
  claim if is_valid(before) { given_parts_stay_given(after) }

  prove every other: Int, part: Part, donor_id: Int {
    held_repair_has(after, other, part, donor_id)
      == if other == arrival {
        repair_has(before, id, part, donor_id)
      } else {
        held_repair_has(before, other, part, donor_id)
      }
  }

  prove every other: Int, part: Part, donor_id: Int {
    repair_has(after, other, part, donor_id)
      == (other != id and repair_has(before, other, part, donor_id))
  }
}

pub proof fn hold_keeps_parts_fitted(
  before: State,
  after: State,
  id: Int,
  arrival: Int,
  delivery_id: Int,
) {
  require has_moved_to_hold(before, after, id, arrival)
  claim number_promised(after, delivery_id) == number_promised(before, delivery_id)
  claim number_fitted(after, delivery_id) == number_fitted(before, delivery_id)

  indexes_agree(before, delivery_id)
  indexes_agree(after, delivery_id)
  indexes_have_the_right_rows(before, delivery_id, id)
  indexes_have_the_right_rows(after, delivery_id, id)
  indexes_have_the_right_rows(before, delivery_id, arrival)
  indexes_have_the_right_rows(after, delivery_id, arrival)
}

// ## Taking a part out

// A spare part has moved from a laptop that has no repair to a new delivery.
pub proof fn take_out_is_valid(before: State, after: State, delivery_id: Int, part: Part, id: Int) {
  require identical(after, State {
    ..before,
    laptops: after.laptops,
    deliveries: after.deliveries,
    last_delivery_id: after.last_delivery_id,
  })

  require after.deliveries.differs_only_at(before.deliveries, delivery_id)
  require before.deliveries.row(delivery_id) is none and came_out(after, delivery_id, part, id)
  require after.laptops.differs_only_at(before.laptops, id) and before.repairs.row(id) is none
  require before.laptops.row(id) is some(was)
    and after.laptops.row(id) == Laptop { ..was, condition: was.condition.without(part) }
  require not is_promised_or_given(before, part, id) and not is_taken_out(before, part, id)
  claim if is_valid(before) { is_valid(after) }
  claim if only_broken_give(before) { only_broken_give(after) }

  stays_broken(before, after, id)
}
