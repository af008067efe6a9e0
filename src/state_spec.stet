// The brief's rules, as statements about everything that's saved. state.stet has it proved that
// every mutation keeps them. They read the rows themselves, and not through indexes or rules.stet.
import ../share/parts { Part, Source, Sources }
import ./state { Hold, Laptop, Repair, State }

// Whether the repair of `id` has this part of `donor_id`.
pub spec fn repair_has(db: State, id: Int, part: Part, donor_id: Int) -> Bool {
  db.repairs.row(id) is some(repair) and repair.sources.get(part) == some(:donor(donor_id))
}

// Whether the repair that's kept in this hold has this part of `donor_id`.
pub spec fn held_repair_has(db: State, arrival: Int, part: Part, donor_id: Int) -> Bool {
  db.holds.row(arrival) is some(hold) and hold.repair.sources.get(part) == some(:donor(donor_id))
}

// Whether any repair has this part, even one from before a hold.
pub spec fn is_promised_or_given(db: State, part: Part, donor_id: Int) -> Bool {
  (any id: Int { repair_has(db, id, part, donor_id) })
    or any arrival: Int { held_repair_has(db, arrival, part, donor_id) }
}

pub spec fn no_part_promised_twice(db: State) -> Bool {
  every a: Int, b: Int, part: Part, donor_id: Int {
    if repair_has(db, a, part, donor_id) and repair_has(db, b, part, donor_id) { a == b }
  }
}

pub spec fn no_donor_repaired(db: State) -> Bool {
  every id: Int, part: Part, donor_id: Int {
    if repair_has(db, id, part, donor_id) { db.repairs.row(donor_id) is none }
  }
}

pub spec fn only_wiped_storage_promised(db: State) -> Bool {
  every id: Int, donor_id: Int {
    if repair_has(db, id, :storage, donor_id) {
      db.laptops.row(donor_id) is some(donor) and donor.condition.is_wiped
    }
  }
}

pub spec fn only_wiped_loose_storage_promised(db: State) -> Bool {
  every id: Int {
    if db.repairs.row(id)?.sources.storage is some(:loose(delivery_id)) {
      db.deliveries.row(delivery_id)?.is_wiped == true
    }
  }
}

pub spec fn every_fault_fixed(db: State) -> Bool {
  every id: Int {
    if db.repairs.row(id) is some(repair) { is_complete(db, id, repair) }
  }
}

pub spec fn is_complete(db: State, id: Int, repair: Repair) -> Bool {
  db.laptops.row(id) is some(patient)
    and not patient.condition.is_beyond_repair
    and every part: Part { is_covered(db, patient, repair, part) }
}

spec fn is_covered(db: State, patient: Laptop, repair: Repair, part: Part) -> Bool {
  is_working = patient.condition.parts.get(part) == :working
  if repair.sources.get(part) is some(:loose(delivery_id)) {
    return not is_working
      and db.deliveries.row(delivery_id) is some(delivery)
      and delivery.part == part
      and (repair.finished_at is not none
        or (db.models.row(patient.model_id) is some(model)
          and model.types.get(part) == delivery.part_type))
  }

  :donor(donor_id) = repair.sources.get(part) else return is_working
  not is_working
    and db.laptops.row(donor_id) is some(donor)
    and not donor.has_left
    and donor.condition.parts.get(part) == :working
    and (repair.finished_at is not none or share(db, donor.model_id, patient.model_id, part))
}

spec fn share(db: State, a_id: Str, b_id: Str, part: Part) -> Bool {
  db.models.row(a_id) is some(a)
    and db.models.row(b_id) is some(b)
    and a.types.get(part) == b.types.get(part)
}

// A part that a laptop got before it was held back is in no other repair. Its donor is never
// repaired or sent back, and still has it on record as working, and as wiped if it's storage.
pub spec fn given_parts_stay_given(db: State) -> Bool {
  every arrival: Int, part: Part, donor_id: Int {
    if held_repair_has(db, arrival, part, donor_id) {
      (every id: Int { not repair_has(db, id, part, donor_id) })
        and (every other: Int {
          if held_repair_has(db, other, part, donor_id) { other == arrival }
        })
        and db.repairs.row(donor_id) is none
        and db.laptops.row(donor_id) is some(donor)
        and not donor.has_left
        and donor.condition.parts.get(part) == :working
        and (part != :storage or donor.condition.is_wiped)
    }
  }
}

// Whether this delivery is that part of the laptop `id`.
pub spec fn came_out(db: State, delivery_id: Int, part: Part, id: Int) -> Bool {
  db.deliveries.row(delivery_id) is some(it) and it.taken_from == id and it.part == part
}

pub spec fn is_taken_out(db: State, part: Part, id: Int) -> Bool {
  any delivery_id: Int { came_out(db, delivery_id, part, id) }
}

// A part that has been taken out is in no other delivery. Its laptop is never repaired, and has the
// part missing for as long as it's on record. Nor can a later laptop be given that one's id.
pub spec fn taken_out_parts_stay_out(db: State) -> Bool {
  (every id: Int { db.laptops.row(id) is none or id <= db.last_laptop_id })
    and every delivery_id: Int, part: Part, id: Int {
      if came_out(db, delivery_id, part, id) {
        (every other: Int {
          if came_out(db, other, part, id) { other == delivery_id }
        })
          and db.repairs.row(id) is none
          and id <= db.last_laptop_id
          and if db.laptops.row(id) is some(it) { it.condition.parts.get(part) == :missing }
      }
    }
}

// The repairs that have one of this delivery's parts, and are finished or not.
spec fn repairs_using(db: State, delivery_id: Int, is_finished: Bool) -> SpecMap<Int, Repair> {
  db.repairs.contents().filter((_, it) => {
    (it.finished_at is not none) == is_finished and draws_on(it.sources, delivery_id)
  })
}

spec fn holds_using(db: State, delivery_id: Int) -> SpecMap<Int, Hold> {
  db.holds.contents().filter((_, it) => draws_on(it.repair.sources, delivery_id))
}

pub spec fn number_promised(db: State, delivery_id: Int) -> Int {
  repairs_using(db, delivery_id, false).size()
}

// A part stays fitted even if its laptop is held back.
pub spec fn number_fitted(db: State, delivery_id: Int) -> Int {
  repairs_using(db, delivery_id, true).size() + holds_using(db, delivery_id).size()
}

pub spec fn number_promised_or_fitted(db: State, delivery_id: Int) -> Int {
  number_promised(db, delivery_id) + number_fitted(db, delivery_id)
}

// A delivery that hasn't been recorded has no parts to give.
pub spec fn number_usable(db: State, delivery_id: Int) -> Int {
  if db.deliveries.row(delivery_id) is some(it) { it.count - it.written_off } else { 0 }
}

pub spec fn number_free(db: State, delivery_id: Int) -> Int {
  number_usable(db, delivery_id) - number_promised_or_fitted(db, delivery_id)
}

pub spec fn no_delivery_overdrawn(db: State) -> Bool {
  every delivery_id: Int { number_free(db, delivery_id) >= 0 }
}

pub spec fn draws_on(sources: Sources, delivery_id: Int) -> Bool {
  loose = some(Source.loose(delivery_id))
  sources.screen == loose
    or sources.keyboard == loose
    or sources.battery == loose
    or sources.storage == loose
}

proof fn indexes_have_the_right_rows(db: State, delivery_id: Int, id: Int) {
  claim db.repairs.rows_with(it => it.promised, delivery_id).has(id)
    == (db.repairs.row(id) is some(it)
      and it.finished_at is none
      and draws_on(it.sources, delivery_id))
  claim db.repairs.rows_with(it => it.fitted, delivery_id).has(id)
    == (db.repairs.row(id) is some(it)
      and it.finished_at is not none
      and draws_on(it.sources, delivery_id))
  claim db.holds.rows_with(it => it.fitted, delivery_id).has(id)
    == (db.holds.row(id) is some(it) and draws_on(it.repair.sources, delivery_id))
}

// So the indexes can be trusted to count loose parts.
pub proof fn indexes_agree(db: State, delivery_id: Int) {
  spec promised = db.repairs.rows_with(it => it.promised, delivery_id)
  spec fitted = db.repairs.rows_with(it => it.fitted, delivery_id)
  spec held = db.holds.rows_with(it => it.fitted, delivery_id)
  claim number_promised(db, delivery_id) == promised.size()
  claim number_fitted(db, delivery_id) == fitted.size() + held.size()

  prove every id: Int {
    repairs_using(db, delivery_id, false).get(id) == promised.get(id)
      and repairs_using(db, delivery_id, true).get(id) == fitted.get(id)
      and holds_using(db, delivery_id).get(id) == held.get(id)
  } by {
    indexes_have_the_right_rows(db, delivery_id, id)
  }

  prove repairs_using(db, delivery_id, false) == promised
  prove repairs_using(db, delivery_id, true) == fitted
  prove holds_using(db, delivery_id) == held
}

// How many of this delivery's parts the repair has.
pub spec fn share_of(repair: Repair?, delivery_id: Int) -> Int {
  if repair is some(it) and draws_on(it.sources, delivery_id) { 1 } else { 0 }
}

// A change to one repair only moves the loose parts that it had, or has now.
pub proof fn counts_follow(before: State, after: State, id: Int, delivery_id: Int) {
  require after.repairs.differs_only_at(before.repairs, id) and identical(after.holds, before.holds)
  claim number_promised_or_fitted(after, delivery_id) - share_of(after.repairs.row(id), delivery_id)
    == number_promised_or_fitted(before, delivery_id)
      - share_of(before.repairs.row(id), delivery_id)

  indexes_agree(before, delivery_id)
  indexes_agree(after, delivery_id)
  indexes_have_the_right_rows(before, delivery_id, id)
  indexes_have_the_right_rows(after, delivery_id, id)
}

// Each part has been replaced since any hold, or else works, is still in the laptop, and is wiped
// if it's storage.
pub spec fn works_and_is_wiped(db: State, id: Int, laptop: Laptop) -> Bool {
  not laptop.condition.is_beyond_repair
    and (every part: Part {
      not is_promised_or_given(db, part, id) and not is_taken_out(db, part, id)
    })
    and every part: Part {
      (db.repairs.row(id) is some(repair)
          and repair.finished_at is not none
          and repair.sources.get(part) is not none)
        or (laptop.condition.parts.get(part) == :working
          and (part != :storage or laptop.condition.is_wiped))
    }
}

pub spec fn is_valid(db: State) -> Bool {
  no_part_promised_twice(db)
    and no_donor_repaired(db)
    and only_wiped_storage_promised(db)
    and every_fault_fixed(db)
    and given_parts_stay_given(db)
    and taken_out_parts_stay_out(db)
}

// This isn't part of `is_valid`, since a row that an earlier release saved may break it.
pub spec fn only_broken_give(db: State) -> Bool {
  every id: Int, part: Part, donor_id: Int {
    if repair_has(db, id, part, donor_id) { is_broken(db, donor_id) }
  }
}

// A promise alone doesn't make a laptop broken, but losing the part to a finished repair does.
pub spec fn is_broken(db: State, id: Int) -> Bool {
  db.laptops.row(id) is some(laptop)
    and (laptop.condition.is_beyond_repair
      or (any part: Part { laptop.condition.parts.get(part) != :working })
      or any part: Part { has_lost(db, id, part) })
}

pub spec fn has_lost(db: State, donor_id: Int, part: Part) -> Bool {
  (any id: Int { has_given(db, donor_id, part, id) })
    or any arrival: Int { held_repair_has(db, arrival, part, donor_id) }
}

spec fn has_given(db: State, donor_id: Int, part: Part, id: Int) -> Bool {
  repair_has(db, id, part, donor_id) and db.repairs.row(id)?.finished_at is not none
}

// Changing a repair that isn't finished, or finding another fault, mends no laptop.
pub proof fn stays_broken(before: State, after: State, id: Int) {
  require after.repairs.differs_only_at(before.repairs, id)
  require before.repairs.row(id)?.finished_at is none
  require identical(after.holds, before.holds)
  require every other: Int {
    if before.laptops.row(other) is some(was) {
      after.laptops.row(other) is some(now)
        and now.condition.is_beyond_repair == was.condition.is_beyond_repair
        and every part: Part {
          if now.condition.parts.get(part) == :working { was.condition.parts.get(part) == :working }
        }
    }
  }

  claim every other: Int {
    if is_broken(before, other) { is_broken(after, other) }
  }

  prove every donor_id: Int, part: Part, other: Int {
    if has_given(before, donor_id, part, other) { has_given(after, donor_id, part, other) }
  }
}

// Nor does a correction mend a donor, so long as it only clears the last fault of one that has lost
// a part.
pub proof fn corrected_stays_broken(before: State, after: State, id: Int) {
  require after.laptops.differs_only_at(before.laptops, id)
  require identical(after.repairs, before.repairs) and identical(after.holds, before.holds)
  require before.laptops.row(id) is some(was)
    and after.laptops.row(id) is some(now)
    and (was.condition.is_faultless()
      or not now.condition.is_faultless()
      or (every part: Part { not is_promised_or_given(before, part, id) })
      or any part: Part { has_lost(before, id, part) })

  claim if only_broken_give(before) { only_broken_give(after) }

  prove every donor_id: Int, part: Part {
    if has_lost(before, donor_id, part) { has_lost(after, donor_id, part) }
  }
}

pub proof fn new_depot_is_valid() {
  claim is_valid(State {}) and only_broken_give(State {}) and no_delivery_overdrawn(State {})
}

// Loose storage is only recorded if it's wiped, so a repair that's complete has no other.
pub proof fn loose_storage_is_wiped(db: State) {
  claim if every_fault_fixed(db) { only_wiped_loose_storage_promised(db) }
}

// A repair may take any loose part that's free, and each one that's written off has to leave it.
pub proof fn stays_in_stock(before: State, after: State, id: Int) {
  require after.repairs.differs_only_at(before.repairs, id) and identical(after.holds, before.holds)
  require every delivery_id: Int {
    number_usable(before, delivery_id)
        - number_usable(after, delivery_id)
        + share_of(after.repairs.row(id), delivery_id)
      <= share_of(before.repairs.row(id), delivery_id) + max(number_free(before, delivery_id), 0)
  }

  claim if no_delivery_overdrawn(before) { no_delivery_overdrawn(after) }

  prove every delivery_id: Int {
    if number_free(before, delivery_id) >= 0 { number_free(after, delivery_id) >= 0 }
  } by {
    counts_follow(before, after, id, delivery_id)
  }
}

// A report gives up one part of a repair, which is written off if it's loose, and takes a free one.
pub proof fn report_keeps_stock(before: State, after: State, id: Int, part: Part, next: Source?) {
  require after.repairs.differs_only_at(before.repairs, id) and identical(after.holds, before.holds)
  require before.repairs.row(id) is some(was)
    and (every delivery_id: Int {
      number_usable(after, delivery_id)
          + (if was.sources.get(part) == some(:loose(delivery_id)) { 1 } else { 0 })
        == number_usable(before, delivery_id)
    })
    and if after.repairs.row(id) is some(now) {
      every it: Part {
        now.sources.get(it) == if it == part { next } else { was.sources.get(it) }
      }
    }

  require if next is some(:loose(delivery_id)) { number_free(before, delivery_id) > 0 }
  claim if every_fault_fixed(before) and no_delivery_overdrawn(before) {
    no_delivery_overdrawn(after)
  }

  if every_fault_fixed(before) { stays_in_stock(before, after, id) }
}

// The finished repair of `id` has moved to a new hold, and no other repair or hold has changed.
pub spec fn has_moved_to_hold(before: State, after: State, id: Int, arrival: Int) -> Bool {
  after.repairs.differs_only_at(before.repairs, id)
    and after.holds.differs_only_at(before.holds, arrival)
    and after.repairs.row(id) is none
    and before.holds.row(arrival) is none
    and after.holds.row(arrival) is some(hold)
    and before.repairs.row(id) == hold.repair
    and hold.repair.finished_at is not none
}

pub proof fn held_parts_stay_taken(before: State, after: State, id: Int, arrival: Int) {
  require has_moved_to_hold(before, after, id, arrival)
  require after.laptops.differs_only_at(before.laptops, id)
  claim if is_valid(before) { given_parts_stay_given(after) }

  prove every other: Int, part: Part, donor_id: Int {
    held_repair_has(after, other, part, donor_id)
      == if other == arrival {
        repair_has(before, id, part, donor_id)
      } else {
        held_repair_has(before, other, part, donor_id)
      }
  }

  prove every other: Int, part: Part, donor_id: Int {
    repair_has(after, other, part, donor_id)
      == (other != id and repair_has(before, other, part, donor_id))
  }
}

pub proof fn held_parts_stay_fitted(
  before: State,
  after: State,
  id: Int,
  arrival: Int,
  delivery_id: Int,
) {
  require has_moved_to_hold(before, after, id, arrival)
  claim number_promised(after, delivery_id) == number_promised(before, delivery_id)
  claim number_fitted(after, delivery_id) == number_fitted(before, delivery_id)

  indexes_agree(before, delivery_id)
  indexes_agree(after, delivery_id)
  indexes_have_the_right_rows(before, delivery_id, id)
  indexes_have_the_right_rows(after, delivery_id, id)
  indexes_have_the_right_rows(before, delivery_id, arrival)
  indexes_have_the_right_rows(after, delivery_id, arrival)
}

// A spare part has moved from a laptop that has no repair to a new delivery.
pub proof fn take_out_is_valid(before: State, after: State, delivery_id: Int, part: Part, id: Int) {
  require identical(after, State {
    ..before,
    laptops: after.laptops,
    deliveries: after.deliveries,
    last_delivery_id: after.last_delivery_id,
  })

  require after.deliveries.differs_only_at(before.deliveries, delivery_id)
  require before.deliveries.row(delivery_id) is none and came_out(after, delivery_id, part, id)
  require after.laptops.differs_only_at(before.laptops, id) and before.repairs.row(id) is none
  require before.laptops.row(id) is some(was)
    and after.laptops.row(id) == Laptop { ..was, condition: was.condition.without(part) }
  require not is_promised_or_given(before, part, id) and not is_taken_out(before, part, id)
  claim if is_valid(before) { is_valid(after) }
  claim if only_broken_give(before) { only_broken_give(after) }

  stays_broken(before, after, id)
}
