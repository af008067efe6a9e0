// The brief's rules, as statements about everything that's saved. state.stet has it proved that
// every mutation keeps them. They read the rows themselves, and not through indexes or rules.stet.
import ../share/parts { Part }
import ./state { Laptop, Repair, State }

// Whether the repair of `id` has this part of `donor_id`.
pub spec fn takes(db: State, id: Int, part: Part, donor_id: Int) -> Bool {
  db.repairs.row(id) is some(repair) and repair.sources.get(part) == some(:donor(donor_id))
}

// Whether the repair that's kept in this hold took this part of `donor_id`.
pub spec fn took(db: State, arrival: Int, part: Part, donor_id: Int) -> Bool {
  db.holds.row(arrival) is some(hold) and hold.repair.sources.get(part) == some(:donor(donor_id))
}

// Whether any repair has this part, or has ever taken it.
pub spec fn is_taken(db: State, part: Part, donor_id: Int) -> Bool {
  (any id: Int { takes(db, id, part, donor_id) })
    or any arrival: Int { took(db, arrival, part, donor_id) }
}

pub spec fn no_part_promised_twice(db: State) -> Bool {
  every a: Int, b: Int, part: Part, donor_id: Int {
    if takes(db, a, part, donor_id) and takes(db, b, part, donor_id) { a == b }
  }
}

pub spec fn no_donor_repaired(db: State) -> Bool {
  every id: Int, part: Part, donor_id: Int {
    if takes(db, id, part, donor_id) { db.repairs.row(donor_id) is none }
  }
}

pub spec fn only_wiped_storage_promised(db: State) -> Bool {
  every id: Int, donor_id: Int {
    if takes(db, id, :storage, donor_id) {
      db.laptops.row(donor_id) is some(donor) and donor.condition.is_wiped
    }
  }
}

pub spec fn every_fault_fixed(db: State) -> Bool {
  every id: Int {
    if db.repairs.row(id) is some(repair) { is_complete(db, id, repair) }
  }
}

pub spec fn is_complete(db: State, id: Int, repair: Repair) -> Bool {
  db.laptops.row(id) is some(patient)
    and not patient.condition.is_beyond_repair
    and every part: Part { is_covered(db, patient, repair, part) }
}

spec fn is_covered(db: State, patient: Laptop, repair: Repair, part: Part) -> Bool {
  is_working = patient.condition.parts.get(part) == :working
  if repair.sources.get(part) is some(:loose(delivery_id)) {
    return not is_working
      and db.deliveries.row(delivery_id) is some(delivery)
      and delivery.part == part
      and (repair.finished_at is not none
        or (db.models.row(patient.model_id) is some(model)
          and model.types.get(part) == delivery.part_type))
  }

  :donor(donor_id) = repair.sources.get(part) else return is_working
  not is_working
    and db.laptops.row(donor_id) is some(donor)
    and not donor.has_left
    and donor.condition.parts.get(part) == :working
    and (repair.finished_at is not none or share(db, donor.model_id, patient.model_id, part))
}

spec fn share(db: State, a_id: Str, b_id: Str, part: Part) -> Bool {
  db.models.row(a_id) is some(a)
    and db.models.row(b_id) is some(b)
    and a.types.get(part) == b.types.get(part)
}

// A part that a laptop got before it was held back is in no other repair. Its donor is never
// repaired or sent back, and still has it on record as working, and as wiped if it's storage.
pub spec fn given_parts_stay_given(db: State) -> Bool {
  every arrival: Int, part: Part, donor_id: Int {
    if took(db, arrival, part, donor_id) {
      (every id: Int { not takes(db, id, part, donor_id) })
        and (every other: Int {
          if took(db, other, part, donor_id) { other == arrival }
        })
        and db.repairs.row(donor_id) is none
        and db.laptops.row(donor_id) is some(donor)
        and not donor.has_left
        and donor.condition.parts.get(part) == :working
        and (part != :storage or donor.condition.is_wiped)
    }
  }
}

// Each part has been replaced since any hold, or else works, is still in the laptop, and is wiped
// if it's storage.
pub spec fn works_and_is_wiped(db: State, id: Int, laptop: Laptop) -> Bool {
  not laptop.condition.is_beyond_repair
    and (every part: Part { not is_taken(db, part, id) })
    and every part: Part {
      (db.repairs.row(id) is some(repair)
          and repair.finished_at is not none
          and repair.sources.get(part) is not none)
        or (laptop.condition.parts.get(part) == :working
          and (part != :storage or laptop.condition.is_wiped))
    }
}

pub spec fn is_valid(db: State) -> Bool {
  no_part_promised_twice(db)
    and no_donor_repaired(db)
    and only_wiped_storage_promised(db)
    and every_fault_fixed(db)
    and given_parts_stay_given(db)
}

// This isn't part of `is_valid`, since a row that an earlier release saved may break it.
pub spec fn only_broken_give(db: State) -> Bool {
  every id: Int, part: Part, donor_id: Int {
    if takes(db, id, part, donor_id) { is_broken(db, donor_id) }
  }
}

// A promise alone doesn't make a laptop broken, but losing the part to a finished repair does.
pub spec fn is_broken(db: State, id: Int) -> Bool {
  db.laptops.row(id) is some(laptop)
    and (laptop.condition.is_beyond_repair
      or (any part: Part { laptop.condition.parts.get(part) != :working })
      or any part: Part { has_lost(db, id, part) })
}

pub spec fn has_lost(db: State, donor_id: Int, part: Part) -> Bool {
  (any id: Int { has_given(db, donor_id, part, id) })
    or any arrival: Int { took(db, arrival, part, donor_id) }
}

spec fn has_given(db: State, donor_id: Int, part: Part, id: Int) -> Bool {
  takes(db, id, part, donor_id) and db.repairs.row(id)?.finished_at is not none
}

// Changing a repair that isn't finished, or finding another fault, mends no laptop.
pub proof fn stays_broken(before: State, after: State, id: Int) {
  require after.repairs.differs_only_at(before.repairs, id)
  require before.repairs.row(id)?.finished_at is none
  require identical(after.holds, before.holds)
  require every other: Int {
    if before.laptops.row(other) is some(was) {
      after.laptops.row(other) is some(now)
        and now.condition.is_beyond_repair == was.condition.is_beyond_repair
        and every part: Part {
          if now.condition.parts.get(part) == :working { was.condition.parts.get(part) == :working }
        }
    }
  }

  claim every other: Int {
    if is_broken(before, other) { is_broken(after, other) }
  }

  prove every donor_id: Int, part: Part, other: Int {
    if has_given(before, donor_id, part, other) { has_given(after, donor_id, part, other) }
  }
}

// Nor does a correction mend a donor, so long as it only clears the last fault of one that has lost
// a part.
pub proof fn corrected_stays_broken(before: State, after: State, id: Int) {
  require after.laptops.differs_only_at(before.laptops, id)
  require identical(after.repairs, before.repairs) and identical(after.holds, before.holds)
  require before.laptops.row(id) is some(was)
    and after.laptops.row(id) is some(now)
    and (was.condition.is_faultless()
      or not now.condition.is_faultless()
      or (every part: Part { not is_taken(before, part, id) })
      or any part: Part { has_lost(before, id, part) })

  claim if only_broken_give(before) { only_broken_give(after) }

  prove every donor_id: Int, part: Part {
    if has_lost(before, donor_id, part) { has_lost(after, donor_id, part) }
  }
}

pub proof fn new_depot_is_valid() { claim is_valid(State {}) and only_broken_give(State {}) }
