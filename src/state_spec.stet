// The brief's rules, as statements about everything that's saved. state.stet has it proved that
// every mutation keeps them. They read the rows themselves, and not through indexes or rules.stet.
import ../share/parts { Part }
import ./state { Laptop, Repair, State }

// Whether the repair of `id` has this part of `donor_id`.
pub spec fn takes(db: State, id: Int, part: Part, donor_id: Int) -> Bool {
  db.repairs.row(id) is some(repair) and repair.sources.get(part) == donor_id
}

pub spec fn no_part_promised_twice(db: State) -> Bool {
  every a: Int, b: Int, part: Part, donor_id: Int {
    if takes(db, a, part, donor_id) and takes(db, b, part, donor_id) { a == b }
  }
}

pub spec fn no_donor_repaired(db: State) -> Bool {
  every id: Int, part: Part, donor_id: Int {
    if takes(db, id, part, donor_id) { db.repairs.row(donor_id) is none }
  }
}

pub spec fn only_wiped_storage_promised(db: State) -> Bool {
  every id: Int, donor_id: Int {
    if takes(db, id, :storage, donor_id) {
      db.laptops.row(donor_id) is some(donor) and donor.condition.is_wiped
    }
  }
}

pub spec fn every_fault_fixed(db: State) -> Bool {
  every id: Int {
    if db.repairs.row(id) is some(repair) { is_complete(db, id, repair) }
  }
}

pub spec fn is_complete(db: State, id: Int, repair: Repair) -> Bool {
  db.laptops.row(id) is some(patient)
    and not patient.condition.is_beyond_repair
    and every part: Part { is_covered(db, patient, repair, part) }
}

spec fn is_covered(db: State, patient: Laptop, repair: Repair, part: Part) -> Bool {
  is_working = patient.condition.parts.get(part) == :working
  donor_id = repair.sources.get(part) else return is_working
  not is_working
    and db.laptops.row(donor_id) is some(donor)
    and not donor.has_left
    and donor.condition.parts.get(part) == :working
    and (repair.finished_at is not none or share(db, donor.model_id, patient.model_id, part))
}

spec fn share(db: State, a_id: Str, b_id: Str, part: Part) -> Bool {
  db.models.row(a_id) is some(a)
    and db.models.row(b_id) is some(b)
    and a.types.get(part) == b.types.get(part)
}

// Each part has been replaced, or else works, is still in the laptop, and is wiped if it's storage.
pub spec fn works_and_is_wiped(db: State, id: Int, laptop: Laptop) -> Bool {
  not laptop.condition.is_beyond_repair
    and (every other: Int, part: Part { not takes(db, other, part, id) })
    and every part: Part {
      (db.repairs.row(id) is some(repair)
          and repair.finished_at is not none
          and repair.sources.get(part) is not none)
        or (laptop.condition.parts.get(part) == :working
          and (part != :storage or laptop.condition.is_wiped))
    }
}

pub spec fn is_valid(db: State) -> Bool {
  no_part_promised_twice(db)
    and no_donor_repaired(db)
    and only_wiped_storage_promised(db)
    and every_fault_fixed(db)
}

// This isn't part of `is_valid`, since a row that an earlier release saved may break it.
pub spec fn only_broken_give(db: State) -> Bool {
  every id: Int, part: Part, donor_id: Int {
    if takes(db, id, part, donor_id) { is_broken(db, donor_id) }
  }
}

// A promise alone doesn't make a laptop broken, but losing the part to a finished repair does.
pub spec fn is_broken(db: State, id: Int) -> Bool {
  db.laptops.row(id) is some(laptop)
    and (laptop.condition.is_beyond_repair
      or (any part: Part { laptop.condition.parts.get(part) != :working })
      or any other: Int, part: Part { has_given(db, id, part, other) })
}

spec fn has_given(db: State, donor_id: Int, part: Part, id: Int) -> Bool {
  takes(db, id, part, donor_id) and db.repairs.row(id)?.finished_at is not none
}

// Changing a repair that isn't finished, or finding another fault, mends no laptop.
pub proof fn stays_broken(before: State, after: State, id: Int) {
  require after.repairs.differs_only_at(before.repairs, id)
  require before.repairs.row(id)?.finished_at is none
  require every other: Int {
    if before.laptops.row(other) is some(was) {
      after.laptops.row(other) is some(now)
        and now.condition.is_beyond_repair == was.condition.is_beyond_repair
        and every part: Part {
          if now.condition.parts.get(part) == :working { was.condition.parts.get(part) == :working }
        }
    }
  }

  claim every other: Int {
    if is_broken(before, other) { is_broken(after, other) }
  }

  prove every donor_id: Int, part: Part, other: Int {
    if has_given(before, donor_id, part, other) { has_given(after, donor_id, part, other) }
  }
}

pub proof fn new_depot_is_valid() { claim is_valid(State {}) and only_broken_give(State {}) }
