// The rules in NOTES.md, as statements about everything that's saved. rules.stet has it proved that
// every change keeps them. They read the rows themselves, and not through indexes or the guards.
import ../share/parts { Part, Source, Sources }
import ./state { Hold, Laptop, Repair, State }

// Rules 1 to 4, 8 and 11 together, which most proofs take for granted of the state before a change.
pub spec fn is_valid(db: State) -> Bool {
  no_part_promised_twice(db)
    and no_donor_repaired(db)
    and only_wiped_storage_promised(db)
    and every_fault_fixed(db)
    and given_parts_stay_given(db)
    and taken_out_parts_stay_out(db)
}

// ## Which repair has a part

// Whether the repair of `id` has this part of `donor_id`.
pub spec fn repair_has(db: State, id: Int, part: Part, donor_id: Int) -> Bool {
  db.repairs.row(id) is some(repair) and repair.sources.get(part) == some(:donor(donor_id))
}

// Whether the repair that's kept in this hold has this part of `donor_id`.
pub spec fn held_repair_has(db: State, arrival: Int, part: Part, donor_id: Int) -> Bool {
  db.holds.row(arrival) is some(hold) and hold.repair.sources.get(part) == some(:donor(donor_id))
}

// Whether any repair has this part, even one from before a hold.
pub spec fn is_promised_or_given(db: State, part: Part, donor_id: Int) -> Bool {
  (any id: Int { repair_has(db, id, part, donor_id) })
    or any arrival: Int { held_repair_has(db, arrival, part, donor_id) }
}

// ## Rule 1

pub spec fn no_part_promised_twice(db: State) -> Bool {
  every a: Int, b: Int, part: Part, donor_id: Int {
    if repair_has(db, a, part, donor_id) and repair_has(db, b, part, donor_id) { a == b }
  }
}

// ## Rule 2
// The statements of rules 8 and 11 say the same of parts that were given before a hold, or taken
// out.

pub spec fn no_donor_repaired(db: State) -> Bool {
  every id: Int, part: Part, donor_id: Int {
    if repair_has(db, id, part, donor_id) { db.repairs.row(donor_id) is none }
  }
}

// ## Rule 3

pub spec fn every_fault_fixed(db: State) -> Bool {
  every id: Int {
    if db.repairs.row(id) is some(repair) { is_complete(db, id, repair) }
  }
}

pub spec fn is_complete(db: State, id: Int, repair: Repair) -> Bool {
  db.laptops.row(id) is some(patient)
    and not patient.condition.is_beyond_repair
    and every part: Part { is_covered(db, patient, repair, part) }
}

spec fn is_covered(db: State, patient: Laptop, repair: Repair, part: Part) -> Bool {
  is_working = patient.condition.parts.get(part) == :working
  if repair.sources.get(part) is some(:loose(delivery_id)) {
    return not is_working
      and db.deliveries.row(delivery_id) is some(delivery)
      and delivery.part == part
      and (repair.finished_at is not none
        or (db.models.row(patient.model_id) is some(model)
          and model.types.get(part) == delivery.part_type))
  }

  :donor(donor_id) = repair.sources.get(part) else return is_working
  not is_working
    and db.laptops.row(donor_id) is some(donor)
    and not donor.has_left
    and donor.condition.parts.get(part) == :working
    and (repair.finished_at is not none or share(db, donor.model_id, patient.model_id, part))
}

spec fn share(db: State, a_id: Str, b_id: Str, part: Part) -> Bool {
  db.models.row(a_id) is some(a)
    and db.models.row(b_id) is some(b)
    and a.types.get(part) == b.types.get(part)
}

// ## Rule 4

pub spec fn only_wiped_storage_promised(db: State) -> Bool {
  every id: Int, donor_id: Int {
    if repair_has(db, id, :storage, donor_id) {
      db.laptops.row(donor_id) is some(donor) and donor.condition.is_wiped
    }
  }
}

pub spec fn only_wiped_loose_storage_promised(db: State) -> Bool {
  every id: Int {
    if db.repairs.row(id)?.sources.storage is some(:loose(delivery_id)) {
      db.deliveries.row(delivery_id)?.is_wiped == true
    }
  }
}

// Each part has been replaced since any hold, or else works, is still in the laptop, and is wiped
// if it's storage.
pub spec fn works_and_is_wiped(db: State, id: Int, laptop: Laptop) -> Bool {
  not laptop.condition.is_beyond_repair
    and (every part: Part {
      not is_promised_or_given(db, part, id) and not is_taken_out(db, part, id)
    })
    and every part: Part {
      (db.repairs.row(id) is some(repair)
          and repair.finished_at is not none
          and repair.sources.get(part) is not none)
        or (laptop.condition.parts.get(part) == :working
          and (part != :storage or laptop.condition.is_wiped))
    }
}

// ## Rule 8

// A part that a laptop got before it was held back is in no other repair. Its donor is never
// repaired or sent back, and still has it on record as working, and as wiped if it's storage.
pub spec fn given_parts_stay_given(db: State) -> Bool {
  every arrival: Int, part: Part, donor_id: Int {
    if held_repair_has(db, arrival, part, donor_id) {
      (every id: Int { not repair_has(db, id, part, donor_id) })
        and (every other: Int {
          if held_repair_has(db, other, part, donor_id) { other == arrival }
        })
        and db.repairs.row(donor_id) is none
        and db.laptops.row(donor_id) is some(donor)
        and not donor.has_left
        and donor.condition.parts.get(part) == :working
        and (part != :storage or donor.condition.is_wiped)
    }
  }
}

// ## Rule 9

pub spec fn no_delivery_overdrawn(db: State) -> Bool {
  every delivery_id: Int { number_free(db, delivery_id) >= 0 }
}

pub spec fn number_free(db: State, delivery_id: Int) -> Int {
  number_usable(db, delivery_id) - number_promised_or_fitted(db, delivery_id)
}

// A delivery that hasn't been recorded has no parts to give.
pub spec fn number_usable(db: State, delivery_id: Int) -> Int {
  if db.deliveries.row(delivery_id) is some(it) { it.count - it.written_off } else { 0 }
}

pub spec fn number_promised_or_fitted(db: State, delivery_id: Int) -> Int {
  number_promised(db, delivery_id) + number_fitted(db, delivery_id)
}

pub spec fn number_promised(db: State, delivery_id: Int) -> Int {
  repairs_using(db, delivery_id, false).size()
}

// A part stays fitted even if its laptop is held back.
pub spec fn number_fitted(db: State, delivery_id: Int) -> Int {
  repairs_using(db, delivery_id, true).size() + holds_using(db, delivery_id).size()
}

// The repairs that have one of this delivery's parts, and are finished or not.
pub spec fn repairs_using(db: State, delivery_id: Int, is_finished: Bool) -> SpecMap<Int, Repair> {
  db.repairs.contents().filter((_, it) => {
    (it.finished_at is not none) == is_finished and draws_on(it.sources, delivery_id)
  })
}

pub spec fn holds_using(db: State, delivery_id: Int) -> SpecMap<Int, Hold> {
  db.holds.contents().filter((_, it) => draws_on(it.repair.sources, delivery_id))
}

pub spec fn draws_on(sources: Sources, delivery_id: Int) -> Bool {
  loose = some(Source.loose(delivery_id))
  sources.screen == loose
    or sources.keyboard == loose
    or sources.battery == loose
    or sources.storage == loose
}

// ## Rule 11

// A part that has been taken out is in no other delivery. Its laptop is never repaired, and has the
// part missing for as long as it's on record. Nor can a later laptop be given that one's id.
pub spec fn taken_out_parts_stay_out(db: State) -> Bool {
  (every id: Int { db.laptops.row(id) is none or id <= db.last_laptop_id })
    and every delivery_id: Int, part: Part, id: Int {
      if came_out(db, delivery_id, part, id) {
        (every other: Int {
          if came_out(db, other, part, id) { other == delivery_id }
        })
          and db.repairs.row(id) is none
          and id <= db.last_laptop_id
          and if db.laptops.row(id) is some(it) { it.condition.parts.get(part) == :missing }
      }
    }
}

// Whether this delivery is that part of the laptop `id`.
pub spec fn came_out(db: State, delivery_id: Int, part: Part, id: Int) -> Bool {
  db.deliveries.row(delivery_id) is some(it) and it.taken_from == id and it.part == part
}

pub spec fn is_taken_out(db: State, part: Part, id: Int) -> Bool {
  any delivery_id: Int { came_out(db, delivery_id, part, id) }
}

// ## A laptop with no faults never gives parts

// This isn't part of `is_valid`, since a row that an earlier release saved may break it.
pub spec fn only_broken_give(db: State) -> Bool {
  every id: Int, part: Part, donor_id: Int {
    if repair_has(db, id, part, donor_id) { is_broken(db, donor_id) }
  }
}

// A promise alone doesn't make a laptop broken, but losing the part to a finished repair does.
pub spec fn is_broken(db: State, id: Int) -> Bool {
  db.laptops.row(id) is some(laptop)
    and (laptop.condition.is_beyond_repair
      or (any part: Part { laptop.condition.parts.get(part) != :working })
      or any part: Part { has_lost(db, id, part) })
}

pub spec fn has_lost(db: State, donor_id: Int, part: Part) -> Bool {
  (any id: Int { has_given(db, donor_id, part, id) })
    or any arrival: Int { held_repair_has(db, arrival, part, donor_id) }
}

pub spec fn has_given(db: State, donor_id: Int, part: Part, id: Int) -> Bool {
  repair_has(db, id, part, donor_id) and db.repairs.row(id)?.finished_at is not none
}
