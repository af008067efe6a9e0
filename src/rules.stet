// The tests behind the rules that state.stet applies to every change.
import ../share/parts { Part, Source, Sources }
import ./state { Delivery, Hold, Laptop, Repair, State, part_key }
import ./state_spec { works_and_is_wiped }

// Whether `rule` holds for each repair that a change could have spoiled. That's one that has been
// saved, one whose laptop or donor has been, or any of them if a model has.
pub fn all_affected(before: State, after: State, rule: fn(State, Int, Repair) -> Bool) -> Bool {
  if not after.models.all_old_rows(before.models, _ => false) {
    return all_hold(after, after.repairs.all().keys(), rule)
  }

  after.repairs.all_changes(before.repairs, (id, _, _) => all_hold(after, [id], rule))
    and after.laptops.all_changes(before.laptops, (id, _, _) => {
      all_hold(after, [id], rule)
        and all_hold(after, after.recipients_of(id).map(it => it.id), rule)
    })
}

fn all_hold(db: State, ids: [Int], rule: fn(State, Int, Repair) -> Bool) -> Bool {
  ids.all(id => if db.repairs.get(id) is some(repair) { rule(db, id, repair) } else { true })
}

pub fn has_parts_to_itself(db: State, _id: Int, repair: Repair) -> Bool {
  Part.all.all(part => {
    donor_id = repair.sources.get(part)?.donor_id() else return true
    key = part_key(donor_id, part)
    db.repairs.count_by(it => it.part, key) + db.holds.count_by(it => it.part, key) == 1
  })
}

pub fn is_apart_from_donors(db: State, id: Int, repair: Repair) -> Bool {
  not db.gives_parts(id)
    and not Part.all.any(
      part => repair.sources.get(part) is some(:donor(donor_id)) and db.repairs.has(donor_id)
    )
}

// Correcting a model doesn't undo a finished repair, so only an open one's parts have to fit.
pub fn fixes_every_fault(db: State, id: Int, repair: Repair) -> Bool {
  patient = db.laptops.get(id) else return false
  not patient.condition.is_beyond_repair and Part.all.all(part => {
    is_needed = patient.condition.is_faulty(part)
    source = repair.sources.get(part) else return not is_needed
    is_needed
      and has_one_that_works(db, source, part)
      and (fits(db, source, patient, part) or repair.is_finished())
  })
}

fn has_one_that_works(db: State, source: Source, part: Part) -> Bool {
  match source {
    :donor(id) =>
      db.laptops.get(id) is some(it) and not it.has_left and not it.condition.is_faulty(part)
    :loose(id) => db.deliveries.get(id)?.part == part
  }
}

fn fits(db: State, source: Source, patient: Laptop, part: Part) -> Bool {
  model = db.models.get(patient.model_id) else return false
  match source {
    :donor(id) => db.laptops.get(id) is some(donor)
      and db.models.get(donor.model_id) is some(other)
      and other.types.get(part) == model.types.get(part)
    :loose(id) => db.deliveries.get(id) is some(it) and it.part_type == model.types.get(part)
  }
}

pub fn takes_only_wiped_storage(db: State, _id: Int, repair: Repair) -> Bool {
  match repair.sources.storage {
    some(:donor(id)) => db.laptops.get(id)?.condition.is_wiped == true
    some(:loose(id)) => db.deliveries.get(id)?.is_wiped == true
    none => true
  }
}

// The rules above, for each repair in `holds` that a change could have spoiled. Its own laptop has
// started again, so only its donors are looked at.
pub fn held_parts_stay_given(before: State, after: State) -> Bool {
  after.holds.all_changes(before.holds, (_, _, saved) => keeps_its_parts(after, saved))
    and after.laptops.all_changes(before.laptops, (id, _, _) => {
      Part.all.all(part => keeps_its_parts(after, after.hold_with(id, part)))
    })
}

fn keeps_its_parts(db: State, saved: Hold?) -> Bool {
  hold = saved else return true
  has_parts_to_itself(db, hold.laptop_id, hold.repair) and Part.all.all(part => {
    donor_id = hold.repair.sources.get(part)?.donor_id() else return true
    donor = db.laptops.get(donor_id) else return false
    donor.condition.is_usable(part) and not donor.has_left and not db.repairs.has(donor_id)
  })
}

// No delivery that a change has touched has given out more parts than it had.
pub fn deliveries_add_up(before: State, after: State) -> Bool {
  after.deliveries.all_changes(before.deliveries, (id, _, _) => has_enough(after, id))
    and after.repairs.all_changes(before.repairs, (_, _, saved) => has_enough_for(after, saved))
    and after.holds.all_changes(before.holds, (_, _, saved) => has_enough_for(after, saved?.repair))
}

fn has_enough_for(db: State, saved: Repair?) -> Bool {
  repair = saved else return true
  Part.all.all(part => {
    id = repair.sources.get(part)?.delivery_id() else return true
    has_enough(db, id)
  })
}

fn has_enough(db: State, id: Int) -> Bool {
  db.deliveries.get(id) is some(delivery) and db.tally(id, delivery).free >= 0
}

pub fn has_only_more_written_off(saved: Delivery, was: Delivery) -> Bool {
  saved.written_off >= was.written_off
    and saved.taken_from == was.taken_from
    and (saved.part, saved.part_type, saved.count, saved.crate, saved.is_wiped, saved.note)
      == (was.part, was.part_type, was.count, was.crate, was.is_wiped, was.note)
}

// The new delivery is the one part that this change has taken out of the laptop. It was fit to use
// until then, and no repair had it.
pub fn is_what_was_lost(before: State, after: State, id: Int, delivery: Delivery) -> Bool {
  delivery.count == 1
    and before.laptops.get(id) is some(was)
    and was.condition.is_usable(delivery.part)
    and before.recipient_of(id, delivery.part) is none
    and before.models.get(was.model_id) is some(model)
    and model.types.get(delivery.part) == delivery.part_type
    and after.laptops.get(id)?.condition.parts.get(delivery.part) == :missing
}

// A part that has been taken out is in one delivery, and is missing from any record of its laptop.
pub fn taken_out_parts_stay_out(before: State, after: State) -> Bool {
  after.laptops.all_changes(before.laptops, (id, _, _) => lacks_what_was_taken_out(after, id))
    and after.deliveries.all_changes(before.deliveries, (_, _, saved) => {
      id = saved?.taken_from else return true
      lacks_what_was_taken_out(after, id)
    })
}

// Its id has to be used up, or a later laptop could be given it.
fn lacks_what_was_taken_out(db: State, id: Int) -> Bool {
  id <= db.last_laptop_id
    and Part.all.all(part => match db.deliveries.count_by(it => it.part, part_key(id, part)) {
      0 => true
      1 => not db.laptops.has(id) or db.laptops.get(id)?.condition.parts.get(part) == :missing
      else => false
    })
}

// Whether the change has touched an open repair that had one of this delivery's parts.
pub fn is_promise_changed(before: State, after: State, delivery_id: Int) -> Bool {
  not after.repairs.all_old_rows(before.repairs, repair => {
    repair.is_finished()
      or Part.all.all(part => repair.sources.get(part) != some(:loose(delivery_id)))
  })
}

// The repair's storage has been marked as not wiped, or written off if it's loose. The repair has
// been released, or else the report is counted and only its storage has changed.
pub fn only_stops_its_storage(before: State, after: State, was: Repair, saved: Repair?) -> Bool {
  is_stopped = match was.sources.storage {
    some(:donor(id)) => after.laptops.get(id)?.condition.is_wiped == false
    some(:loose(id)) =>
      after.deliveries.get(id)?.written_off != before.deliveries.get(id)?.written_off
    none => false
  }

  now = saved else return is_stopped
  sources = Sources { ..was.sources, storage: now.sources.storage }
  is_stopped
    and now.reports > was.reports
    and now == Repair { ..was, sources, reports: now.reports }
}

pub fn is_in_last_hold(db: State, id: Int, repair: Repair) -> Bool {
  arrival = db.laptops.get(id)?.last_hold else return false
  db.holds.get(arrival) is some(hold) and hold.laptop_id == id and hold.repair == repair
}

// The hold has taken a finished repair off its laptop, which is now here and not fit to leave.
pub fn stops_a_repaired_laptop(before: State, after: State, hold: Hold) -> Bool {
  id = hold.laptop_id
  before.repairs.get(id) == hold.repair
    and hold.repair.is_finished()
    and not after.repairs.has(id)
    and after.laptops.get(id) is some(laptop)
    and not is_fit_for_school(after, id, laptop)
}

// Whether the storage that the laptop ends up with is another's, or else has been wiped.
pub fn keeps_only_wiped_storage(db: State, id: Int, repair: Repair) -> Bool {
  claim if result and repair.sources.storage is none {
    db.laptops.row(id) is some(it) and it.condition.is_wiped
  }

  repair.sources.storage is not none or db.laptops.get(id)?.condition.is_wiped == true
}

pub fn is_fit_for_school(db: State, id: Int, laptop: Laptop) -> Bool {
  claim result == works_and_is_wiped(db, id, laptop)

  not laptop.condition.is_beyond_repair and not db.gives_parts(id) and Part.all.all(part => {
    laptop.condition.is_usable(part)
      or (db.repairs.get(id) is some(repair)
        and repair.is_finished()
        and repair.sources.get(part) is not none)
  })
}
