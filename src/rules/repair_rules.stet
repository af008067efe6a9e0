// What's true of every repair that hasn't moved to a hold.
import server/saved_state { Checks, Tx }
import ../../share/parts { Part, Source }
import ../state { Laptop, Repair, State, part_key }

// ## Of every saved repair

pub fn guard_no_part_promised_twice(before: State, after: State, edit checks: Checks) {
  checks.guard_rule("no part is promised twice", all_affected(before, after, has_parts_to_itself))
}

pub fn has_parts_to_itself(db: State, _id: Int, repair: Repair) -> Bool {
  Part.all.all(part => {
    donor_id = repair.sources.get(part)?.donor_id() else return true
    key = part_key(donor_id, part)
    db.repairs.count_by(it => it.part, key) + db.holds.count_by(it => it.part, key) == 1
  })
}

pub fn guard_no_donor_repaired(before: State, after: State, edit checks: Checks) {
  checks.guard_rule(
    "a laptop that gives parts is never repaired",
    all_affected(before, after, is_apart_from_donors),
  )
}

fn is_apart_from_donors(db: State, id: Int, repair: Repair) -> Bool {
  not db.gives_parts(id)
    and not Part.all.any(
      part => repair.sources.get(part) is some(:donor(donor_id)) and db.repairs.has(donor_id)
    )
}

pub fn guard_every_fault_fixed(before: State, after: State, edit checks: Checks) {
  checks.guard_rule("a repair fixes every fault", all_affected(before, after, fixes_every_fault))
}

// Correcting a model doesn't undo a finished repair, so only an open one's parts have to fit.
pub fn fixes_every_fault(db: State, id: Int, repair: Repair) -> Bool {
  patient = db.laptops.get(id) else return false
  not patient.condition.is_beyond_repair and Part.all.all(part => {
    is_needed = patient.condition.is_faulty(part)
    source = repair.sources.get(part) else return not is_needed
    is_needed
      and has_one_that_works(db, source, part)
      and (fits(db, source, patient, part) or repair.is_finished())
  })
}

fn has_one_that_works(db: State, source: Source, part: Part) -> Bool {
  match source {
    :donor(id) =>
      db.laptops.get(id) is some(it) and not it.has_left and not it.condition.is_faulty(part)
    :loose(id) => db.deliveries.get(id)?.part == part
  }
}

fn fits(db: State, source: Source, patient: Laptop, part: Part) -> Bool {
  model = db.models.get(patient.model_id) else return false
  match source {
    :donor(id) => db.laptops.get(id) is some(donor)
      and db.models.get(donor.model_id) is some(other)
      and other.types.get(part) == model.types.get(part)
    :loose(id) => db.deliveries.get(id) is some(it) and it.part_type == model.types.get(part)
  }
}

pub fn guard_only_wiped_storage_promised(before: State, after: State, edit checks: Checks) {
  checks.guard_rule(
    "unwiped storage is never promised",
    all_affected(before, after, gets_only_wiped_storage),
  )
}

fn gets_only_wiped_storage(db: State, _id: Int, repair: Repair) -> Bool {
  match repair.sources.storage {
    some(:donor(id)) => db.laptops.get(id)?.condition.is_wiped == true
    some(:loose(id)) => db.deliveries.get(id)?.is_wiped == true
    none => true
  }
}

// Whether `rule` holds for each repair that a change could have spoiled. That's one that has been
// saved, one whose laptop or donor has been, or any of them if a model has.
fn all_affected(before: State, after: State, rule: fn(State, Int, Repair) -> Bool) -> Bool {
  if not after.models.all_old_rows(before.models, _ => false) {
    return all_hold(after, after.repairs.all().keys(), rule)
  }

  after.repairs.all_changes(before.repairs, (id, _, _) => all_hold(after, [id], rule))
    and after.laptops.all_changes(before.laptops, (id, _, _) => {
      all_hold(after, [id], rule)
        and all_hold(after, after.recipients_of(id).map(it => it.id), rule)
    })
}

fn all_hold(db: State, ids: [Int], rule: fn(State, Int, Repair) -> Bool) -> Bool {
  ids.all(id => if db.repairs.get(id) is some(repair) { rule(db, id, repair) } else { true })
}

// ## Of how a repair changes

pub fn guard_repair_keeps_technician(before: State, after: State, edit tx: Tx) {
  has_same_technician = after.repairs.all_changes(before.repairs, (_, was, saved) => {
    was is none or saved is none or was?.technician_id == saved?.technician_id
  })

  kept = tx.keeps_rule("a repair keeps its technician", has_same_technician)
  proved require kept
}

// It may only move to its laptop's hold, and stays there for good.
pub fn guard_finished_repair_unchanged(before: State, after: State, edit tx: Tx) {
  are_holds_unchanged = after.holds.all_old_rows(before.holds, _ => false)
  is_open_or_moved = after.repairs.all_changes(before.repairs, (id, was, saved) => {
    repair = was else return true
    not repair.is_finished() or (saved is none and is_in_last_hold(after, id, repair))
  })

  kept =
    tx.keeps_rule("a finished repair is never changed", are_holds_unchanged and is_open_or_moved)
  proved require kept
}

fn is_in_last_hold(db: State, id: Int, repair: Repair) -> Bool {
  arrival = db.laptops.get(id)?.last_hold else return false
  db.holds.get(arrival) is some(hold) and hold.laptop_id == id and hold.repair == repair
}

pub fn guard_finished_only_if_wiped(before: State, after: State, edit tx: Tx) {
  is_wiped_if_finished = after.repairs.all_changes(before.repairs, (id, _, saved) => {
    repair = saved else return true
    not repair.is_finished() or keeps_only_wiped_storage(after, id, repair)
  })

  kept = tx.keeps_rule("a repair isn't finished with unwiped storage", is_wiped_if_finished)
  proved require kept
}

// Whether the storage that the laptop ends up with is another's, or else has been wiped.
pub fn keeps_only_wiped_storage(db: State, id: Int, repair: Repair) -> Bool {
  claim if result and repair.sources.storage is none {
    db.laptops.row(id) is some(it) and it.condition.is_wiped
  }

  repair.sources.storage is not none or db.laptops.get(id)?.condition.is_wiped == true
}
