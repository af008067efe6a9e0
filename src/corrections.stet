// Refuses a correction that would spoil a claimed repair, and says which repair is in the way. It
// also refuses one that would bring back a part that has been taken out.
import calls
import ../share/parts { Part }
import ./access
import ./rules/repair_rules
import ./standing
import ./state { Laptop, Recipient, Repair, State }
import ./state_spec { every_fault_fixed, has_lost, is_complete, is_promised_or_given }
import ./tags { repair_name, serial_of }

// A correction may have several things wrong with it, and is only told of the first.
pub fn check_laptop(db: State, id: Int, saved: Laptop, corrected: Laptop) {
  check_its_own_repair(db, id, saved, corrected)
  if saved.condition.is_wiped and not corrected.condition.is_wiped {
    check_has_own_storage(db, id, saved.serial)
    if corrected.condition.parts.storage != :missing { refuse_with_way_to_stop_storage(db, id) }
  }

  for part in Part.all {
    check_stays_taken_out(db, id, saved.serial, corrected, part)
    check_still_suits_its_recipient(db, id, saved, corrected, part)
  }

  if corrected.condition.is_faultless() and not saved.condition.is_faultless() {
    check_donor_stays_broken(db, id, saved.serial)
  }
}

// A repair is for the model and the faults that were on record when it was claimed.
fn check_its_own_repair(db: State, id: Int, saved: Laptop, corrected: Laptop) {
  repair = db.repairs.get(id) else return
  is_same_job = corrected.model_id == saved.model_id
    and corrected.condition.parts == saved.condition.parts
    and corrected.condition.is_beyond_repair == saved.condition.is_beyond_repair
  if is_same_job { return }
  if not repair.is_finished() { fail would_spoil(db, id, repair) }
  fail calls.invalid("{too_late(saved.serial)} If something is wrong with it, hold it back.")
}

// Until a laptop is held back, its record is about the storage that a repair has replaced.
fn check_has_own_storage(db: State, id: Int, serial: Str) {
  repair = db.repairs.get(id) else return
  source = repair.sources.storage else return
  if not repair.is_finished() { return }
  origin = match tags.place_of(db, source) {
    :laptop(donor) => "the storage from {donor.serial}"
    :loose(it) => "loose storage from crate {it.crate}"
  }

  fail calls.invalid(
    "{serial} now has {origin}, and its repair is finished, so this can't be saved. "
      + "It's still listed as ready to go. If that storage isn't wiped, hold it back."
  )
}

// Once a repair has this laptop's storage, it's stopped from the screen of the one that it's for.
// If that one has left there's no advice to give, and `check_still_suits_its_recipient` refuses
// this as it would any other change to a part that has been given.
fn refuse_with_way_to_stop_storage(db: State, id: Int) {
  recipient = db.recipient_of(id, :storage) else return
  laptop = access.laptop(db, recipient.id)
  if not laptop.has_left {
    fail calls.invalid(how_to_stop_storage(db, recipient, laptop))
  }
}

fn how_to_stop_storage(db: State, recipient: Recipient, laptop: Laptop) -> Text {
  if not recipient.repair.is_finished() {
    return "This storage is promised to {repair_name(db, recipient.id, recipient.repair)}. If it "
      + "isn't wiped, open {laptop.serial} and report it on that repair, under \"Problem?\"."
  }

  is_held_back = standing.is_held_back(db, recipient.id, laptop)
  way = if is_held_back { "untick its box" } else { "hold it back" }
  "{too_late(laptop.serial)} If {laptop.serial} still has that storage, {way}."
}

fn check_stays_taken_out(db: State, id: Int, serial: Str, corrected: Laptop, part: Part) {
  if db.is_taken_out(id, part) and corrected.condition.parts.get(part) != :missing {
    fail calls.invalid(
      "The {part.name} of {serial} has been taken out, so it has to stay marked as missing."
    )
  }
}

// A part that a repair has stays on record as usable, and as that of the same model.
fn check_still_suits_its_recipient(
  db: State,
  id: Int,
  saved: Laptop,
  corrected: Laptop,
  part: Part,
) {
  recipient = db.recipient_of(id, part) else return
  if corrected.model_id == saved.model_id and corrected.condition.is_usable(part) { return }
  if not recipient.repair.is_finished() { fail would_spoil(db, recipient.id, recipient.repair) }
  fail calls.invalid(too_late(serial_of(db, recipient.id)))
}

// A laptop that works gives no parts. One that has already lost a part is broken all the same.
fn check_donor_stays_broken(db: State, id: Int, serial: Str) {
  claim if succeeds and any part: Part { is_promised_or_given(db, part, id) } {
    any part: Part { has_lost(db, id, part) }
  }

  recipients = db.recipients_of(id)
  if recipients.any(it => it.repair.is_finished()) { return }
  recipient = recipients.first() else return
  fail calls.invalid(
    "{serial} would have no faults, so {repair_name(db, recipient.id, recipient.repair)}, "
      + "which takes from it, has to be released first."
  )
}

// Call this once a model has been changed. Its failure undoes the change.
pub fn check_parts_still_fit(db: State) {
  claim if succeeds { every_fault_fixed(db) }

  ids = db.repairs.all().keys()
  for done, id in ids {
    invariant every i in 0..done {
      if db.repairs.row(ids[i]) is some(it) { is_complete(db, ids[i], it) }
    }

    repair = db.repairs.get(id) else continue
    if not repair_rules.fixes_every_fault(db, id, repair) { fail would_spoil(db, id, repair) }
  }
}

fn would_spoil(db: State, id: Int, open: Repair) -> calls.CallError {
  calls.invalid("That would spoil {repair_name(db, id, open)}, which has to be released first.")
}

fn too_late(serial: Str) -> Text {
  "That can't be changed, since it's part of the finished repair of {serial}."
}
