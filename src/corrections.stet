// Refuses a correction that would spoil a claimed repair, and says which repair is in the way. It
// also refuses one that would bring back a part that has been taken out.
import calls
import ../share/parts { Part }
import ./access
import ./account
import ./rules
import ./standing
import ./state { Laptop, State }
import ./state_spec { every_fault_fixed, has_lost, is_complete, is_taken }
import ./tags

pub fn check_laptop(db: State, id: Int, saved: Laptop, corrected: Laptop) {
  is_same_model = corrected.model_id == saved.model_id
  has_same_faults = corrected.condition.parts == saved.condition.parts
    and corrected.condition.is_beyond_repair == saved.condition.is_beyond_repair
  if db.repairs.get(id) is some(repair) and not (is_same_model and has_same_faults) {
    if not repair.is_finished() { fail would_spoil(db, id) }
    fail calls.invalid(
      "That can't be changed, since it's part of the finished repair of {saved.serial}. "
        + "If something is wrong with it, hold it back."
    )
  }

  if saved.condition.is_wiped and not corrected.condition.is_wiped {
    check_has_own_storage(db, id, saved.serial)
    if corrected.condition.parts.storage != :missing { check_storage_is_not_promised(db, id) }
  }

  for part in Part.all {
    if db.is_taken_out(id, part) and corrected.condition.parts.get(part) != :missing {
      fail calls.invalid(
        "The {part.name} of {saved.serial} has been taken out, so it has to stay marked as missing."
      )
    }

    recipient_id = db.promised_to(id, part) else continue
    if is_same_model and corrected.condition.is_usable(part) { continue }
    if not standing.has_given(db, id, part) { fail would_spoil(db, recipient_id) }
    recipient = access.laptop(db, recipient_id).serial
    fail calls.invalid(
      "That can't be changed, since it's part of the finished repair of {recipient}."
    )
  }

  if corrected.condition.is_faultless() and not saved.condition.is_faultless() {
    check_is_not_taken_apart(db, id, saved.serial)
  }
}

// A laptop that works gives no parts. One that has already lost a part is broken all the same.
fn check_is_not_taken_apart(db: State, id: Int, serial: Str) {
  claim if succeeds and any part: Part { is_taken(db, part, id) } {
    any part: Part { has_lost(db, id, part) }
  }

  if Part.all.any(part => standing.has_given(db, id, part)) { return }
  recipient_id = db.recipients_of(id).first() else return
  repair = db.repairs.get(recipient_id) else panic("a promised part has a repair")
  technician = account.name_of(db, repair.technician_id)
  recipient = access.laptop(db, recipient_id).serial
  fail calls.invalid(
    "{serial} would have no faults, so {technician}'s repair of {recipient}, which takes from it, "
      + "has to be released first."
  )
}

// Until a laptop is held back, its record is about the storage that a repair has taken out of it.
fn check_has_own_storage(db: State, id: Int, serial: Str) {
  repair = db.repairs.get(id) else return
  source = repair.sources.storage else return
  if not repair.is_finished() { return }
  origin = match tags.place_of(db, source) {
    :laptop(donor) => "the storage from {donor.serial}"
    :loose(it) => "loose storage from crate {it.crate}"
  }

  fail calls.invalid(
    "{serial} now has {origin}, and its repair is finished, so this can't be saved. "
      + "It's still listed as ready to go. If that storage isn't wiped, hold it back."
  )
}

// Once a repair has this laptop's storage, it's stopped from the screen of the one that it's for.
fn check_storage_is_not_promised(db: State, id: Int) {
  recipient_id = db.promised_to(id, :storage) else return
  recipient = access.laptop(db, recipient_id)
  serial = recipient.serial
  if not standing.has_given(db, id, :storage) {
    repair = db.repairs.get(recipient_id) else panic("a promised part has a repair")
    technician = account.name_of(db, repair.technician_id)
    fail calls.invalid(
      "This storage is promised to {technician}'s repair of {serial}. If it isn't wiped, "
        + "open {serial} and report it on that repair, under \"Problem?\"."
    )
  }

  if recipient.has_left { return }
  way = if standing.is_held_back(db, recipient_id, recipient) {
    "untick its box"
  } else {
    "hold it back"
  }

  fail calls.invalid(
    "That can't be changed, since it's part of the finished repair of {serial}. "
      + "If {serial} still has that storage, {way}."
  )
}

// Call this once a model has been changed. Its failure undoes the change.
pub fn check_parts_still_fit(db: State) {
  claim if succeeds { every_fault_fixed(db) }

  ids = db.repairs.all().keys()
  for done, id in ids {
    invariant every i in 0..done {
      if db.repairs.row(ids[i]) is some(it) { is_complete(db, ids[i], it) }
    }

    repair = db.repairs.get(id) else continue
    if not rules.fixes_every_fault(db, id, repair) { fail would_spoil(db, id) }
  }
}

// For a repair that's still open.
fn would_spoil(db: State, repair_id: Int) -> calls.CallError {
  serial = access.laptop(db, repair_id).serial
  repair = db.repairs.get(repair_id) else panic("only a claimed repair can be spoiled")
  technician = account.name_of(db, repair.technician_id)
  calls.invalid(
    "That would spoil {technician}'s repair of {serial}, which has to be released first."
  )
}
