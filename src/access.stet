// Who may see and do what. Everyone who is signed in works at the depot, and may read all of its
// stock. An export that's only for engineers takes `Staff`.
import calls
import server/backend { Tx, User }
import ../share/condition { Problem }
import ./account
import ./roles { Role }
import ./state { Delivery, Laptop, Model, Repair, State }

pub fn model(db: State, id: Str) -> Model {
  db.models.get(id) else fail calls.not_found("That model is no longer listed.")
}

pub fn laptop(db: State, id: Int) -> Laptop {
  db.laptops.get(id) else fail calls.not_found("That laptop isn't in the depot's records.")
}

pub fn delivery(db: State, id: Int) -> Delivery {
  db.deliveries.get(id) else fail calls.not_found("That delivery isn't in the depot's records.")
}

pub fn laptop_to_change(db: State, id: Int) -> Laptop {
  found = laptop(db, id)
  if found.has_left {
    fail calls.invalid("{found.serial} has already been sent back.")
  }

  found
}

pub fn may_remove(db: State, user: User, id: Int, saved: Laptop) -> Bool {
  user.role >= Role.engineer.rank() and not saved.has_left and not db.is_in_a_repair(id)
}

// The tickets ask this too, so the page offers only what the server would allow.
pub fn may_change(repair: Repair, user_id: Str, rank: Int) -> Bool {
  not repair.is_finished() and (repair.technician_id == user_id or rank >= Role.engineer.rank())
}

// Whoever learns that storage isn't wiped has to be able to stop it.
pub fn may_report(repair: Repair, problem: Problem, user_id: Str, rank: Int) -> Bool {
  may_change(repair, user_id, rank) or (problem == :not_wiped and not repair.is_finished())
}

pub fn repair_to_change(db: State, tx: Tx, id: Int) -> Repair {
  repair = open_repair(db, id)
  if not may_change(repair, tx.user_id, tx.role) { fail not_theirs(db, repair) }
  repair
}

pub fn repair_to_report_on(db: State, tx: Tx, id: Int, problem: Problem) -> Repair {
  if problem == :not_wiped and db.repairs.get(id)?.is_finished() == true {
    fail calls.invalid(
      "That repair has already been finished. If its storage isn't wiped, hold the laptop back."
    )
  }

  repair = open_repair(db, id)
  if not may_report(repair, problem, tx.user_id, tx.role) { fail not_theirs(db, repair) }
  repair
}

fn open_repair(db: State, id: Int) -> Repair {
  repair = db.repairs.get(id) else {
    was_held_back = db.laptops.get(id)?.last_hold is not none
    ending = if was_held_back { "finished or released" } else { "released" }
    fail calls.not_found("That repair has been {ending}.")
  }

  if repair.is_finished() { fail calls.invalid("That repair has already been finished.") }
  repair
}

fn not_theirs(db: State, repair: Repair) -> calls.CallError {
  calls.forbidden(
    "Only {account.name_of(db, repair.technician_id)} or an engineer can change that repair."
  )
}
