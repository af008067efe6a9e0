// Claiming a repair, and seeing it through.
import calls { Seen }
import server/backend { Tx, User }
import ../share/parts { Part, Sources }
import ./access
import ./account
import ./planner
import ./rules
import ./state { Repair, State }
import ./stock
import ./tickets { Claim, claim_of }

// The work that a technician agrees to. The donors are left out, since a colleague's claim may
// change them, and that shouldn't stop this one.
pub data Job { laptop_id: Int, faults: List<Part> }

// Changes happen one at a time, and this plans afresh from what's saved. So of two claims that
// arrive together, the second only gets parts that the first has left.
export mutation claim_repair(_: User, edit db: State, edit tx: Tx, seen: Seen<Job>) -> Sources {
  id = seen.value.laptop_id
  laptop = access.laptop(db, id)
  if db.repairs.get(id) is some(repair) {
    fail calls.invalid(
      "{account.name_of(db, repair.technician_id)} has already claimed {laptop.serial}."
    )
  }

  seen.check_unchanged(Job { laptop_id: id, faults: laptop.condition.faults() })
  if db.gives_parts(id) {
    fail calls.invalid("{laptop.serial} gives parts to other laptops, so it won't be repaired.")
  }

  shelves = stock.on_shelves(db)
  plan = planner.plan(shelves)
  proposal = plan.proposals.first_where(it => it.laptop_id == id) else fail calls.invalid(
    "{laptop.serial} isn't on the bench list now. The stock may have changed."
  )
  claimed = Repair { technician_id: tx.user_id, sources: proposal.sources, claimed_at: tx.now }
  proof stock.sound_is_complete(db, shelves, proposal, claimed)
  db.repairs.insert(id, claimed)
  proposal.sources
}

export mutation finish(_: User, edit db: State, edit tx: Tx, seen: Seen<Claim>) {
  id = seen.value.laptop_id
  repair = as_seen(db, tx, seen)
  if not rules.keeps_only_wiped_storage(db, id, repair) {
    fail calls.invalid("Wipe this laptop's storage before you finish its repair.")
  }

  db.repairs.put(id, Repair { ..repair, finished_at: tx.now })
}

// Gives the repair up, which frees its parts.
export mutation release(_: User, edit db: State, edit tx: Tx, seen: Seen<Claim>) {
  _ = as_seen(db, tx, seen)
  db.repairs.remove(seen.value.laptop_id)
}

// Returns the repair if the caller may change it, and it's still as their screen showed it.
pub fn as_seen(db: State, tx: Tx, seen: Seen<Claim>) -> Repair {
  repair = access.repair_to_change(db, tx, seen.value.laptop_id)
  seen.check_unchanged(claim_of(seen.value.laptop_id, repair))
  repair
}
