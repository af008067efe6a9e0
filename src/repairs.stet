// Claiming a repair, and seeing it through.
import calls { Seen }
import server/backend { Tx, User }
import ../share/parts { Part, Sources }
import ./access
import ./account
import ./planner { Proposal }
import ./planner_spec { is_proposed }
import ./roles { Role }
import ./rules/repair_rules
import ./state { Repair, State }
import ./state_lemmas
import ./state_spec {
  draws_on, is_promised_or_given, is_valid, no_delivery_overdrawn, number_free, only_broken_give,
}
import ./stock
import ./tickets { Claim, claim_of }

// The work that a technician agrees to. The sources are left out, since a colleague's claim may
// change them, and that shouldn't stop this one.
pub data Job { laptop_id: Int, faults: List<Part> }

// Changes happen one at a time, and this plans afresh from what's saved. So of two claims that
// arrive together, the second only gets parts that the first has left.
export mutation claim_repair(_: User, edit db: State, edit tx: Tx, seen: Seen<Job>) -> Sources {
  spec job = seen.value
  spec proposals = stock.planned(old db).proposals
  spec is_current = (old db).laptops.row(job.laptop_id)?.condition.faults() == job.faults
  claim succeeds
    == (stock.is_free(old db, job.laptop_id)
      and is_current
      and is_proposed(proposals, job.laptop_id))
  claim if succeeds {
    proposals.has(Proposal { laptop_id: job.laptop_id, sources: result })
      and db.repairs.row(job.laptop_id)
        == Repair { technician_id: tx.user_id, sources: result, claimed_at: tx.now }
  }

  claim db.repairs.differs_only_at(old db.repairs, job.laptop_id)
  claim if succeeds and is_valid(old db) { is_valid(db) }
  claim if succeeds and is_valid(old db) and only_broken_give(old db) { only_broken_give(db) }
  claim if succeeds and no_delivery_overdrawn(old db) { no_delivery_overdrawn(db) }

  id = seen.value.laptop_id
  laptop = access.laptop(db, id)
  if db.repairs.get(id) is some(repair) {
    fail calls.invalid(
      "{account.name_of(db, repair.technician_id)} has already claimed {laptop.serial}."
    )
  }

  seen.check_unchanged(Job { laptop_id: id, faults: laptop.condition.faults() })
  if db.gives_parts(id) {
    fail calls.invalid("{laptop.serial} gives parts to other laptops, so it won't be repaired.")
  }

  shelves = stock.on_shelves(db)
  lots = stock.loose(db)
  plan = planner.plan(shelves, lots)
  proposal = plan.proposals.first_where(it => it.laptop_id == id) else fail calls.invalid(
    "{laptop.serial} isn't on the bench list now. The stock may have changed."
  )
  claimed = Repair { technician_id: tx.user_id, sources: proposal.sources, claimed_at: tx.now }
  proof stock.sound_is_complete(db, shelves, lots, proposal, claimed)
  proof stock.opened_is_broken(db, shelves)
  prove every part: Part {
    if claimed.sources.get(part) is some(:donor(donor_id)) {
      not is_promised_or_given(db, part, donor_id)
    }
  }

  prove every delivery_id: Int {
    if draws_on(claimed.sources, delivery_id) { number_free(db, delivery_id) > 0 }
  }

  db.repairs.insert(id, claimed)
  prove if is_valid(old db) { state_spec.taken_out_parts_stay_out(db) }
  proof state_lemmas.stays_in_stock(old db, db, id)
  proof state_lemmas.stays_broken(old db, db, id)
  proposal.sources
}

export mutation finish(_: User, edit db: State, edit tx: Tx, seen: Seen<Claim>) {
  spec claimed = seen.value
  spec is_wiped = (old db).laptops.row(claimed.laptop_id)?.condition.is_wiped == true
  claim succeeds
    == (is_theirs(old db, old tx, claimed) and (is_wiped or claimed.sources.storage is not none))
  claim if succeeds {
    (old db).repairs.row(claimed.laptop_id) is some(was)
      and db.repairs.row(claimed.laptop_id) == Repair { ..was, finished_at: tx.now }
  }

  claim db.repairs.differs_only_at(old db.repairs, claimed.laptop_id)
  claim every delivery_id: Int {
    number_free(db, delivery_id) == number_free(old db, delivery_id)
  }

  claim if only_broken_give(old db) { only_broken_give(db) }

  id = seen.value.laptop_id
  repair = as_seen(db, tx, seen)
  if not repair_rules.keeps_only_wiped_storage(db, id, repair) {
    fail calls.invalid("Wipe this laptop's storage before you finish its repair.")
  }

  db.repairs.put(id, Repair { ..repair, finished_at: tx.now })
  proof state_lemmas.stays_broken(old db, db, id)
  prove every delivery_id: Int {
    number_free(db, delivery_id) == number_free(old db, delivery_id)
  } by {
    state_lemmas.counts_follow(old db, db, id, delivery_id)
  }
}

// Gives the repair up, which frees its parts.
export mutation release(_: User, edit db: State, edit tx: Tx, seen: Seen<Claim>) {
  claim succeeds == is_theirs(old db, old tx, seen.value)
  claim if succeeds { db.repairs.row(seen.value.laptop_id) is none }
  claim db.repairs.differs_only_at(old db.repairs, seen.value.laptop_id)
  claim every delivery_id: Int {
    is_freed = succeeds and draws_on(seen.value.sources, delivery_id)
    number_free(db, delivery_id) == number_free(old db, delivery_id) + if is_freed { 1 } else { 0 }
  }

  claim if only_broken_give(old db) { only_broken_give(db) }

  _ = as_seen(db, tx, seen)
  db.repairs.remove(seen.value.laptop_id)
  proof state_lemmas.stays_broken(old db, db, seen.value.laptop_id)
  prove every delivery_id: Int {
    number_free(db, delivery_id)
      == number_free(old db, delivery_id)
        + if draws_on(seen.value.sources, delivery_id) { 1 } else { 0 }
  } by {
    state_lemmas.counts_follow(old db, db, seen.value.laptop_id, delivery_id)
  }
}

// Returns the repair if the caller may change it, and it's still as their screen showed it.
fn as_seen(db: State, tx: Tx, seen: Seen<Claim>) -> Repair {
  repair = access.repair_to_change(db, tx, seen.value.laptop_id)
  seen.check_unchanged(claim_of(seen.value.laptop_id, repair))
  repair
}

pub spec fn is_open_as_shown(db: State, claimed: Claim) -> Bool {
  db.repairs.row(claimed.laptop_id) is some(repair)
    and repair.finished_at is none
    and repair.claimed_at == claimed.claimed_at
    and repair.sources == claimed.sources
    and repair.reports == claimed.reports
}

// The repair is open and as they saw it, and the caller is its technician or an engineer.
pub spec fn is_theirs(db: State, tx: Tx, claimed: Claim) -> Bool {
  is_open_as_shown(db, claimed)
    and db.repairs.row(claimed.laptop_id) is some(repair)
    and (repair.technician_id == tx.user_id or tx.role >= Role.engineer.rank())
}
