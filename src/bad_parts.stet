// What happens when a promised part turns out not to be as its record says.
import calls { Seen }
import server/backend { Tx, User }
import ../share/condition { Condition, Problem }
import ../share/parts { Part, Source, Sources }
import ./access
import ./planner
import ./planner_spec { is_best_donor, is_spare }
import ./repairs
import ./state { Laptop, Repair, State }
import ./state_spec {
  every_fault_fixed, given_parts_stay_given, is_taken, is_valid, only_broken_give,
}
import ./stock
import ./tags { Tag, tag_of }
import ./tickets { Claim }

// Corrects the donor's record, and returns the laptop that gives the part in its place. If there's
// none, the repair could no longer fix every fault, so it's released.
export mutation report(
  _: User,
  edit db: State,
  edit tx: Tx,
  seen: Seen<Claim>,
  part: Part,
  problem: Problem,
) -> Tag? {
  spec patient_id = seen.value.laptop_id
  spec shelves = stock.on_shelves(old db)
  claim if every_fault_fixed(old db) {
    succeeds
      == (repairs.is_theirs(old db, old tx, seen.value)
        and seen.value.sources.get(part) is not none
        and (problem != :not_wiped or part == :storage))
  }

  // The most broken laptop that has the part gives it, and the repair is only released if none has.
  claim if succeeds {
    (old db).repairs.row(patient_id) is some(was)
      and (old db).laptops.row(patient_id) is some(patient)
      and (old db).models.row(patient.model_id) is some(model)
      and if result is some(tag) {
        is_best_donor(shelves, tag.id, part, model.types.get(part), false)
          and db.repairs.row(patient_id) == with_donor(was, part, tag.id)
      } else {
        db.repairs.row(patient_id) is none
          and every _, other in shelves { not is_spare(other, part, model.types.get(part)) }
      }
  }

  // The donor's record is corrected, so that the bad part isn't offered again.
  claim if succeeds {
    (old db).repairs.row(patient_id)?.sources.get(part) is some(:donor(bad_id))
      and db.laptops.differs_only_at(old db.laptops, bad_id)
      and db.laptops.row(bad_id) is some(bad)
      and if problem == :not_wiped {
        part == :storage and not bad.condition.is_wiped
      } else {
        bad.condition.parts.get(part) != :working
      }
  }

  claim db.repairs.differs_only_at(old db.repairs, patient_id)
  claim if succeeds and is_valid(old db) { every_fault_fixed(db) }
  claim if succeeds and is_valid(old db) { given_parts_stay_given(db) }
  claim if succeeds and only_broken_give(old db) { only_broken_give(db) }

  id = seen.value.laptop_id
  var repair = repairs.as_seen(db, tx, seen)
  donor_id = repair.sources.get(part)?.donor_id()
    else fail calls.invalid("This repair doesn't take that part.")
  if not problem.applies_to(part) { fail calls.invalid("Only storage is wiped.") }

  part_type = db.model_of(access.laptop(db, id)).types.get(part)
  substitute =
    planner.best_source(stock.on_shelves(db), planner.Lots(), part, part_type)?.donor_id()
  prove if substitute is some(it) { not is_taken(db, part, it) }
  repair.sources.set(part, substitute.map(it => Source.donor(it)))
  if substitute is none { db.repairs.remove(id) } else { db.repairs.put(id, repair) }

  donor = access.laptop_to_change(db, donor_id)
  db.laptops.put(donor_id, Laptop {
    ..donor,
    condition: with_problem(donor.condition, part, problem),
  })

  proof stock.opened_is_broken(old db, shelves)
  proof state_spec.stays_broken(old db, db, id)
  tag_of(db, try substitute)
}

fn with_problem(take found: Condition, part: Part, problem: Problem) -> Condition {
  // No other part's health is changed, and none is mended.
  claim result.is_beyond_repair == (old found).is_beyond_repair
  claim every it: Part {
    if it == part and problem != :not_wiped {
      result.parts.get(it) != :working
    } else {
      result.parts.get(it) == (old found).parts.get(it)
    }
  }

  if part == :storage and problem != :faulty { found.is_wiped = false }
  match problem {
    :faulty => found.parts.set(part, :faulty)
    :missing => found.parts.set(part, :missing)
    :not_wiped => {}
  }

  found
}

spec fn with_donor(repair: Repair, part: Part, donor_id: Int) -> Repair {
  Repair {
    ..repair,
    sources: Sources.by(it => if it == part {
      Source.donor(donor_id)
    } else {
      repair.sources.get(it)
    }),
  }
}
