// What happens when a promised part turns out not to be as its record says.
import calls { Seen }
import server/backend { Tx, User }
import ../share/condition { Condition, Problem }
import ../share/events { Drive }
import ../share/parts { Part, Source, Sources }
import ../share/places { Place }
import ./access
import ./deliveries
import ./journal
import ./planner
import ./planner_spec { has_none, is_best_source }
import ./repairs
import ./state { Laptop, Repair, State }
import ./state_lemmas
import ./state_spec {
  every_fault_fixed, is_promised_or_given, is_taken_out, is_valid, no_delivery_overdrawn,
  only_broken_give, repair_has,
}
import ./stock
import ./tags { place_of }
import ./tickets { Claim, claim_of }

// Corrects the donor's record, or writes off the loose part, and returns where the repair gets
// another. If there's none, it could no longer fix every fault, so it's released.
export mutation report(
  _: User,
  edit db: State,
  edit tx: Tx,
  seen: Seen<Claim>,
  part: Part,
  problem: Problem,
) -> Place? {
  spec patient_id = seen.value.laptop_id
  spec shelves = stock.on_shelves(old db)
  spec lots = stock.loose(old db)
  claim if every_fault_fixed(old db) {
    succeeds
      == (seen.value.sources.get(part) is not none
        and if problem == :not_wiped {
          part == :storage and repairs.is_open_as_shown(old db, seen.value)
        } else {
          repairs.is_theirs(old db, old tx, seen.value)
        })
  }

  // The next part comes from the best source, and the repair is only released if there's none.
  claim if succeeds {
    (old db).repairs.row(patient_id) is some(was)
      and (old db).laptops.row(patient_id) is some(patient)
      and (old db).models.row(patient.model_id) is some(model)
      and if result is some(place) {
        is_best_source(shelves, lots, source_at(place), part, model.types.get(part))
          and db.repairs.row(patient_id) is some(now)
          and is_resupplied(was, now, part, source_at(place))
      } else {
        db.repairs.row(patient_id) is none and has_none(shelves, lots, part, model.types.get(part))
      }
  }

  // The bad part isn't offered again, and no other is lost with it.
  claim if succeeds {
    match seen.value.sources.get(part) {
      some(:donor(bad_id)) => db.laptops.differs_only_at(old db.laptops, bad_id)
        and identical(db.deliveries, old db.deliveries)
        and db.laptops.row(bad_id) is some(bad)
        and if problem == :not_wiped {
          part == :storage and not bad.condition.is_wiped
        } else {
          bad.condition.parts.get(part) != :working
        }
      some(:loose(bad_id)) => db.deliveries.differs_only_at(old db.deliveries, bad_id)
        and identical(db.laptops, old db.laptops)
        and (old db).deliveries.row(bad_id) is some(was)
        and db.deliveries.row(bad_id)?.written_off == was.written_off + 1
      none => false
    }
  }

  // Storage that isn't wiped is never swapped without a word of who reported it.
  claim if succeeds and problem == :not_wiped {
    any key: (Int, Text) {
      key.0 == patient_id
        and (old db).history.row(key) is none
        and db.history.row(key) is some(entry)
        and entry.event is :reported_unwiped(_)
        and entry.user_id == tx.user_id
    }
  }

  claim db.repairs.differs_only_at(old db.repairs, patient_id)
  claim if succeeds and is_valid(old db) { is_valid(db) }
  claim if succeeds and is_valid(old db) and only_broken_give(old db) { only_broken_give(db) }
  claim if succeeds and is_valid(old db) and no_delivery_overdrawn(old db) {
    no_delivery_overdrawn(db)
  }

  id = seen.value.laptop_id
  repair = access.repair_to_report_on(db, tx, id, problem)
  seen.check_unchanged(claim_of(id, repair))
  source =
    copy repair.sources.get(part) else fail calls.invalid("This repair doesn't take that part.")
  if not problem.applies_to(part) { fail calls.invalid("Only storage is wiped.") }

  part_type = db.model_of(access.laptop(db, id)).types.get(part)
  substitute = planner.best_source(stock.on_shelves(db), stock.loose(db), part, part_type)
  prove if substitute is some(:donor(it)) { not is_promised_or_given(db, part, it) }
  prove if source is :donor(it) { repair_has(db, id, part, it) and substitute != source }
  resupply(edit db, id, repair, part, substitute)
  prove if is_valid(old db) { is_valid(db) }
  prove if is_valid(old db) and source is :donor(it) {
    not is_promised_or_given(db, part, it)
      and not is_taken_out(db, part, it)
      and db.repairs.row(it) is none
  }

  match source {
    :donor(donor_id) => correct_donor(edit db, donor_id, part, problem)
    :loose(delivery_id) =>
      deliveries.save_write_off(edit db, edit tx, delivery_id, 1, :reported(problem), laptop_id: id)
  }

  // The ticket warns of this, since the drive may have been fitted already.
  if problem == :not_wiped {
    journal.add_to_laptop(edit db, edit tx, id, :reported_unwiped(drive_at(place_of(db, source))))
  }

  proof stock.opened_is_broken(old db, shelves)
  proof state_lemmas.stays_broken(old db, db, id)
  proof state_lemmas.report_keeps_stock(old db, db, id, part, substitute)
  place_of(db, try substitute)
}

fn resupply(edit db: State, id: Int, take repair: Repair, part: Part, substitute: Source?) {
  proved require db.repairs.row(id) == repair and repair.finished_at is none
  claim identical(db, State { ..old db, repairs: db.repairs })
  claim db.repairs.differs_only_at(old db.repairs, id)
  claim if substitute is some(source) {
    db.repairs.row(id) is some(now) and is_resupplied(old repair, now, part, source)
  } else {
    db.repairs.row(id) is none
  }

  repair.sources.set(part, substitute)
  repair.reports += 1
  if substitute is none { db.repairs.remove(id) } else { db.repairs.put(id, repair) }
}

fn correct_donor(edit db: State, id: Int, part: Part, problem: Problem) {
  claim succeeds == ((old db).laptops.row(id)?.has_left == false)
  claim identical(db, State { ..old db, laptops: db.laptops })
  claim db.laptops.differs_only_at(old db.laptops, id)
  claim if succeeds {
    (old db).laptops.row(id) is some(was)
      and db.laptops.row(id)
        == Laptop { ..was, condition: with_problem(was.condition, part, problem) }
  }

  spec is_unused = not is_promised_or_given(old db, part, id)
    and not is_taken_out(old db, part, id)
    and (old db).repairs.row(id) is none
  claim if is_valid(old db) and is_unused and problem.applies_to(part) { is_valid(db) }

  donor = access.laptop_to_change(db, id)
  db.laptops.put(id, Laptop { ..donor, condition: with_problem(donor.condition, part, problem) })
}

fn with_problem(take found: Condition, part: Part, problem: Problem) -> Condition {
  // No other part's health is changed, and none is mended.
  claim result.is_beyond_repair == (old found).is_beyond_repair
  claim every it: Part {
    if it == part and problem != :not_wiped {
      result.parts.get(it) != :working
    } else {
      result.parts.get(it) == (old found).parts.get(it)
    }
  }

  if part == :storage and problem != :faulty { found.is_wiped = false }
  match problem {
    :faulty => found.parts.set(part, :faulty)
    :missing => found.parts.set(part, :missing)
    :not_wiped => {}
  }

  found
}

fn drive_at(place: Place) -> Drive {
  match place {
    :laptop(donor) => :donor(donor.serial)
    :loose(it) => :loose(it.crate)
  }
}

spec fn source_at(place: Place) -> Source {
  match place {
    :laptop(tag) => :donor(tag.id)
    :loose(tag) => :loose(tag.delivery_id)
  }
}

// Only that part's source has changed. The report is counted, so that nobody can make it again.
spec fn is_resupplied(was: Repair, now: Repair, part: Part, source: Source) -> Bool {
  now.reports == was.reports + 1
    and now == Repair {
      ..was,
      sources: Sources.by(it => if it == part { source } else { was.sources.get(it) }),
      reports: now.reports,
    }
}
