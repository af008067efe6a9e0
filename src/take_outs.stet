// Taking a part out of a laptop that's for parts, to keep it as a loose one.
import calls
import server/backend { User }
import ../share/parts { Part }
import ../share/spelling { Crate, in_capitals, spelled_crate }
import ./access
import ./deliveries
import ./standing
import ./state { Delivery, Laptop, State }
import ./state_lemmas
import ./state_spec {
  is_promised_or_given, is_taken_out, is_valid, no_delivery_overdrawn, number_free,
  number_promised_or_fitted, only_broken_give, works_and_is_wiped,
}
import ./stock
import ./tags { repair_name, serial_of }

// Returns the id of the part's delivery. Changes happen one at a time, so of two people who take
// out the same part, the second finds that it's gone.
export mutation take_out(_: User, edit db: State, id: Int, part: Part, crate: Crate) -> Int {
  claim succeeds
    == (stock.is_for_parts(old db, stock.planned(old db).proposals, id)
      and is_fit_to_take_out(old db, id, part)
      and Crate.of(in_capitals(crate)) is not none)

  // The stock gains the part just when the laptop loses it, and nothing else changes.
  claim if fails { identical(db, old db) }
  claim if succeeds {
    db.deliveries.differs_only_at(old db.deliveries, result)
      and (old db).deliveries.row(result) is none
      and db.laptops.differs_only_at(old db.laptops, id)
      and (old db).laptops.row(id) is some(was)
      and db.laptops.row(id) == Laptop { ..was, condition: was.condition.without(part) }
      and db.models.row(was.model_id) is some(model)
      and db.deliveries.row(result) is some(it)
      and (it.part, it.count, it.written_off, it.taken_from) == (part, 1, 0, some(id))
      and it.part_type == model.types.get(part)
      and it.crate == in_capitals(crate)
  }

  claim identical(db.repairs, old db.repairs) and identical(db.holds, old db.holds)

  // The part is free to use, and it never comes from a laptop that could go back to school as it
  // is.
  claim if succeeds and no_delivery_overdrawn(old db) { number_free(db, result) == 1 }
  claim if succeeds {
    (old db).laptops.row(id) is some(was) and not works_and_is_wiped(old db, id, was)
  }

  claim if is_valid(old db) { is_valid(db) }
  claim if only_broken_give(old db) { only_broken_give(db) }
  claim if no_delivery_overdrawn(old db) { no_delivery_overdrawn(db) }

  laptop = access.laptop(db, id)
  check_is_for_parts(db, id, laptop)
  check_is_fit_to_take_out(db, id, laptop, part)
  delivery = Delivery {
    part,
    part_type: db.model_of(laptop).types.get(part),
    count: 1,
    crate: spelled_crate(crate),
    is_wiped: part == :storage,
    note: "",
    taken_from: id,
  }

  db.laptops.put(id, Laptop { ..laptop, condition: laptop.condition.without(part) })
  delivery_id = deliveries.add(edit db, delivery)
  proof state_lemmas.take_out_is_valid(old db, db, delivery_id, part, id)
  prove every other: Int {
    number_promised_or_fitted(db, other) == number_promised_or_fitted(old db, other)
  }

  delivery_id
}

fn check_is_for_parts(db: State, id: Int, laptop: Laptop) {
  proved require db.laptops.row(id) == laptop
  claim succeeds == stock.is_for_parts(db, stock.planned(db).proposals, id)
  claim if succeeds { not works_and_is_wiped(db, id, laptop) }

  plan = stock.planned(db)
  proof stock.salvage_is_for_parts(db, stock.on_shelves(db), stock.loose(db), plan, id, laptop)
  status = standing.status_of(db, plan, id, laptop)
  if status != :for_parts {
    fail calls.invalid(
      "A part can only be taken out of a laptop that's \"For parts\", "
        + "and {laptop.serial} is listed as \"{status.label}\"."
    )
  }
}

// A donor's record goes on showing a part as working after a repair has it.
fn check_is_fit_to_take_out(db: State, id: Int, laptop: Laptop, part: Part) {
  proved require db.laptops.row(id) == laptop
  claim succeeds == is_fit_to_take_out(db, id, part)

  named = "The {part.name} of {laptop.serial}"
  if db.is_taken_out(id, part) { fail calls.invalid("{named} has already been taken out.") }
  if db.recipient_of(id, part) is some(it) {
    fail calls.invalid(
      if it.repair.is_finished() {
        "{named} has already been given to {serial_of(db, it.id)}."
      } else {
        "{named} is promised to {repair_name(db, it.id, it.repair)}."
      }
    )
  }

  if not laptop.condition.is_usable(part) {
    state = laptop.condition.state_of(part)
    fail calls.invalid("{named} is {state.label}, so it can't be kept as a loose part.")
  }
}

// It works, is still there for the taking, and is wiped if it's storage.
spec fn is_fit_to_take_out(db: State, id: Int, part: Part) -> Bool {
  db.laptops.row(id) is some(laptop)
    and laptop.condition.parts.get(part) == :working
    and (part != :storage or laptop.condition.is_wiped)
    and not is_promised_or_given(db, part, id)
    and not is_taken_out(db, part, id)
}
