// What the planner has to work with: every laptop at the depot that has no repair, and the loose
// parts that are free.
import ../share/parts { Part, PerPart }
import ./planner { Lot, Lots, Machine, Plan, Proposal, Stock }
import ./planner_spec {
  could_be_saved, faults_of, is_left_by, is_part_proposed, is_proposed, is_sound, may_be_opened,
  no_donor_is_repaired,
}
import ./state { Laptop, Repair, State }
import ./state_spec {
  is_broken, is_complete, is_promised_or_given, is_taken_out, is_valid, number_free,
  only_broken_give,
}

pub fn planned(db: State) -> Plan { planner.plan(on_shelves(db), loose(db)) }

pub fn on_shelves(db: State) -> Stock {
  claim every id, machine in result { is_as_saved(db, id, machine) }
  claim every id: Int { result.has(id) == is_on_shelves(db, id) }

  var stock = Stock()
  for row in db.laptops.all() {
    invariant every id, machine in stock { is_as_saved(db, id, machine) }
    invariant every id: Int {
      if is_on_shelves(db, id) { stock.has(id) or _rest.rows_left().has(id) }
    }

    (id, laptop) = (row.key(), row.value())
    if not laptop.has_left and not db.repairs.has(id) { stock[id] = as_machine(db, id, laptop) }
  }

  stock
}

// A delivery that has been used up is left out, so that old ones don't slow the planner.
pub fn loose(db: State) -> Lots {
  claim are_as_saved(db, result)
  claim every id: Int { result.has(id) == (number_free(db, id) > 0) }

  var lots = Lots()
  for row in db.deliveries.all() {
    invariant are_as_saved(db, lots)
    invariant every id: Int {
      if number_free(db, id) > 0 { lots.has(id) or _rest.rows_left().has(id) }
    }

    (id, delivery) = (row.key(), row.value())
    free = db.tally(id, delivery).free
    if free > 0 {
      lots[id] = Lot { part: delivery.part, part_type: delivery.part_type, free }
    }
  }

  lots
}

fn as_machine(db: State, id: Int, laptop: Laptop) -> Machine {
  model = db.model_of(laptop)
  Machine {
    arrival: laptop.arrival(id),
    condition: laptop.condition,
    types: PerPart.by(part => Text(model.types.get(part))),
    spoken_for: PerPart.by(part => db.gives_part(id, part)),
  }
}

spec fn is_on_shelves(db: State, id: Int) -> Bool {
  db.laptops.row(id) is some(laptop) and not laptop.has_left and db.repairs.row(id) is none
}

// The planner is told the truth about this laptop.
spec fn is_as_saved(db: State, id: Int, machine: Machine) -> Bool {
  db.laptops.row(id) is some(laptop)
    and db.models.row(laptop.model_id) is some(model)
    and is_on_shelves(db, id)
    and machine.arrival == (laptop.last_hold else id)
    and machine.condition == laptop.condition
    and every part: Part {
      machine.types.get(part) == model.types.get(part)
        and machine.spoken_for.get(part)
          == (is_promised_or_given(db, part, id) or is_taken_out(db, part, id))
    }
}

// And about each delivery.
spec fn are_as_saved(db: State, lots: Lots) -> Bool {
  every id, lot in lots {
    db.deliveries.row(id) is some(delivery)
      and lot.part == delivery.part
      and lot.part_type == delivery.part_type
      and lot.free == number_free(db, id)
      and lot.free > 0
  }
}

// So what's proved of a proposal is true of the repair that's saved for it.
pub proof fn sound_is_complete(
  db: State,
  stock: Stock,
  lots: Lots,
  proposal: Proposal,
  repair: Repair,
) {
  require every id, machine in stock { is_as_saved(db, id, machine) }
  require are_as_saved(db, lots)
  require is_sound(stock, lots, proposal) and repair.sources == proposal.sources
  claim is_complete(db, proposal.laptop_id, repair)
}

// So the planner only opens a laptop for having a part spoken for if it's broken as well.
pub proof fn opened_is_broken(db: State, stock: Stock) {
  require every id, machine in stock { is_as_saved(db, id, machine) }
  claim if is_valid(db) and only_broken_give(db) {
    every id, machine in stock {
      if may_be_opened(machine) { is_broken(db, id) }
    }
  }
}

// It's on the shelves, and gives no parts.
pub spec fn is_free(db: State, id: Int) -> Bool {
  is_on_shelves(db, id) and every part: Part {
    not is_promised_or_given(db, part, id) and not is_taken_out(db, part, id)
  }
}

// So a proposed repair is never refused as already claimed, or as that of a donor.
pub proof fn proposed_is_free(db: State, stock: Stock, lots: Lots, proposals: [Proposal], id: Int) {
  require every other, machine in stock { is_as_saved(db, other, machine) }
  require every proposal in proposals { is_sound(stock, lots, proposal) }
  claim if is_proposed(proposals, id) { is_free(db, id) }
}

// It's on the shelves, and is beyond repair or gives parts, even if that's only proposed so far.
pub spec fn is_for_parts(db: State, proposals: [Proposal], id: Int) -> Bool {
  is_on_shelves(db, id)
    and (db.laptops.row(id)?.condition.is_beyond_repair == true or any part: Part {
      is_promised_or_given(db, part, id)
        or is_taken_out(db, part, id)
        or is_part_proposed(proposals, id, part)
    })
}

// So those are just the laptops that aren't whole, and that the plan leaves with no hope of repair.
pub proof fn salvage_is_for_parts(
  db: State,
  stock: Stock,
  lots: Lots,
  plan: Plan,
  id: Int,
  laptop: Laptop,
) {
  require db.laptops.row(id) == laptop and stock.has(id) == is_on_shelves(db, id)
  require if stock.get(id) is some(machine) { is_as_saved(db, id, machine) }
  require every proposal in plan.proposals { is_sound(stock, lots, proposal) }
  require no_donor_is_repaired(plan.proposals) and is_left_by(plan.left, stock, plan.proposals)

  spec gives = any part: Part {
    is_promised_or_given(db, part, id) or is_taken_out(db, part, id)
  }

  claim is_for_parts(db, plan.proposals, id)
    == (is_on_shelves(db, id)
      and (gives or not laptop.condition.is_faultless())
      and plan.left.get(id) is some(it)
      and not could_be_saved(it))

  prove if stock.get(id) is some(it) { faults_of(it) == laptop.condition.fault_count() }
  prove every part: Part {
    if is_part_proposed(plan.proposals, id, part) {
      not is_proposed(plan.proposals, id) and stock.get(id) is some(it) and may_be_opened(it)
    }
  }

  prove if is_proposed(plan.proposals, id) { stock.get(id) is some(it) and could_be_saved(it) }
}
