// What the planner has to work with: every laptop at the depot that has no repair, and the loose
// parts that are free.
import ../share/parts { Part, PerPart }
import ./planner { Lot, Lots, Machine, Plan, Proposal, Stock }
import ./planner_spec { is_proposed, is_sound, may_be_opened }
import ./state { Laptop, Repair, State }
import ./state_spec { is_broken, is_complete, is_taken, number_free, only_broken_give }

pub fn planned(db: State) -> Plan { planner.plan(on_shelves(db), loose(db)) }

pub fn on_shelves(db: State) -> Stock {
  claim every id, machine in result { is_as_saved(db, id, machine) }
  claim every id: Int { result.has(id) == is_on_shelves(db, id) }

  var stock = Stock()
  for row in db.laptops.all() {
    invariant every id, machine in stock { is_as_saved(db, id, machine) }
    invariant every id: Int {
      if is_on_shelves(db, id) { stock.has(id) or _rest.rows_left().has(id) }
    }

    (id, laptop) = (row.key(), row.value())
    if not laptop.has_left and not db.repairs.has(id) { stock[id] = as_machine(db, id, laptop) }
  }

  stock
}

// A delivery that has been used up is left out, so that old ones don't slow the planner.
pub fn loose(db: State) -> Lots {
  claim are_as_saved(db, result)
  claim every id: Int { result.has(id) == (number_free(db, id) > 0) }

  var lots = Lots()
  for row in db.deliveries.all() {
    invariant are_as_saved(db, lots)
    invariant every id: Int {
      if number_free(db, id) > 0 { lots.has(id) or _rest.rows_left().has(id) }
    }

    (id, delivery) = (row.key(), row.value())
    free = db.tally(id, delivery).free
    if free > 0 {
      lots[id] = Lot { part: delivery.part, part_type: delivery.part_type, free }
    }
  }

  lots
}

fn as_machine(db: State, id: Int, laptop: Laptop) -> Machine {
  model = db.model_of(laptop)
  Machine {
    arrival: laptop.arrival(id),
    condition: laptop.condition,
    types: PerPart.by(part => Text(model.types.get(part))),
    promised: PerPart.by(part => db.gives_part(id, part)),
  }
}

spec fn is_on_shelves(db: State, id: Int) -> Bool {
  db.laptops.row(id) is some(laptop) and not laptop.has_left and db.repairs.row(id) is none
}

// The planner is told the truth about this laptop.
spec fn is_as_saved(db: State, id: Int, machine: Machine) -> Bool {
  db.laptops.row(id) is some(laptop)
    and db.models.row(laptop.model_id) is some(model)
    and is_on_shelves(db, id)
    and machine.arrival == (laptop.last_hold else id)
    and machine.condition == laptop.condition
    and every part: Part {
      machine.types.get(part) == model.types.get(part)
        and machine.promised.get(part) == is_taken(db, part, id)
    }
}

// And about each delivery.
spec fn are_as_saved(db: State, lots: Lots) -> Bool {
  every id, lot in lots {
    db.deliveries.row(id) is some(delivery)
      and lot.part == delivery.part
      and lot.part_type == delivery.part_type
      and lot.free == number_free(db, id)
      and lot.free > 0
  }
}

// So what's proved of a proposal is true of the repair that's saved for it.
pub proof fn sound_is_complete(
  db: State,
  stock: Stock,
  lots: Lots,
  proposal: Proposal,
  repair: Repair,
) {
  require every id, machine in stock { is_as_saved(db, id, machine) }
  require are_as_saved(db, lots)
  require is_sound(stock, lots, proposal) and repair.sources == proposal.sources
  claim is_complete(db, proposal.laptop_id, repair)
}

// So the planner only opens a laptop for its promised part if it's broken as well.
pub proof fn opened_is_broken(db: State, stock: Stock) {
  require every id, machine in stock { is_as_saved(db, id, machine) }
  claim if only_broken_give(db) {
    every id, machine in stock {
      if may_be_opened(machine) { is_broken(db, id) }
    }
  }
}

// It's on the shelves, and gives no parts.
pub spec fn is_free(db: State, id: Int) -> Bool {
  is_on_shelves(db, id) and every part: Part { not is_taken(db, part, id) }
}

// So a proposed repair is never refused as already claimed, or as that of a donor.
pub proof fn proposed_is_free(db: State, stock: Stock, lots: Lots, proposals: [Proposal], id: Int) {
  require every other, machine in stock { is_as_saved(db, other, machine) }
  require every proposal in proposals { is_sound(stock, lots, proposal) }
  claim if is_proposed(proposals, id) { is_free(db, id) }
}
