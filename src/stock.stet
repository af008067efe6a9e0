// What the planner has to work with: every laptop at the depot that has no repair.
import ../share/parts { PerPart }
import ./planner { Machine, Stock }
import ./state { Laptop, State }

pub fn on_shelves(db: State) -> Stock {
  var stock = Stock()
  for row in db.laptops.all() {
    (id, laptop) = (row.key(), row.value())
    if not laptop.has_left and not db.repairs.has(id) { stock[id] = as_machine(db, id, laptop) }
  }

  stock
}

fn as_machine(db: State, id: Int, laptop: Laptop) -> Machine {
  model = db.model_of(laptop)
  Machine {
    condition: laptop.condition,
    types: PerPart.by(part => Text(model.types.get(part))),
    promised: PerPart.by(part => db.promised_to(id, part) is not none),
  }
}
