// What happens when a promised part turns out not to be as its record says.
import calls { Seen }
import server/backend { Tx, User }
import ../share/condition { Condition, Problem }
import ../share/parts { Part }
import ./access
import ./planner
import ./repairs
import ./state { Laptop, State }
import ./stock
import ./tags { Tag, tag_of }
import ./tickets { Claim }

// Corrects the donor's record, and returns the laptop that gives the part in its place. If there's
// none, the repair could no longer fix every fault, so it's released.
export mutation report(
  _: User,
  edit db: State,
  edit tx: Tx,
  seen: Seen<Claim>,
  part: Part,
  problem: Problem,
) -> Tag? {
  id = seen.value.laptop_id
  var repair = repairs.as_seen(db, tx, seen)
  donor_id = repair.sources.get(part) else fail calls.invalid("This repair doesn't take that part.")
  if not problem.applies_to(part) { fail calls.invalid("Only storage is wiped.") }

  part_type = db.model_of(access.laptop(db, id)).types.get(part)
  substitute = planner.best_donor(stock.on_shelves(db), part, part_type)
  repair.sources.set(part, substitute)
  if substitute is none { db.repairs.remove(id) } else { db.repairs.put(id, repair) }

  donor = access.laptop_to_change(db, donor_id)
  db.laptops.put(donor_id, Laptop {
    ..donor,
    condition: with_problem(donor.condition, part, problem),
  })

  tag_of(db, try substitute)
}

fn with_problem(take found: Condition, part: Part, problem: Problem) -> Condition {
  if part == :storage and problem != :faulty { found.is_wiped = false }
  match problem {
    :faulty => found.parts.set(part, :faulty)
    :missing => found.parts.set(part, :missing)
    :not_wiped => {}
  }

  found
}
