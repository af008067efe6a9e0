// Taking a part out of a laptop that's for parts, to keep it as a loose one.
import calls
import server/backend { User }
import ../share/parts { Part }
import ./access
import ./account
import ./deliveries
import ./laptops
import ./standing
import ./state { Crate, Delivery, Laptop, State }
import ./stock

// Returns the id of the part's delivery. Changes happen one at a time, so of two people who take
// out the same part, the second finds that it's gone.
export mutation take_out(_: User, edit db: State, id: Int, part: Part, crate: Crate) -> Int {
  laptop = access.laptop(db, id)
  status = standing.status_of(db, stock.planned(db), id, laptop)
  if status != :for_parts {
    fail calls.invalid(
      "A part can only be taken out of a laptop that's \"For parts\", "
        + "and {laptop.serial} is listed as \"{status.label}\"."
    )
  }

  check_is_spare(db, id, laptop, part)
  delivery = Delivery {
    part,
    part_type: db.model_of(laptop).types.get(part),
    count: 1,
    crate: laptops.spelled_crate(crate),
    is_wiped: part == :storage,
    note: "",
    taken_from: id,
  }

  db.laptops.put(id, Laptop { ..laptop, condition: laptop.condition.without(part) })
  deliveries.add(edit db, delivery)
}

// A donor's record goes on showing a part as working after a repair has it.
fn check_is_spare(db: State, id: Int, laptop: Laptop, part: Part) {
  named = "The {part.name} of {laptop.serial}"
  if db.is_taken_out(id, part) { fail calls.invalid("{named} has already been taken out.") }
  if db.promised_to(id, part) is some(recipient_id) {
    recipient = access.laptop(db, recipient_id).serial
    if standing.has_given(db, id, part) {
      fail calls.invalid("{named} has already been given to {recipient}.")
    }

    repair = db.repairs.get(recipient_id) else panic("a promised part has a repair")
    technician = account.name_of(db, repair.technician_id)
    fail calls.invalid("{named} is promised to {technician}'s repair of {recipient}.")
  }

  if not laptop.condition.is_usable(part) {
    state = laptop.condition.state_of(part)
    fail calls.invalid("{named} is {state.label}, so it can't be kept as a loose part.")
  }
}
