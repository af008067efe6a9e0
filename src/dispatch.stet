// Sending working laptops back to their schools.
import calls
import server/backend { User }
import ./access
import ./rules
import ./standing
import ./state { Laptop, State }

// If any of them isn't ready, none is sent.
export mutation send_back(_: User, edit db: State, ids: List<Int>) {
  for id in ids { send_one(edit db, id) }
}

fn send_one(edit db: State, id: Int) {
  laptop = access.laptop_to_change(db, id)
  if not rules.is_fit_for_school(db, id, laptop) {
    reason = if standing.works(db, id, laptop) {
      "hasn't been wiped"
    } else {
      "isn't in working order"
    }

    fail calls.invalid("{laptop.serial} {reason}, so nothing was sent back.")
  }

  db.laptops.put(id, Laptop { ..laptop, has_left: true })
}
