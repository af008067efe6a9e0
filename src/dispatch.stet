// Sending working laptops back to their schools.
import calls
import server/backend { User }
import ./access
import ./standing
import ./state { Laptop, State }

// If any of them isn't ready, none is sent.
export mutation send_back(_: User, edit db: State, ids: List<Int>) {
  for id in ids { send_one(edit db, id) }
}

fn send_one(edit db: State, id: Int) {
  laptop = access.laptop_to_change(db, id)
  if not standing.works(db, id, laptop) {
    fail calls.invalid("{laptop.serial} isn't in working order, so nothing was sent back.")
  }

  if standing.part_state(db, id, laptop, :storage) is :unwiped {
    fail calls.invalid("{laptop.serial} hasn't been wiped, so nothing was sent back.")
  }

  db.laptops.put(id, Laptop { ..laptop, has_left: true })
}
