// Works out where a laptop stands, and what has become of each of its parts.
import ../share/condition { PartState }
import ../share/parts { Part }
import ../share/status { Status }
import ./planner { Plan }
import ./planner_spec { could_be_saved }
import ./state { Laptop, State }
import ./state_spec { is_promised_or_given, is_taken_out, is_valid, works_and_is_wiped }

pub fn status_of(db: State, plan: Plan, id: Int, laptop: Laptop) -> Status {
  // It's "Ready to go" just when it works, is wiped, and is neither on a bench nor gone.
  spec is_on_bench = db.repairs.row(id) is some(repair) and repair.finished_at is none
  claim if is_valid(db) and db.laptops.row(id) == laptop {
    (result == :ready)
      == (works_and_is_wiped(db, id, laptop) and not is_on_bench and not laptop.has_left)
  }

  // It's "For parts" just when it's on the shelves and isn't whole, and the plan can't save it.
  spec gives = any part: Part {
    is_promised_or_given(db, part, id) or is_taken_out(db, part, id)
  }

  claim (result == :for_parts)
    == (not laptop.has_left
      and db.repairs.row(id) is none
      and (gives or not laptop.condition.is_faultless())
      and plan.left.get(id) is some(it)
      and not could_be_saved(it))

  if laptop.has_left { return :sent_back }
  if works(db, id, laptop) {
    return if part_state(db, id, laptop, :storage) is :unwiped { :needs_wiping } else { :ready }
  }

  if db.repairs.has(id) { return :on_bench }
  leftover = plan.left.get(id) else return :proposed
  if leftover.awaits_repair() { :waiting } else { :for_parts }
}

// Whether it has been repaired, or is whole and never needed to be.
pub fn works(db: State, id: Int, laptop: Laptop) -> Bool {
  if db.repairs.get(id) is some(repair) { return repair.is_finished() }
  laptop.condition.is_faultless() and not db.gives_parts(id)
}

pub fn part_state(db: State, id: Int, laptop: Laptop, part: Part) -> PartState {
  if db.recipient_of(id, part) is some(it) {
    return if it.repair.is_finished() { :given } else { :promised }
  }

  if laptop.condition.is_faulty(part) and is_repaired(db, id) { return :replaced }
  laptop.condition.state_of(part)
}

// Whether it has been held back, and not repaired since.
pub fn is_held_back(db: State, id: Int, laptop: Laptop) -> Bool {
  laptop.last_hold is not none and not is_repaired(db, id)
}

fn is_repaired(db: State, id: Int) -> Bool {
  db.repairs.get(id) is some(repair) and repair.is_finished()
}
