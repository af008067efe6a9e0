// Writes each laptop's history, and each delivery's. It goes by what a change has saved, so no
// mutation can forget to. A write-off and a report of unwiped storage add their own entries, since
// nothing else that's saved says why they were made.
import server/saved_state { Tx }
import server/store
import ../share/condition { Condition }
import ../share/events { DeliveryEvent, Event, Finding, TakeOut }
import ../share/parts { Part }
import ./state { DeliveryEntry, Entry, Hold, Laptop, Repair, State }

pub fn record_change(before: State, edit after: State, edit tx: Tx) {
  claim identical(after, State {
    ..old after,
    history: after.history,
    delivery_history: after.delivery_history,
  })

  claim keeps_history(old after, after)

  for (laptop_id, event) in events_between(before, after) {
    invariant keeps_history(old after, after)

    add_to_laptop(edit after, edit tx, laptop_id, event)
  }

  for (delivery_id, event, laptop_id) in delivery_events_between(before, after) {
    invariant keeps_history(old after, after)

    add_to_delivery(edit after, edit tx, delivery_id, event, laptop_id: laptop_id)
  }
}

pub fn add_to_laptop(edit db: State, edit tx: Tx, id: Int, event: Event) {
  db.history.insert((id, tx.new_id()), Entry { event, user_id: tx.user_id, at: tx.now })
}

pub fn add_to_delivery(
  edit db: State,
  edit tx: Tx,
  id: Int,
  event: DeliveryEvent,
  laptop_id: Int? = none,
) {
  entry = DeliveryEntry { event, laptop_id, user_id: tx.user_id, at: tx.now }
  db.delivery_history.insert((id, tx.new_id()), entry)
}

spec fn keeps_history(before: State, after: State) -> Bool {
  every key: (Int, Text) {
    (before.history.row(key) is none or identical(after.history.row(key), before.history.row(key)))
      and (before.delivery_history.row(key) is none
        or identical(after.delivery_history.row(key), before.delivery_history.row(key)))
  }
}

// A table can't list the rows that a change has touched, but `all_changes` tests each of those and
// reads no others. It would stop at a row that failed, and test that one again, so every row
// passes.
fn for_each_change<V: Copy + Owned + Equal, By: store.Indexes<Int, V>>(
  before: store.Table<Int, V, store.InMemory, By>,
  after: store.Table<Int, V, store.InMemory, By>,
  visit: fn(Int, V?, V?),
) {
  _ = after.all_changes(before, (id, was, now) => {
    visit(id, was, now)
    true
  })
}

// Each event comes with the id of its laptop.
fn events_between(before: State, after: State) -> List<(Int, Event)> {
  var found = List<(Int, Event)>()
  for_each_change(before.laptops, after.laptops, (id, was, now) => {
    laptop = now else return
    events = if laptop.last_hold != was?.last_hold
        and laptop.last_hold is some(arrival)
        and after.holds.get(arrival) is some(hold) {
      hold_events(hold, laptop.condition)
    } else {
      laptop_events(was.map(it => less_taken_out(after, id, it)), laptop)
    }

    found.append(events.map(event => (id, event)))
  })

  for_each_change(before.repairs, after.repairs, (id, was, now) => {
    found.append(repair_events(id, was, now))
  })

  for_each_change(before.deliveries, after.deliveries, (delivery_id, was, now) => {
    if was is none and now is some(delivery) and delivery.taken_from is some(id) {
      found.push((id, :taken_out(TakeOut { part: delivery.part, delivery_id })))
    }
  })

  found
}

// Taking a part out has its own event, so that part isn't also found missing, or not wiped.
fn less_taken_out(db: State, id: Int, take laptop: Laptop) -> Laptop {
  for part in Part.all {
    if db.is_taken_out(id, part) { laptop.condition = laptop.condition.without(part) }
  }

  laptop
}

// A hold's own event says what was wrong, but not who vouched for storage that had been unwiped.
fn hold_events(hold: Hold, found: Condition) -> List<Event> {
  was_wiped = hold.condition.repaired_with(hold.repair.sources).is_wiped
  if found.is_wiped and not was_wiped { [:held_back(found), :wiped] } else { [:held_back(found)] }
}

fn laptop_events(was: Laptop?, now: Laptop) -> List<Event> {
  var found: List<Event> = if was is some(earlier) {
    corrections(earlier, now)
  } else {
    [:checked_in]
  }

  if now.condition.is_wiped != (was?.condition.is_wiped else false) {
    found.push(if now.condition.is_wiped { :wiped } else { :unwiped })
  }

  if now.has_left { found.push(:sent_back) }
  found
}

fn corrections(was: Laptop, now: Laptop) -> List<Event> {
  var found = List<Event>()
  for part in Part.all {
    health = now.condition.parts.get(part)
    if health != was.condition.parts.get(part) { found.push(:found(Finding { part, health })) }
  }

  is_relabeled = Laptop { ..now, condition: was.condition, has_left: was.has_left } != was
  if is_relabeled or now.condition.is_beyond_repair != was.condition.is_beyond_repair {
    found.push(:corrected)
  }

  found
}

fn repair_events(id: Int, was: Repair?, now: Repair?) -> List<(Int, Event)> {
  if was?.is_finished() == true { return [] }  // It has moved to a hold.
  repair = now else return [(id, :released)]
  if was is none { return [(id, :claimed)] }
  if not repair.is_finished() { return [] }
  var found =
    Part.all.filter_map(part => (try repair.sources.get(part)?.donor_id(), Event.taken(part)))
  found.push((id, :repaired))
  found
}

// Each event comes with the id of its delivery, and that of any laptop.
fn delivery_events_between(before: State, after: State) -> List<(Int, DeliveryEvent, Int?)> {
  var found = List<(Int, DeliveryEvent, Int?)>()
  for_each_change(before.deliveries, after.deliveries, (id, was, now) => {
    origin = now?.taken_from
    if was is none {
      found.push((id, if origin is none { :recorded } else { :taken_out }, origin))
    }
  })

  for_each_change(before.repairs, after.repairs, (id, was, now) => {
    if was?.is_finished() == true { return }  // It has moved to a hold.
    for part in Part.all {
      had = was?.sources.get(part)?.delivery_id()
      has = now?.sources.get(part)?.delivery_id()

      // A report may write one off, and take another from the same delivery.
      is_written_off = had is some(it)
        and after.deliveries.get(it)?.written_off != before.deliveries.get(it)?.written_off
      if had is some(it) and has != had and not is_written_off { found.push((it, :freed, id)) }
      if has is some(it) and (has != had or is_written_off) { found.push((it, :promised, id)) }
      if has is some(it) and now?.is_finished() == true { found.push((it, :fitted, id)) }
    }
  })

  found
}
