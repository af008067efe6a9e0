// The stock of loose parts, which is kept by delivery.
import calls { Seen }
import fields
import extra/data_table { Query, ServerPage }
import server/backend { Staff, Tx, User }
import ../share/events { DeliveryEvent, WriteOff }
import ../share/parts { Part }
import ../share/spelling { Crate, PartType, as_it_looks, spelled_crate, usual_spelling }
import ./access
import ./account
import ./journal
import ./rules/delivery_rules
import ./state { Delivery, Note, PartCount, State, Tally }
import ./state_spec { is_valid, number_free }

// `is_wiped` only matters for storage, and new storage counts as wiped.
pub data DeliveryDetails {
  part: Part,
  part_type: PartType,
  count: PartCount,
  crate: Crate,
  is_wiped: Bool = false,
  note: Note = "",
}

export mutation record(_: User, edit db: State, details: DeliveryDetails) -> Int {
  claim if succeeds {
    db.deliveries.differs_only_at(old db.deliveries, result)
      and db.deliveries.row(result) is some(it)
      and (it.part, it.count, it.written_off) == (details.part, details.count, 0)
      and (it.part != :storage or details.is_wiped)
  }

  claim identical(db.repairs, old db.repairs) and identical(db.holds, old db.holds)

  DeliveryDetails { part, count, is_wiped, note, .. } = details
  part_type = usual_spelling(listed_types(db, part), details.part_type)
    else fail calls.invalid("No listed model has that type of {part.name}.", field: "part_type")
  crate = spelled_crate(details.crate)
  if part == :storage and not is_wiped {
    fail calls.invalid("Storage is only taken in if it's new or has been wiped.", field: "is_wiped")
  }

  add(edit db, Delivery { part, part_type, count, crate, is_wiped, note })
}

// Saves it as the newest delivery, and returns its id.
pub fn add(edit db: State, take delivery: Delivery) -> Int {
  db.last_delivery_id += 1
  db.deliveries.insert(db.last_delivery_id, delivery)
  db.last_delivery_id
}

fn listed_types(db: State, part: Part) -> List<PartType> {
  db.models.all().map(row => row.value().types.get(part))
}

pub type Reason = Text where it.char_count() <= 500, "Keep the reason to 500 characters."

// With this, two people who have found the same mistake don't both write it off.
pub data WrittenOff { delivery_id: Int, so_far: Int }

export mutation write_off(
  _: Staff,
  edit db: State,
  edit tx: Tx,
  seen: Seen<WrittenOff>,
  count: PartCount,
  reason: Reason,
) {
  spec shown = seen.value
  claim succeeds
    == ((old db).deliveries.row(shown.delivery_id) is some(was)
      and was.written_off == shown.so_far
      and count <= number_free(old db, shown.delivery_id)
      and not as_it_looks(reason).is_empty())
  claim if succeeds {
    db.deliveries.row(shown.delivery_id)?.written_off == shown.so_far + count
  }

  claim db.deliveries.differs_only_at(old db.deliveries, shown.delivery_id)
  claim identical(db.repairs, old db.repairs) and identical(db.holds, old db.holds)

  id = seen.value.delivery_id
  free = db.tally(id, as_seen(db, seen)).free
  if count > free {
    fail calls.invalid(
      "Only free parts can be written off, and this delivery has {free}.",
      field: "count",
    )
  }

  if as_it_looks(reason).is_empty() { fail calls.invalid("Give a reason.", field: "reason") }
  save_write_off(edit db, edit tx, id, count, :written_off(WriteOff { count, reason }))
}

// Writes off one free drive. Anyone may, since whoever learns of it has to be able to stop it.
export mutation report_unwiped(_: User, edit db: State, edit tx: Tx, seen: Seen<WrittenOff>) {
  spec shown = seen.value
  claim succeeds
    == ((old db).deliveries.row(shown.delivery_id) is some(was)
      and was.part == :storage
      and was.written_off == shown.so_far
      and number_free(old db, shown.delivery_id) > 0)
  claim if succeeds {
    db.deliveries.row(shown.delivery_id)?.written_off == shown.so_far + 1
  }

  claim db.deliveries.differs_only_at(old db.deliveries, shown.delivery_id)
  claim identical(db.repairs, old db.repairs) and identical(db.holds, old db.holds)

  id = seen.value.delivery_id
  delivery = as_seen(db, seen)
  if delivery.part != :storage { fail calls.invalid("Only storage is wiped.") }
  if db.tally(id, delivery).free <= 0 {
    fail calls.invalid(
      "None of these drives is free. If one is promised, report it on that laptop's repair. "
        + "If it's fitted, hold that laptop back."
    )
  }

  save_write_off(edit db, edit tx, id, 1, :written_off(WriteOff { count: 1, reason: "Not wiped" }))
}

fn as_seen(db: State, seen: Seen<WrittenOff>) -> Delivery {
  id = seen.value.delivery_id
  delivery = access.delivery(db, id)
  seen.check_unchanged(
    WrittenOff { delivery_id: id, so_far: delivery.written_off },
    message: "More of this delivery has been written off since you looked at it.",
  )
  delivery
}

// Saves a write-off or a report that its caller has already checked, with the entry in the history
// that says why.
pub fn save_write_off(
  edit db: State,
  edit tx: Tx,
  id: Int,
  count: PartCount,
  why: DeliveryEvent,
  laptop_id: Int? = none,
) {
  claim succeeds == ((old db).deliveries.row(id) is not none)
  claim identical(db, State {
    ..old db,
    deliveries: db.deliveries,
    delivery_history: db.delivery_history,
  })

  claim db.deliveries.differs_only_at(old db.deliveries, id)
  claim if is_valid(old db) { is_valid(db) }
  claim if (old db).deliveries.row(id) is some(was) {
    db.deliveries.row(id) is some(now)
      and now.written_off == was.written_off + count
      and delivery_rules.has_only_more_written_off(now, was)
  }

  delivery = access.delivery(db, id)
  db.deliveries.put(id, Delivery { ..delivery, written_off: delivery.written_off + count })
  journal.add_to_delivery(edit db, edit tx, id, why, laptop_id: laptop_id)
}

pub data DeliveryRow {
  key id: Int,
  part: Part,
  part_type: Text,
  crate: Text,
  note: Text,
  count: Int,
  tally: Tally,
  fits_a_model: Bool,
}

pub DeliveryRow is fields.Fields

// The newest comes first.
export query list(_: User, db: State, asked: Query) -> ServerPage<DeliveryRow> {
  ServerPage { rows, total, query } = asked.page_of(db.deliveries.all().reversed().keys())
  ServerPage { rows: rows.map(id => row_of(db, id)), total, query }
}

// `serial` is none if the laptop has since been removed.
pub data Named { id: Int, serial: Text? }

pub data DeliveryDeed { key id: Text, who: Text, event: DeliveryEvent, laptop: Named?, at: Moment }

// The newest deed comes first.
pub data DeliverySheet { delivery: DeliveryRow, history: List<DeliveryDeed> }

export query sheet(_: User, db: State, id: Int) -> DeliverySheet {
  history = db.delivery_history.all().under(id).reversed().map(row => {
    entry = row.value()
    DeliveryDeed {
      id: row.key().1,
      who: account.name_of(db, entry.user_id),
      event: entry.event,
      laptop: entry.laptop_id.map(it => Named { id: it, serial: db.laptops.get(it)?.serial }),
      at: entry.at,
    }
  })

  DeliverySheet { delivery: row_of(db, id), history }
}

fn row_of(db: State, id: Int) -> DeliveryRow {
  delivery = access.delivery(db, id)
  Delivery { part, part_type, crate, note, count, .. } = delivery
  fits_a_model = listed_types(db, part).has(part_type)
  DeliveryRow {
    id,
    part,
    part_type,
    crate,
    note,
    count,
    tally: db.tally(id, delivery),
    fits_a_model,
  }
}
