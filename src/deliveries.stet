// The stock of loose parts, which is kept by delivery.
import calls { Seen }
import fields
import extra/data_table { Query, ServerPage }
import server/backend { Staff, Tx, User }
import ../share/capitals { as_it_looks }
import ../share/events { DeliveryEvent, WriteOff }
import ../share/parts { Part }
import ./access
import ./account
import ./journal
import ./laptops
import ./models
import ./state { Crate, Delivery, Note, PartCount, PartType, State, Tally }

// `is_wiped` only matters for storage, and new storage counts as wiped.
pub data DeliveryDetails {
  part: Part,
  part_type: PartType,
  count: PartCount,
  crate: Crate,
  is_wiped: Bool = false,
  note: Note = "",
}

export mutation record(_: User, edit db: State, details: DeliveryDetails) -> Int {
  DeliveryDetails { part, count, is_wiped, note, .. } = details
  part_type = models.usual_spelling(listed_types(db, part), details.part_type)
    else fail calls.invalid("No listed model has that type of {part.name}.", field: "part_type")
  crate = laptops.spelled_crate(details.crate)
  if part == :storage and not is_wiped {
    fail calls.invalid("Storage is only taken in if it's new or has been wiped.", field: "is_wiped")
  }

  db.last_delivery_id += 1
  db.deliveries.insert(db.last_delivery_id, Delivery {
    part,
    part_type,
    count,
    crate,
    is_wiped,
    note,
  })

  db.last_delivery_id
}

fn listed_types(db: State, part: Part) -> List<PartType> {
  db.models.all().map(row => row.value().types.get(part))
}

pub type Reason = Text where it.char_count() <= 500, "Keep the reason to 500 characters."

// With this, two engineers who undo the same mistake don't both write it off.
pub data WrittenOff { delivery_id: Int, so_far: Int }

export mutation write_off(
  _: Staff,
  edit db: State,
  edit tx: Tx,
  seen: Seen<WrittenOff>,
  count: PartCount,
  reason: Reason,
) {
  id = seen.value.delivery_id
  delivery = access.delivery(db, id)
  seen.check_unchanged(
    WrittenOff { delivery_id: id, so_far: delivery.written_off },
    message: "More of this delivery has been written off since you looked at it.",
  )
  free = db.tally(id, delivery).free
  if count > free {
    fail calls.invalid(
      "Only free parts can be written off, and this delivery has {free}.",
      field: "count",
    )
  }

  if as_it_looks(reason).is_empty() { fail calls.invalid("Give a reason.", field: "reason") }
  db.deliveries.put(id, Delivery { ..delivery, written_off: delivery.written_off + count })
  journal.add_to_delivery(edit db, edit tx, id, :written_off(WriteOff { count, reason }))
}

pub data DeliveryRow {
  key id: Int,
  part: Part,
  part_type: Text,
  crate: Text,
  note: Text,
  count: Int,
  tally: Tally,
  fits_a_model: Bool,
}

pub DeliveryRow is fields.Fields

// The newest comes first.
export query list(_: User, db: State, asked: Query) -> ServerPage<DeliveryRow> {
  ServerPage { rows, total, query } = asked.page_of(db.deliveries.all().reversed().keys())
  ServerPage { rows: rows.map(id => row_of(db, id)), total, query }
}

// `serial` is none if the laptop has since been removed.
pub data Named { id: Int, serial: Text? }

pub data DeliveryDeed { key id: Text, who: Text, event: DeliveryEvent, laptop: Named?, at: Moment }

// The newest deed comes first.
pub data DeliverySheet { delivery: DeliveryRow, history: List<DeliveryDeed> }

export query sheet(_: User, db: State, id: Int) -> DeliverySheet {
  history = db.delivery_history.all().under(id).reversed().map(row => {
    entry = row.value()
    DeliveryDeed {
      id: row.key().1,
      who: account.name_of(db, entry.user_id),
      event: entry.event,
      laptop: entry.laptop_id.map(it => Named { id: it, serial: db.laptops.get(it)?.serial }),
      at: entry.at,
    }
  })

  DeliverySheet { delivery: row_of(db, id), history }
}

fn row_of(db: State, id: Int) -> DeliveryRow {
  delivery = access.delivery(db, id)
  Delivery { part, part_type, crate, note, count, .. } = delivery
  fits_a_model = listed_types(db, part).has(part_type)
  DeliveryRow {
    id,
    part,
    part_type,
    crate,
    note,
    count,
    tally: db.tally(id, delivery),
    fits_a_model,
  }
}
