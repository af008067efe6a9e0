// What the depot knows about its laptops.
import fields
import extra/data_table { Query, ServerPage }
import extra/text_order
import server/backend { User }
import ../share/condition { PartState }
import ../share/events { Event }
import ../share/parts { Part, PerPart }
import ../share/places { LooseTag, Place }
import ../share/status { Status }
import ./access
import ./account
import ./laptops { LaptopRecord, record_of }
import ./planner
import ./search { Search }
import ./standing { part_state, status_of }
import ./state { State }
import ./stock
import ./tags { loose_tag_of, place_of, tag_of }

pub data LaptopRow {
  key id: Int,
  arrival: Int,
  serial: Text,
  model: Text,
  crate: Text,
  status: Status,
  parts: PerPart<PartState>,
}

pub LaptopRow is fields.Fields

export query list(_: User, db: State, asked: Query) -> ServerPage<LaptopRow> {
  plan = stock.planned(db)
  var found = db.laptops.all().map(row => row_of(db, plan, row.key(), row.value()))
  keep_matching(edit found, asked)
  found.sort_by(row => row.arrival)
  order = asked.order("-arrival")
  match order.field {
    "serial" => text_order.sort_by(edit found, row => row.serial)
    "model" => text_order.sort_by(edit found, row => row.model)
    "crate" => text_order.sort_by(edit found, row => row.crate)
    "status" => found.sort_by(row => Int(row.status))
    else => {}  // They're already in order of arrival.
  }

  if order.is_descending { found.reverse() }
  asked.page_of(found)
}

fn row_of(db: State, plan: planner.Plan, id: Int, laptop: state.Laptop) -> LaptopRow {
  LaptopRow {
    id,
    arrival: laptop.arrival(id),
    serial: laptop.serial,
    model: db.model_of(laptop).name,
    crate: laptop.crate,
    status: status_of(db, plan, id, laptop),
    parts: PerPart.by(part => part_state(db, id, laptop, part)),
  }
}

fn keep_matching(edit rows: List<LaptopRow>, asked: Query) {
  wanted = Search(asked.search)
  (statuses, models) = (asked.filter_values("status"), asked.filter_values("model"))
  rows.retain(row => statuses.is_empty() or statuses.has(row.status.name))
  rows.retain(row => models.is_empty() or models.has(row.model))
  rows.retain(row => wanted.finds(row.serial, row.model, row.crate))
}

// `other` is where a repair takes this part to, or brings its replacement from.
pub data PartLine { part_type: Text, state: PartState, other: Place? }

pub data LaptopSheet {
  record: LaptopRecord,
  model: Text,
  status: Status,
  parts: PerPart<PartLine>,
  may_remove: Bool,
}

export query sheet(user: User, db: State, id: Int) -> LaptopSheet {
  laptop = access.laptop(db, id)
  model = db.model_of(laptop)
  LaptopSheet {
    record: record_of(id, laptop),
    model: model.name,
    status: status_of(db, stock.planned(db), id, laptop),
    parts: PerPart.by(part => PartLine {
      part_type: model.types.get(part),
      state: part_state(db, id, laptop, part),
      other: other_end(db, id, part),
    }),
    may_remove: access.may_remove(db, user, id, laptop),
  }
}

fn other_end(db: State, id: Int, part: Part) -> Place? {
  if db.repairs.get(id) is some(repair) { return place_of(db, try repair.sources.get(part)) }
  :laptop(tag_of(db, try db.recipient_of(id, part)?.id))
}

// `loose` is where a part that was taken out went.
pub data Deed { key id: Text, who: Text, event: Event, loose: LooseTag?, at: Moment }

// The newest comes first.
export query history(_: User, db: State, id: Int) -> List<Deed> {
  db.history.all().under(id).reversed().map(row => {
    entry = row.value()
    Deed {
      id: row.key().1,
      who: account.name_of(db, entry.user_id),
      event: entry.event,
      loose: if entry.event is :taken_out(it) { loose_tag_of(db, it.delivery_id) } else { none },
      at: entry.at,
    }
  })
}
