// What the depot knows about its laptops.
import server/backend { User }
import ../share/condition { PartState }
import ../share/parts { Part, PerPart }
import ../share/status { Status }
import ./access
import ./laptops { LaptopRecord, record_of }
import ./planner
import ./standing { part_state, status_of }
import ./state { State }
import ./stock
import ./tags { Tag, tag_of }

// `other` is the laptop that a repair takes this part to, or brings its replacement from.
pub data PartLine { part_type: Text, state: PartState, other: Tag? }

pub data LaptopSheet {
  record: LaptopRecord,
  model: Text,
  status: Status,
  parts: PerPart<PartLine>,
  may_remove: Bool,
}

export query sheet(user: User, db: State, id: Int) -> LaptopSheet {
  laptop = access.laptop(db, id)
  model = db.model_of(laptop)
  LaptopSheet {
    record: record_of(id, laptop),
    model: model.name,
    status: status_of(db, planner.plan(stock.on_shelves(db)), id, laptop),
    parts: PerPart.by(part => PartLine {
      part_type: model.types.get(part),
      state: part_state(db, id, laptop, part),
      other: other_end(db, id, part),
    }),
    may_remove: access.may_remove(db, user, id),
  }
}

fn other_end(db: State, id: Int, part: Part) -> Tag? {
  if db.repairs.get(id) is some(repair) { return tag_of(db, try repair.sources.get(part)) }
  tag_of(db, try db.promised_to(id, part))
}
