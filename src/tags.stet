// How the screens and the refusals refer to a laptop, a delivery or a repair.
import ../share/condition { Condition }
import ../share/parts { Part, Source, Sources }
import ./account
import ./state { Repair, State }

// Enough to find a laptop on the shelves, and to see how broken it is.
pub data Tag { key id: Int, serial: Text, model: Text, crate: Text, condition: Condition }

// Enough to find a loose part.
pub data LooseTag { delivery_id: Int, part_type: Text, crate: Text }

pub type Place = laptop(Tag) | loose(LooseTag)

// One part of a repair, and where it comes from.
pub data Move { key part: Part, origin: Place }

pub fn tag_of(db: State, id: Int) -> Tag {
  laptop = db.laptops.get(id) else panic("repairs and plans only name laptops that exist")
  model = db.model_of(laptop).name
  Tag { id, serial: laptop.serial, model, crate: laptop.crate, condition: laptop.condition }
}

pub fn loose_tag_of(db: State, id: Int) -> LooseTag {
  delivery = db.deliveries.get(id) else panic("a delivery is never removed")
  LooseTag { delivery_id: id, part_type: delivery.part_type, crate: delivery.crate }
}

pub fn place_of(db: State, source: Source) -> Place {
  match source {
    :donor(id) => :laptop(tag_of(db, id))
    :loose(id) => :loose(loose_tag_of(db, id))
  }
}

pub fn moves_of(db: State, sources: Sources) -> List<Move> {
  Part.all.filter_map(part => Move { part, origin: place_of(db, try sources.get(part)) })
}

pub fn serial_of(db: State, id: Int) -> Text { tag_of(db, id).serial }

// Such as "Ana's repair of UY123".
pub fn repair_name(db: State, id: Int, repair: Repair) -> Text {
  "{account.name_of(db, repair.technician_id)}'s repair of {serial_of(db, id)}"
}
