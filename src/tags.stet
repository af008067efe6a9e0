// How the screens and the refusals refer to a laptop, a delivery or a repair.
import ../share/parts { Part, Source, Sources }
import ../share/places { LooseTag, Move, Place, Tag }
import ./account
import ./state { Repair, State }

pub fn tag_of(db: State, id: Int) -> Tag {
  laptop = db.laptops.get(id) else panic("repairs and plans only name laptops that exist")
  model = db.model_of(laptop).name
  Tag { id, serial: laptop.serial, model, crate: laptop.crate, condition: laptop.condition }
}

pub fn loose_tag_of(db: State, id: Int) -> LooseTag {
  delivery = db.deliveries.get(id) else panic("a delivery is never removed")
  LooseTag { delivery_id: id, part_type: delivery.part_type, crate: delivery.crate }
}

pub fn place_of(db: State, source: Source) -> Place {
  match source {
    :donor(id) => :laptop(tag_of(db, id))
    :loose(id) => :loose(loose_tag_of(db, id))
  }
}

pub fn moves_of(db: State, sources: Sources) -> List<Move> {
  Part.all.filter_map(part => Move { part, origin: place_of(db, try sources.get(part)) })
}

pub fn serial_of(db: State, id: Int) -> Text { tag_of(db, id).serial }

// Such as "Ana's repair of UY123".
pub fn repair_name(db: State, id: Int, repair: Repair) -> Text {
  "{account.name_of(db, repair.technician_id)}'s repair of {serial_of(db, id)}"
}
