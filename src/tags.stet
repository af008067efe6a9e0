// How the screens refer to a laptop.
import ../share/condition { Condition }
import ../share/parts { Part, Sources }
import ./state { State }

// Enough to find a laptop on the shelves, and to see how broken it is.
pub data Tag { key id: Int, serial: Text, model: Text, crate: Text, condition: Condition }

// One part of a repair, and where it comes from.
pub data Move { key part: Part, donor: Tag }

pub fn tag_of(db: State, id: Int) -> Tag {
  laptop = db.laptops.get(id) else panic("repairs and plans only name laptops that exist")
  model = db.model_of(laptop).name
  Tag { id, serial: laptop.serial, model, crate: laptop.crate, condition: laptop.condition }
}

pub fn moves_of(db: State, sources: Sources) -> List<Move> {
  Part.all.filter_map(part => Move { part, donor: tag_of(db, try sources.get(part)?.donor_id()) })
}
