// Where a laptop or a part is to be found, as the screens are told. src/tags.stet fills these in.
import ./condition { Condition }
import ./parts { Part, Source }

// Enough to find a laptop on the shelves, and to see how broken it is.
pub data Tag { key id: Int, serial: Text, model: Text, crate: Text, condition: Condition }

// Enough to find a loose part.
pub data LooseTag { delivery_id: Int, part_type: Text, crate: Text }

pub type Place = laptop(Tag) | loose(LooseTag)

pub fn Place.source(self) -> Source {
  match self {
    :laptop(donor) => :donor(donor.id)
    :loose(loose) => :loose(loose.delivery_id)
  }
}

// One part of a repair, and where it comes from.
pub data Move { key part: Part, origin: Place }
