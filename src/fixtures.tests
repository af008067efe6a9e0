// Plain values that the tests share. depot.tests has the helpers that need a server.
import unicode
import ../share/condition { Condition, Health }
import ../share/parts { Part, PerPart }
import ../share/spelling { ModelName, PartType }
import ./models { ModelDetails }
import ./state { Model, State }

pub fn with_faults(
  faults: [Part],
  is_wiped: Bool = true,
  is_beyond_repair: Bool = false,
) -> Condition {
  parts = PerPart<Health>.by(part => if faults.has(part) { :faulty } else { :working })
  Condition { parts, is_wiped, is_beyond_repair }
}

// It's beyond repair, though each of its parts works and its storage is wiped.
pub const wrecked = wrecked_with([])

pub fn wrecked_with(faults: [Part], is_wiped: Bool = true) -> Condition {
  with_faults(faults, is_wiped: is_wiped, is_beyond_repair: true)
}

// A model whose four parts are all of this type.
pub fn model(name: ModelName, part_type: PartType) -> ModelDetails {
  ModelDetails { name, types: PerPart<PartType>.by(_ => part_type) }
}

// Lists such a model under this id, without going through its mutation.
pub fn put_model(edit db: State, id: Str, name: ModelName, part_type: PartType) {
  db.models.put(id, Model { name, types: model(name, part_type).types })
}

// Every way to make "A 1" look just the same, with one more character or another kind of space.
pub fn lookalikes() -> List<Text> {
  var found = List<Text>()
  for code in 0..0xe1000 {
    c = Char.of(u32(code)) else continue
    if c.is_space() {
      found.extend(["{c}A 1{c}", "A{c}1", "A {c}1"])
    } else if unicode.is_default_ignorable(c) or code < 0x20 or 0x7f <= code < 0xa0 {
      found.extend(["{c} A 1", "A{c} 1", "A {c} 1", "A 1{c}"])
    }
  }

  found
}
