// These tests break each rule on purpose. The mutations never do, so nothing else would notice if a
// rule were weakened or removed.
import ../share/parts { Part }
import ./depot { with_faults }

fn model_with(part_type: PartType) -> Model {
  Model { name: "A model", types: PerPart<PartType>.by(_ => part_type) }
}

fn put_laptop(
  edit db: State,
  id: Int,
  faults: [Part],
  model_id: Str = "xo",
  is_wiped: Bool = true,
) {
  found = with_faults(faults, is_wiped: is_wiped)
  db.laptops.put(id, Laptop { serial: "S{id}", model_id, crate: "C1", condition: found, note: "" })
}

fn sample_state() -> State {
  var db = State {}
  db.models.insert("xo", model_with("small"))
  db.models.insert("mg", model_with("large"))
  put_laptop(edit db, 1, [:screen])
  db
}

// Returns the name of the first rule that this edit breaks, or "" if it's allowed. Elena is the
// only engineer.
fn broken_by(user_id: Str, make_edit: fn(edit State)) -> Text {
  before = sample_state()
  role: Role = if user_id == "elena" { :engineer } else { :technician }
  var after = copy before, tx = saved_state.fake_tx(user_id, Moment.epoch(), role.rank())
  make_edit(edit after)
  saved_state.run_rules(before, after, edit tx)
  if tx.broken_rule is some(rule) { "{rule.text()}" } else { "" }
}

test "only an engineer can set someone else's name" {
  expect broken_by(each("ana", "elena"), db => db.names.put("ana", "Ana")) == ""
  expect broken_by("bruno", db => db.names.put("ana", "Ana")).contains("someone else's name")
}

test "only an engineer can change the models" {
  expect broken_by("elena", db => db.models.put("new", model_with("small"))) == ""
  expect broken_by("ana", db => db.models.put(each("new", "mg"), model_with("small")))
    .contains("change the models")
}

test "every laptop's model is listed" {
  rule = "every laptop's model is listed"
  expect broken_by("ana", db => put_laptop(edit db, 20, [], model_id: "other")) == rule
  expect broken_by("elena", db => db.models.remove("xo")) == rule
}
