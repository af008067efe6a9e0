// The models that the depot handles, and the parts that they share.
import calls { Edit, Seen }
import fields
import server/backend { Staff, Tx, User }
import ../share/parts { Part, PerPart }
import ../share/spelling {
  ModelName, PartType, is_same_name, name_key, spelled_model_name, spelled_type,
}
import ./access
import ./corrections
import ./state { State }

pub data ModelDetails { name: ModelName, types: PerPart<PartType> }
pub data ListedModel { key id: Text, details: ModelDetails }

pub ModelDetails is fields.Fields
pub ListedModel is fields.Fields

fn listed(id: Str, saved: state.Model) -> ListedModel {
  ListedModel { id, details: ModelDetails { name: saved.name, types: saved.types } }
}

export query list(_: User, db: State) -> List<ListedModel> {
  all = db.models.all().map(row => listed(row.key(), row.value()))
  all.sorted_by(model => name_key(model.details.name))
}

export mutation add(_: Staff, edit db: State, edit tx: Tx, details: ModelDetails) -> Text {
  id = tx.new_id()
  db.models.insert(id, tidied(db, id, details))
  id
}

export mutation update(
  _: Staff,
  edit db: State,
  id: Text,
  change: Edit<ModelDetails>,
) -> ModelDetails {
  saved = listed(id, access.model(db, id))
  model = tidied(db, id, change.over(saved.details))
  db.models.put(id, model)
  corrections.check_parts_still_fit(db)
  listed(id, model).details
}

export mutation remove(_: Staff, edit db: State, seen: Seen<ListedModel>) {
  id = seen.value.id
  seen.check_unchanged(listed(id, access.model(db, id)))
  if db.laptops.count_by(it => it.model, id) > 0 {
    fail calls.invalid("Laptops of this model have been checked in, so it has to stay.")
  }

  db.models.remove(id)
}

// Makes a model from what was typed, and refuses a name that another one has.
fn tidied(db: State, id: Str, details: ModelDetails) -> state.Model {
  others =
    db.models.all().keys().filter(other => other != id).filter_map(other => db.models.get(other))
  if others.any(other => is_same_name(other.name, details.name)) {
    fail calls.invalid("That model is already listed.", field: "name")
  }

  name = spelled_model_name(details.name)
  deliveries = db.deliveries.all().values()
  var types = details.types
  for part in Part.all {
    known = others.map(it => copy it.types.get(part))
      + deliveries.filter(it => it.part == part).map(it => it.part_type)
    types.set(part, spelled_type(known, details.types.get(part), "types.{part.name}"))
  }

  state.Model { name, types }
}
