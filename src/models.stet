// The models that the depot handles, and the parts that they share.
import unicode
import server/backend { User }
import ../share/parts { PerPart }
import ./state { ModelName, PartType, State }

pub data ModelDetails { name: ModelName, types: PerPart<PartType> }
pub data ListedModel { key id: Text, details: ModelDetails }

fn listed(id: Str, saved: state.Model) -> ListedModel {
  ListedModel { id, details: ModelDetails { name: saved.name, types: saved.types } }
}

export query list(_: User, db: State) -> List<ListedModel> {
  all = db.models.all().map(row => listed(row.key(), row.value()))
  all.sorted_by(model => unicode.name_key(model.details.name))
}
