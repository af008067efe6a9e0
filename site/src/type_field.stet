// The field for a part's type, in a model or a delivery. It suggests those that are already listed.
import editing { Draft }
import text_search
import widgets/combobox
import ../../share/parts { Part }
import ../../share/spelling { PartType, as_it_looks }
import ../../src/models { ListedModel }
import ./enter { stop_enter }

pub view TypeField(
  part: Part,
  edit typed: Draft<PartType>,
  all: [ListedModel],
  label: Str? = none,
) {
  live offered = known_types(all, part)
    .filter(known => text_search.contains(as_it_looks(known), as_it_looks(@typed.text())))

  // Only plain Enter picks a suggestion. With another key, it would save what's half typed.
  <div
    class="labeled"
    on.keydown={if event.shift or event.ctrl or event.alt or event.meta { stop_enter(event) }}
  >
    <label for="type-{part.name}">{label else part.label}</label>
    <combobox.Combobox
      id="type-{part.name}"
      form-part={edit @typed}
      text={@typed.text()}
      options={@offered}
      no_options=""
      on.input={editing.enter(edit @typed, value)}
      on.pick={editing.enter(edit @typed, value)}
    >
      view row(known) {
        <div>{known} <small>{names_with(all, part, known).join(", ")}</small></div>
      }
    </combobox.Combobox>
  </div>
}

fn known_types(all: [ListedModel], part: Part) -> List<Text> {
  var known = List<Text>()
  for model in all {
    part_type = model.details.types.get(part)
    if not known.has(part_type) { known.push(part_type) }
  }

  known.sorted_by(it => text_search.fold(as_it_looks(it)))
}

// The names of the models that have this type of a part.
pub fn names_with(all: [ListedModel], part: Part, part_type: Str) -> List<Text> {
  all
    .filter(model => model.details.types.get(part) == part_type)
    .map(model => Text(model.details.name))
}
