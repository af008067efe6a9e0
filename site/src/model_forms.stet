// The dialogs in which an engineer adds a model or corrects one.
import editing { Draft }
import text_search
import widgets/combobox
import widgets/dialog
import ../../share/parts { Part }
import ../../share/spelling { PartType, as_it_looks }
import ../../src/models { ListedModel, ModelDetails }
import ./enter { stop_enter }
import ./layout { Field }

// The names of the models that have this type of a part.
pub fn names_with(all: [ListedModel], part: Part, part_type: Str) -> List<Text> {
  all
    .filter(model => model.details.types.get(part) == part_type)
    .map(model => Text(model.details.name))
}

pub view NewModelForm(all: [ListedModel], on.close) {
  var draft = Draft<ModelDetails>.blank()

  <dialog.Dialog aria-label="New model" on.close={on.close()}>
    <form
      edits={edit @draft}
      key="new"
      on.submit={
        _ = await Server.models.add(form)
        on.close()
      }
    >
      <h2>"New model"</h2>
      <ModelFields draft={edit @draft} all={all} on.cancel={on.close()}/>
    </form>
  </dialog.Dialog>
}

pub view ModelEditor(model: ListedModel, all: [ListedModel], on.close) {
  var draft = Draft.of(model.details)

  <dialog.Dialog aria-label="Edit model" on.close={on.close()}>
    <form
      edits={edit @draft}
      key={model.id}
      on.submit={
        await Server.models.update(model.id, form)
        on.close()
      }
    >
      <h2>"Edit model"</h2>
      <ModelFields draft={edit @draft} all={all} on.cancel={on.close()}/>
    </form>
  </dialog.Dialog>
}

view ModelFields(edit draft: Draft<ModelDetails>, all: [ListedModel], on.cancel) {
  <Field label="Name" value={edit @draft.name} required autofocus/>
  <p class="muted">
    "To share a part with another model, pick the type that it has. Otherwise, name a new type."
  </p>
  <TypeField part={:screen} typed={edit @draft.types.screen} all={all}/>
  <TypeField part={:keyboard} typed={edit @draft.types.keyboard} all={all}/>
  <TypeField part={:battery} typed={edit @draft.types.battery} all={all}/>
  <TypeField part={:storage} typed={edit @draft.types.storage} all={all}/>
  <footer>
    <button class="primary">"Save"</button>
    <button type="button" on.click={on.cancel()}>"Cancel"</button>
  </footer>
}

pub view TypeField(
  part: Part,
  edit typed: Draft<PartType>,
  all: [ListedModel],
  label: Str? = none,
) {
  live offered = known_types(all, part)
    .filter(known => text_search.contains(as_it_looks(known), as_it_looks(@typed.text())))

  // Only plain Enter picks a suggestion. With another key, it would save what's half typed.
  <div
    class="labeled"
    on.keydown={if event.shift or event.ctrl or event.alt or event.meta { stop_enter(event) }}
  >
    <label for="type-{part.name}">{label else part.label}</label>
    <combobox.Combobox
      id="type-{part.name}"
      form-part={edit @typed}
      text={@typed.text()}
      options={@offered}
      no_options=""
      on.input={editing.enter(edit @typed, value)}
      on.pick={editing.enter(edit @typed, value)}
    >
      view row(known) {
        <div>{known} <small>{names_with(all, part, known).join(", ")}</small></div>
      }
    </combobox.Combobox>
  </div>
}

fn known_types(all: [ListedModel], part: Part) -> List<Text> {
  var known = List<Text>()
  for model in all {
    part_type = model.details.types.get(part)
    if not known.has(part_type) { known.push(part_type) }
  }

  known.sorted_by(it => text_search.fold(as_it_looks(it)))
}
