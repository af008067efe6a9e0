// The dialogs in which an engineer adds a model or corrects one.
import editing { Draft }
import widgets/dialog
import ../../src/models { ListedModel, ModelDetails }
import ./layout { Field }
import ./type_field { TypeField }

pub view NewModelForm(all: [ListedModel], on.close) {
  var draft = Draft<ModelDetails>.blank()

  <dialog.Dialog aria-label="New model" on.close={on.close()}>
    <form
      edits={edit @draft}
      key="new"
      on.submit={
        _ = await Server.models.add(form)
        on.close()
      }
    >
      <h2>"New model"</h2>
      <ModelFields draft={edit @draft} all={all} on.cancel={on.close()}/>
    </form>
  </dialog.Dialog>
}

pub view ModelEditor(model: ListedModel, all: [ListedModel], on.close) {
  var draft = Draft.of(model.details)

  <dialog.Dialog aria-label="Edit model" on.close={on.close()}>
    <form
      edits={edit @draft}
      key={model.id}
      on.submit={
        await Server.models.update(model.id, form)
        on.close()
      }
    >
      <h2>"Edit model"</h2>
      <ModelFields draft={edit @draft} all={all} on.cancel={on.close()}/>
    </form>
  </dialog.Dialog>
}

view ModelFields(edit draft: Draft<ModelDetails>, all: [ListedModel], on.cancel) {
  <Field label="Name" value={edit @draft.name} required autofocus/>
  <p class="muted">
    "To share a part with another model, pick the type that it has. Otherwise, name a new type."
  </p>
  <TypeField part={:screen} typed={edit @draft.types.screen} all={all}/>
  <TypeField part={:keyboard} typed={edit @draft.types.keyboard} all={all}/>
  <TypeField part={:battery} typed={edit @draft.types.battery} all={all}/>
  <TypeField part={:storage} typed={edit @draft.types.storage} all={all}/>
  <footer>
    <button class="primary">"Save"</button>
    <button type="button" on.click={on.cancel()}>"Cancel"</button>
  </footer>
}
