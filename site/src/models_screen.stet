// The models, and the parts that they share.
import calls
import icons { Icon }
import extra/data_table
import widgets/dialog
import ../../share/parts { Part }
import ../../src/account
import ../../src/models { ListedModel }
import ./layout { Shell }
import ./model_forms { ModelEditor, NewModelForm }
import ./type_field { names_with }

view ModelsScreen() at "/models" in Shell {
  live all = await Server.models.list()
  live is_engineer = await Server.account.is_staff()
  live table = data_table.table(@all, model => model.id, columns(@is_engineer))
  var is_adding = false
  var editing_id: Text? = none

  <title>"Models"</title>
  <header>
    <hgroup>
      <h1>"Models"</h1>
      <p>"Laptops can swap a part when their models have the same type of it."</p>
    </hgroup>
    if @is_engineer {
      <button class="primary" on.click={@is_adding = true}>
        <Icon name={icons.plus}/>"Add a model"
      </button>
    }
  </header>
  <data_table.DataTable table={@table} label="Models" empty="No models are listed yet.">
    view cell(model, field) {
      if Part.from_name(field.cut_last('.').1 else "") is some(part) {
        <Sharing model={model} part={part} all={@all}/>
      } else if field == "actions" {
        <ModelButtons model={model} on.change={@editing_id = model.id}/>
      } else {
        <strong>{model.details.name}</strong>
      }
    }
  </data_table.DataTable>
  if @is_adding { <NewModelForm all={@all} on.close={@is_adding = false}/> }
  if @all.first_where(model => model.id == @editing_id) is some(model) {
    <ModelEditor model={model} all={@all} on.close={@editing_id = none}/>
  }
}

fn columns(is_engineer: Bool) -> List<data_table.Column> {
  var shown: List<data_table.Column> = [data_table.column("details.name", "Model")]
  for part in Part.all {
    shown.push(data_table.column("details.types.{part.name}", part.label, cell_class: "wrap"))
  }

  if is_engineer { shown.push(data_table.actions_column("Actions", width: 96)) }
  shown
}

view Sharing(model: ListedModel, part: Part, all: [ListedModel]) {
  live part_type = model.details.types.get(part)
  live others = names_with(all, part, @part_type).filter(name => name != model.details.name)

  <div>
    <span class="part-type">{@part_type}</span>
    <small>
      if @others.is_empty() {
        "Not shared"
      } else {
        <span class="primary">"Shared with {@others.join(", ")}"</span>
      }
    </small>
  </div>
}

view ModelButtons(model: ListedModel, on.change) {
  live name = model.details.name
  live decision = calls.deciding_on(model)

  <div class="row-buttons">
    <button class="ghost icon" aria-label="Edit {@name}" on.click={on.change()}>
      <Icon name={icons.pencil}/>
    </button>
    <button
      class="ghost icon"
      aria-label="Remove {@name}"
      on.click={
        if await dialog.confirm("Remove {@name}?", accept: "Remove", is_destructive: true) {
          await Server.models.remove(@decision.seen)
        }
      }
    >
      <Icon name={icons.trash}/>
    </button>
  </div>
}
