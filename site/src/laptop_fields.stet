// The fields of a laptop's record, for checking it in, correcting it or holding it back.
//
// The crate and the serial number don't say `required`, since their types refuse a blank.
// Check-in's form is never reset, so after one save the browser would mark either in red whenever
// it's empty.
import editing { Draft }
import ../../share/condition { Condition, Health }
import ../../share/parts { Part }
import ../../src/laptops { LaptopDetails }
import ../../src/models { ListedModel }
import ./enter { stop_enter }
import ./labels { PartName }
import ./layout { Field }

pub const form_id = "laptop"

// These belong to the form that has `form_id`, wherever they're drawn.
pub view CrateAndModel(edit draft: Draft<LaptopDetails>, choices: [ListedModel]) {
  <div class="columns fields">
    <Field
      label="Crate"
      value={edit @draft.crate}
      form={form_id}
      aria-required="true"
      on.keydown={stop_enter(event, next: "serial")}
    />
    <div>
      <label>
        "Model"
        <select form={form_id} value={edit @draft.model_id} required on.keydown={stop_enter(event)}>
          <option value="">"Choose…"</option>
          for model in choices { <option value={model.id}>{model.details.name}</option> }
        </select>
      </label>
    </div>
  </div>
}

// A scan can land in any of a laptop's fields, so none of them lets Enter send the form.
pub view LaptopFields(edit draft: Draft<LaptopDetails>) {
  <Field
    label="Serial number"
    id="serial"
    class="serial"
    value={edit @draft.serial}
    aria-required="true"
    autocomplete="off"
    on.keydown={stop_enter(event, next: "health-screen-working")}
  />
  <ConditionFields draft={edit @draft.condition}/>
  <div><label>"Note" <textarea value={edit @draft.note}></textarea></label></div>
}

pub view ConditionFields(edit draft: Draft<Condition>) {
  <div on.keydown={stop_enter(event)}>
    <HealthField part={:screen} health={edit @draft.parts.screen}/>
    <HealthField part={:keyboard} health={edit @draft.parts.keyboard}/>
    <HealthField part={:battery} health={edit @draft.parts.battery}/>
    <HealthField part={:storage} health={edit @draft.parts.storage}/>
  </div>
  <label on.keydown={stop_enter(event)}>
    <input type="checkbox" checked={edit @draft.is_wiped}/>"Its storage has been wiped"
  </label>
  <label on.keydown={stop_enter(event)}>
    <input type="checkbox" checked={edit @draft.is_beyond_repair}/>
    "It's beyond repair (dead mainboard or broken case)"
  </label>
}

view HealthField(part: Part, edit health: Draft<Health>) {
  <div class="health" role="radiogroup" aria-label={part.label}>
    <PartName part={part}/>
    <div class="choices">
      for choice in Health.all {
        <label class={choice.name}>
          <input
            type="radio"
            id="health-{part.name}-{choice.name}"
            aria-label="{part.label}: {choice.label}"
            value={choice.name}
            checked={edit @health}
          />
          {choice.label}
        </label>
      }
    </div>
  </div>
}
