// The form for recording a delivery of loose parts.
import editing { Draft }
import router
import widgets/toasts
import ../../share/parts { Part }
import ../../src/deliveries { DeliveryDetails }
import ../../src/models { ListedModel }
import ./enter { stop_enter }
import ./layout { Field }
import ./type_field { TypeField }

// It starts with the part, the type and the number that it's given, which a shortage may have.
pub view DeliveryForm(part: Part, part_type: Str, count: Int?, all: [ListedModel]) {
  var draft = Draft<DeliveryDetails>.blank().preset((edit new) => {
    new.part.set(part)
    editing.enter(edit new.part_type, part_type)
    if count is some(short) { editing.enter(edit new.count, "{short}") }
  })

  live chosen = @draft.part.value() else part

  <form
    class="card"
    aria-label="New delivery"
    edits={edit @draft}
    key="{part.name} {part_type}"
    on.submit={
      _ = await Server.deliveries.record(form)
      toasts.show("The delivery has been recorded.", kind: :success)
      form.reset()
      router.replace("/loose-parts")
    }
  >
    <div class="columns fields">
      <div>
        <label>
          "Part"
          <select value={edit @draft.part}>
            for choice in Part.all { <option value={choice.name}>{choice.label}</option> }
          </select>
        </label>
      </div>
      <TypeField label="Type" part={@chosen} typed={edit @draft.part_type} all={all}/>
      <Field label="How many" inputmode="numeric" value={edit @draft.count} required/>
      // A scanner ends with Enter, and a delivery can't be edited once it's saved.
      <Field
        label="Crate"
        value={edit @draft.crate}
        required
        on.keydown={stop_enter(event, next: "note")}
      />
    </div>
    <div>
      <label>"Note" <textarea id="note" rows="1" value={edit @draft.note}></textarea></label>
    </div>
    if @chosen is :storage {
      <div>
        <label>
          <input type="checkbox" checked={edit @draft.is_wiped}/>
          "This storage is new or has been wiped"
        </label>
      </div>
    }
    <footer><button class="primary">"Record the delivery"</button></footer>
  </form>
}
