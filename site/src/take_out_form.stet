// The dialog that asks where to keep a part that's taken out of a laptop.
import widgets/dialog
import widgets/toasts
import ../../share/parts { Part }
import ../../src/take_outs
import ./enter { stop_enter }
import ./layout { Field }

pub view TakeOutForm(id: Int, serial: Str, part: Part, on.close) {
  <dialog.Dialog aria-label="Take a part out" on.close={on.close()}>
    <form
      on.submit={
        _ = await Server.take_outs.take_out(id, part, form)
        toasts.show("The {part.name} of {serial} is now a loose part.", kind: :success)
        await on.close()
      }
    >
      <h2>"Take the {part.name} out of " <span class="serial">{serial}</span></h2>
      <p class="muted">
        "This can't be undone. It becomes a loose part, and this laptop will never be repaired."
      </p>
      <Field
        label="Crate"
        name="crate"
        required
        autofocus
        on.keydown={stop_enter(event, next: "take-out")}
      />
      <footer>
        <button id="take-out" class="danger">"Take it out"</button>
        <button type="button" on.click={on.close()}>"Cancel"</button>
      </footer>
    </form>
  </dialog.Dialog>
}
