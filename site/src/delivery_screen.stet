// One delivery: what has become of its parts, and who did what.
import calls
import widgets/dialog
import ../../src/account
import ../../src/deliveries { DeliveryRow, WrittenOff }
import ./history { DeedRow, History }
import ./labels { LaptopLink }
import ./layout { Field, Shell }

view DeliveryScreen(id: Int) at "/loose-parts/{id}" in Shell {
  live sheet = await Server.deliveries.sheet(id)
  live is_engineer = await Server.account.is_staff()
  live delivery = @sheet.delivery
  live name = "{@delivery.part.label}, {@delivery.part_type}"

  <title>{@name}</title>
  <header>
    <hgroup>
      <h1>{@name}</h1>
      <p>"{@delivery.count} delivered · crate {@delivery.crate}"</p>
    </hgroup>
    if not @delivery.fits_a_model { <span class="badge warning">"Fits no model"</span> }
    if @delivery.part is :storage { <UnwipedButton delivery={@delivery}/> }
  </header>
  if not @delivery.note.is_blank() { <p class="alert note">{@delivery.note}</p> }
  <dl class="stats">
    <div><dt>"Free"</dt><dd>"{@delivery.tally.free}"</dd></div>
    <div><dt>"Promised"</dt><dd>"{@delivery.tally.promised}"</dd></div>
    <div><dt>"Fitted"</dt><dd>"{@delivery.tally.fitted}"</dd></div>
    <div><dt>"Written off"</dt><dd>"{@delivery.tally.written_off}"</dd></div>
  </dl>
  if @is_engineer { <WriteOffForm delivery={@delivery}/> }
  <History>
    for deed in @sheet.history {
      <DeedRow who={deed.who} words={deed.event.words()} at={deed.at}>
        if deed.laptop is some(laptop) {
          if laptop.serial is some(serial) {
            " " <LaptopLink id={laptop.id} serial={serial}/>
          } else {
            " a laptop that has since been removed"
          }
        }
      </DeedRow>
    }
  </History>
}

fn written_off(delivery: DeliveryRow) -> WrittenOff {
  WrittenOff { delivery_id: delivery.id, so_far: delivery.tally.written_off }
}

view UnwipedButton(delivery: DeliveryRow) {
  live decision = calls.deciding_on(written_off(delivery))

  fn report() {
    if await dialog.confirm(
      "Write off one free drive as not wiped?",
      detail: "Take it out of crate {delivery.crate}, so that nobody fits it. This can't be undone.",
      accept: "Write it off",
      is_destructive: true,
    ) {
      await Server.deliveries.report_unwiped(@decision.seen)
    }
  }

  <button on.click={await report()}>"Report one as not wiped"</button>
}

view WriteOffForm(delivery: DeliveryRow) {
  live decision = calls.deciding_on(written_off(delivery))

  <section>
    <h2>"Write off free parts"</h2>
    <form
      class="form-width"
      on.submit={
        await Server.deliveries.write_off(@decision.seen, form)
        form.reset()
      }
    >
      <p class="muted">
        "Do this for parts that are lost or were recorded by mistake. It can't be undone."
      </p>
      <div class="columns fields">
        <Field label="How many" name="count" inputmode="numeric" required/>
        <div class="wide"><Field label="Reason" name="reason" required/></div>
      </div>
      <footer><button class="danger">"Write off"</button></footer>
    </form>
  </section>
}
