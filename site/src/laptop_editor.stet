// The screen for correcting a laptop's record.
import editing { Draft }
import router
import ../../src/inventory
import ../../src/laptops
import ../../src/models
import ./laptop_fields { CrateAndModel, LaptopFields, form_id }
import ./layout { Shell }

view LaptopEditor(id: Int) at "/laptops/{id}/edit" in Shell {
  live sheet = await Server.inventory.sheet(id)
  live choices = await Server.models.list()
  var draft = Draft.of(@sheet.record.details)

  <title>"Edit {@sheet.record.details.serial}"</title>
  <h1>"Edit " <span class="serial">{@sheet.record.details.serial}</span></h1>
  <form
    id={form_id}
    class="card form-width"
    edits={edit @draft}
    key={id}
    on.submit={
      await Server.laptops.update(id, form)
      router.push("/laptops/{id}")
    }
  >
    <CrateAndModel draft={edit @draft} choices={@choices}/>
    <LaptopFields draft={edit @draft}/>
    <footer>
      <button class="primary">"Save"</button>
      <button type="button" on.click={router.push("/laptops/{id}")}>"Cancel"</button>
    </footer>
  </form>
}
