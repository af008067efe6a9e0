// The screen for holding back a repaired laptop.
import calls
import editing { Draft }
import router
import ../../src/holds
import ./laptop_fields { ConditionFields }
import ./layout { Shell }

view HoldScreen(id: Int) at "/laptops/{id}/hold-back" in Shell {
  live repaired = await Server.holds.repaired(id)
  live decision = calls.deciding_on(@repaired.claimed)
  var draft = Draft.of(@repaired.condition)

  <title>"Hold back {@repaired.serial}"</title>
  <header>
    <hgroup>
      <h1>"Hold back " <span class="serial">{@repaired.serial}</span></h1>
      <p>"Record its condition now. It's then treated as if it had just been checked in."</p>
    </hgroup>
  </header>
  <form
    class="card form-width"
    edits={edit @draft}
    key={id}
    on.submit={
      await Server.holds.hold_back(@decision.seen, form)
      router.push("/laptops/{id}")
    }
  >
    <ConditionFields draft={edit @draft}/>
    <footer>
      <button class="primary">"Hold it back"</button>
      <button type="button" on.click={router.push("/laptops/{id}")}>"Cancel"</button>
    </footer>
  </form>
}
