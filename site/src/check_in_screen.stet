// Where a technician works through a crate, one laptop after another.
import editing { Draft }
import ../../share/condition { Condition, Health }
import ../../share/parts { PerPart }
import ../../share/spelling { in_capitals }
import ../../src/laptops { LaptopDetails }
import ../../src/models { ListedModel }
import ./drawing { Drawing }
import ./labels { LaptopLink }
import ./laptop_fields { CrateAndModel, LaptopFields, form_id }
import ./layout { Shell }

data CheckedIn { key id: Int, details: LaptopDetails }

const recent_count = 5

// Storage starts out as not wiped, so that a hurried entry errs on the safe side.
const unexamined = Condition {
  parts: PerPart<Health>.by(_ => :working),
  is_wiped: false,
  is_beyond_repair: false,
}

// The newest is first. They're kept while the technician visits other screens.
var recent: List<CheckedIn> = []

// The crate and the model that were last chosen are kept in the same way.
data Carried { crate: Text = "", model_id: Text = "" }

var carried = Carried {}

view CheckInScreen() at "/check-in" in Shell {
  live choices = await Server.models.list()

  <title>"Check in"</title>
  <header>
    <hgroup>
      <h1>"Check in"</h1>
      <p>"Record what works in each laptop. The crate and the model carry over to the next."</p>
    </hgroup>
  </header>
  if @choices.is_empty() {
    <p class="empty">"An engineer has to list a model before any laptop can be checked in."</p>
  } else {
    <CheckInDesk choices={@choices}/>
  }
}

view CheckInDesk(choices: [ListedModel]) {
  var draft = Draft<LaptopDetails>.blank().preset((edit next) => {
    next.condition.set(unexamined)
    editing.enter(edit next.crate, @carried.crate)
    editing.enter(edit next.model_id, @carried.model_id)
  })

  live found = @draft.condition.value()
    else Condition { ..unexamined, parts: @draft.condition.parts.value() else unexamined.parts }

  live chosen = Carried { crate: @draft.crate.text(), model_id: @draft.model_id.text() }

  task carry_over {
    restart on @chosen
    @carried = @chosen
  }

  // This leaves the crate and the model alone, which `form.reset()` wouldn't.
  fn start_next() {
    editing.enter(edit @draft.serial, "")
    @draft.condition.set(unexamined)
    @draft.note.set("")
  }

  <div class="columns">
    <div class="card wide stack">
      // A form takes no entry while it's being saved, so these two are drawn outside it.
      <CrateAndModel draft={edit @draft} choices={choices}/>
      <form
        edits={edit @draft}
        key="new"
        id={form_id}
        on.submit={
          Window.focus("serial")  // By the time of the reply, they may be typing a crate.
          await check_in(form)
          start_next()
        }
      >
        <LaptopFields draft={edit @draft}/>
        <footer><button class="primary">"Save and check in the next"</button></footer>
      </form>
    </div>
    <aside class="stack">
      <div class="portrait wide-only">
        <Drawing states={@found.states()} is_beyond_repair={@found.is_beyond_repair}/>
      </div>
      if not @recent.is_empty() { <RecentList/> }
    </aside>
  </div>
}

fn check_in(details: LaptopDetails) {
  id = await Server.laptops.check_in(details)
  @recent.insert(0, CheckedIn { id, details })
  @recent.truncate(recent_count)
}

view RecentList() {
  <h2>"Just checked in"</h2>
  <ul class="list recent" aria-live="polite">
    for laptop in @recent {
      found = laptop.details.condition
      <li>
        <Drawing states={found.states()} is_beyond_repair={found.is_beyond_repair} width={40}/>
        <div>
          <LaptopLink id={laptop.id} serial={in_capitals(laptop.details.serial)}/>
          <small>{found.summary()}</small>
        </div>
      </li>
    }
  </ul>
}
