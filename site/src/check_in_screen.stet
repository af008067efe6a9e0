// Where a technician works through a crate, one laptop after another.
import editing { Draft }
import ../../share/capitals { in_capitals }
import ../../share/condition { Condition, Health }
import ../../share/parts { PerPart }
import ../../src/laptops { LaptopDetails }
import ../../src/models { ListedModel }
import ./drawing { Drawing }
import ./labels { LaptopLink }
import ./laptop_fields { LaptopFields }
import ./layout { Shell }

data CheckedIn { key id: Int, details: LaptopDetails }

const recent_count = 5

// Storage starts out as not wiped, so that a hurried entry errs on the safe side.
const unexamined = Condition {
  parts: PerPart<Health>.by(_ => :working),
  is_wiped: false,
  is_beyond_repair: false,
}

// The newest is first. They're kept while the technician visits other screens.
var recent: List<CheckedIn> = []

view CheckInScreen() at "/check-in" in Shell {
  live choices = await Server.models.list()

  <title>"Check in"</title>
  <header>
    <hgroup>
      <h1>"Check in"</h1>
      <p>"Record what works in each laptop. The crate and the model carry over to the next."</p>
    </hgroup>
  </header>
  if @choices.is_empty() {
    <p class="empty">"An engineer has to list a model before any laptop can be checked in."</p>
  } else {
    <CheckInDesk choices={@choices}/>
  }
}

view CheckInDesk(choices: [ListedModel]) {
  var draft = Draft<LaptopDetails>.blank().preset((edit next) => {
    next.condition.set(unexamined)
    if @recent.first() is some(last) {
      next.crate.set(last.details.crate)
      next.model_id.set(last.details.model_id)
    }
  })

  live found = @draft.condition.value()
    else Condition { ..unexamined, parts: @draft.condition.parts.value() else unexamined.parts }

  <div class="columns">
    <form
      class="card wide"
      edits={edit @draft}
      key="new"
      on.submit={
        await check_in(form)
        form.reset()
        Window.focus("serial")
      }
    >
      <LaptopFields draft={edit @draft} choices={choices}/>
      <footer><button class="primary">"Save and check in the next"</button></footer>
    </form>
    <aside class="stack">
      <div class="portrait wide-only">
        <Drawing states={@found.states()} is_beyond_repair={@found.is_beyond_repair}/>
      </div>
      if not @recent.is_empty() { <RecentList/> }
    </aside>
  </div>
}

fn check_in(details: LaptopDetails) {
  id = await Server.laptops.check_in(details)
  @recent.insert(0, CheckedIn { id, details })
  @recent.truncate(recent_count)
}

view RecentList() {
  <h2>"Just checked in"</h2>
  <ul class="list recent" aria-live="polite">
    for laptop in @recent {
      found = laptop.details.condition
      <li>
        <Drawing states={found.states()} is_beyond_repair={found.is_beyond_repair} width={40}/>
        <div>
          <LaptopLink id={laptop.id} serial={in_capitals(laptop.details.serial)}/>
          <small>{found.summary()}</small>
        </div>
      </li>
    }
  </ul>
}
