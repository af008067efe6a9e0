// Anyone who learns that storage isn't wiped can stop it from leaving, wherever it is.
import calls { Edit, ExportCall, Seen }
import tasks
import test_tabs { BrowserTab, css, role }
import server/scenarios { TestClient, becomes_true, kill, start, wait }
import ../share/condition { Problem }
import ../share/parts { Part }
import ../share/places { Place }
import ./bad_parts
import ./depot {
  Depot, Person, claiming, correct, open_depot, reporting_unwiped, taking_out, writing_off,
}
import ./dispatch
import ./fixtures { with_faults, wrecked, wrecked_with }
import ./inventory
import ./laptops
import ./main { play }
import ./repairs
import ./tickets

with scenarios

const a = 1
const d = 2
const e = 3

// A has faulty storage, and the others are beyond repair.
fn depot_with(donors: [Str]) -> Depot {
  depot = open_depot()
  _ = depot.add("A", with_faults([:storage]))
  for serial in donors { _ = depot.add(serial, wrecked) }
  depot
}

fn report_on_ticket(tab: BrowserTab) {
  for button in ["Problem with the storage", "It isn't wiped", "Record it"] { tab.click(button) }
}

fn report_on_delivery(tab: BrowserTab) {
  for button in ["Report one as not wiped", "Write it off"] { tab.click(button) }
}

test "a colleague reports a repair's storage, and its ticket says that it must come out"
    with test_tabs {
  play(() => {
    depot = depot_with(["D", "E"])
    _ = depot.ana.send(claiming(a, [:storage]))
    tab = depot.bruno.open_tab("/laptops/{e}/edit")
    for button in ["Its storage has been wiped", "Save"] { tab.click(button) }
    expect tab.has_text(css("form"), "open A and report it on that repair")

    tab.visit("/laptops/{a}")
    report_on_ticket(tab)
    tab.visit("/laptops/{e}")
    expect tab.texts(css(".parts .state"))[3] == "not wiped"
    expect tab.texts(css(".deed"))[0] == "bruno marked its storage as not wiped"

    kill()
    start([])
    own = depot.ana.open_tab("/laptops/{a}")
    expect own.is_visible("Your repair") and own.texts(css(".step")) == ["Take the storage from D"]
    expect own.texts(css(".ticket .alert")) == [
      "bruno reported that the storage from E isn't wiped. If it has been fitted, it must come out.",
    ]
    expect own.texts(css(".deed"))[0] == "bruno reported that the storage from E isn't wiped"
  })
}

fn warnings(depot: Depot) -> List<Text> {
  ticket = depot.ana.send(Server.tickets.for_laptop(a)) else panic("it has been claimed")
  ticket.unwiped.map(it => "{it.who}: {it.drive.words()}")
}

fn reporting(depot: Depot, problem: Problem = :not_wiped) -> ExportCall<Place?> {
  Server.bad_parts.report(depot.seen_claim(a), :storage, problem)
}

test "a colleague gets no other right over a repair" with test_tabs {
  play(() => {
    depot = depot_with(["D", "E"])
    correct(depot, a, it => { it.condition.parts.screen = :faulty })
    _ = depot.ana.send(claiming(a, [:screen, :storage]))
    _ = depot.bruno.send(reporting(depot))
    seen = depot.seen_claim(a)
    replies = [
      depot.bruno.post_call(Server.repairs.finish(seen)),
      depot.bruno.post_call(Server.repairs.release(seen)),
      depot.bruno.post_call(reporting(depot, problem: :faulty)),
      depot.bruno.post_call(reporting(depot, problem: :missing)),
      depot.bruno.post_call(Server.bad_parts.report(seen, :screen, :not_wiped)),
    ]
    expect replies.map(it => it.status()) == [403, 403, 403, 403, 400]
    expect depot.seen_claim(a).value == seen.value

    tab = depot.bruno.open_tab("/laptops/{a}")
    expect not ["Problem with the screen", "Finish the repair", "Release"].any(
      it => tab.is_visible(it)
    )
    tab.click("Problem with the storage")
    expect tab.texts(role(:menuitem)).filter(it => it.starts_with("It ")) == ["It isn't wiped"]
  })
}

test "a finish is refused from a screen that didn't show the report" with test_tabs {
  play(() => {
    depot = depot_with(["D", "E"])
    _ = depot.ana.send(claiming(a, [:storage]))
    tab = depot.ana.open_tab("/laptops/{a}")
    tab.click("Finish the repair")
    _ = depot.bruno.send(reporting(depot))
    wait(each(0s, 20s))  // The page may or may not have caught up.
    tab.click("It's repaired")
    expect depot.status(a) == :on_bench and tab.count(css(".ticket .alert")) == 1

    for button in ["Finish the repair", "It's repaired"] { tab.click(button) }
    expect depot.status(a) == :ready
  })
}

test "a ticket keeps every report, even once that donor is removed, and a later repair has none" {
  play(() => {
    depot = depot_with(["D"])
    _ = depot.deliver(:storage, 3)
    _ = depot.ana.send(claiming(a, [:storage]))
    _ = depot.bruno.send(reporting(depot))
    depot.elena.send(
      Server.laptops.remove(Seen.of(depot.elena.send(Server.inventory.sheet(d)).record))
    )
    _ = depot.ana.send(reporting(depot))
    _ = depot.ana.send(reporting(depot, problem: :faulty))
    expect warnings(depot) == ["ana: the loose storage from crate S1", "bruno: the storage from D"]

    depot.ana.send(Server.repairs.release(depot.seen_claim(a)))
    _ = depot.ana.send(claiming(a, [:storage]))
    expect warnings(depot).is_empty()
  })
}

test "a colleague's report of the only drive releases the repair" with test_tabs {
  play(() => {
    depot = depot_with([])
    id = depot.deliver(:storage, 1)
    _ = depot.ana.send(claiming(a, [:storage]))
    tab = depot.bruno.open_tab("/laptops/{a}")
    report_on_ticket(tab)
    expect tab.has_text(css(".toast"), "Tell ana, who may have fitted it.")
    expect tab.is_visible("Waiting for parts") and depot.tally(id) == [0, 0, 0, 1]
    expect tab.texts(css(".deed"))[..2] == [
      "bruno released its repair",
      "bruno reported that the loose storage from crate S1 isn't wiped",
    ]
  })
}

test "of a report and a finish at once, one succeeds, and the drive is stopped either way" {
  set_time_limit(5m)
  play(() => {
    depot = depot_with([])
    id = depot.deliver(:storage, 1)
    _ = depot.ana.send(claiming(a, [:storage]))
    (seen, report) = (depot.seen_claim(a), reporting(depot))
    (reported, finished) = simulate(
      only: [],
      () => tasks.all(
        () => depot.bruno.post_call(report).status() < 300,
        () => depot.ana.post_call(Server.repairs.finish(seen)).status() < 300,
      ),
    )

    expect reported != finished
    expect depot.tally(id) == if reported { [0, 0, 0, 1] } else { [0, 0, 1, 0] }
    if finished { depot.hold_back(a, with_faults([], is_wiped: false)) }

    expect not gets_sent_back(depot)
  })
}

test "someone whose report comes just after the finish is told to hold the laptop back"
    with test_tabs {
  play(() => {
    depot = depot_with(["D"])
    _ = depot.ana.send(claiming(a, [:storage]))
    tab = depot.bruno.open_tab("/laptops/{a}")
    for button in ["Problem with the storage", "It isn't wiped"] { tab.click(button) }
    depot.finish(a)
    wait(each(0s, 20s))  // The page may or may not have caught up.
    tab.click("Record it")
    expect tab.has_text(css("#notices"), "If its storage isn't wiped, hold the laptop back.")
    expect tab.is_visible("Hold back")
  })
}

test "a technician stops a drive that was taken out" with test_tabs {
  play(() => {
    depot = depot_with(["D"])
    id = depot.ana.send(taking_out(d, :storage))
    expect depot.proposed() == ["A: storage from crate S1"]

    tab = depot.bruno.open_tab("/loose-parts/{id}")
    report_on_delivery(tab)
    expect tab.texts(css(".stats dd")) == ["0", "0", "0", "1"]
    expect tab.texts(css(".deed"))[0] == "bruno wrote off 1: Not wiped"
    expect depot.status(a) == :waiting and depot.shortages() == [(:storage, 1, 0)]

    report_on_delivery(tab)
    expect tab.has_text(css("#notices"), "None of these drives is free.")
    expect depot.tally(id) == [0, 0, 0, 1]
  })
}

test "of two people who report a free drive at once, only one writes it off" {
  set_time_limit(5m)
  play(() => {
    depot = open_depot()
    id = depot.deliver(:storage, 5)
    people = [depot.ana, depot.bruno]
    replies =
      simulate(only: [], () => tasks.map_index(2, i => people[i].post_call(reporting_unwiped(id))))
    expect replies.count(it => it.status() < 300) == 1 and depot.tally(id) == [4, 0, 0, 1]
  })
}

test "a drive isn't written off without a confirmation, or if another was since it was shown"
    with test_tabs {
  play(() => {
    depot = open_depot()
    id = depot.deliver(:storage, 5)
    tab = depot.bruno.open_tab("/loose-parts/{id}")
    for button in ["Report one as not wiped", "Cancel", "Report one as not wiped"] {
      tab.click(button)
    }

    depot.ana.send(reporting_unwiped(id))
    wait(each(0s, 20s))  // The page may or may not have caught up.
    tab.click("Write it off")
    expect tab.count(css("#notices *")) > 0 and depot.tally(id) == [4, 0, 0, 1]

    tab.set_network(:lost_reply(1))
    report_on_delivery(tab)
    wait(1m)
    expect depot.tally(id) == [3, 0, 0, 2]
  })
}

test "a technician can't write off a screen, two drives in one go, or a drive that's promised"
    with test_tabs {
  play(() => {
    depot = depot_with([])
    (promised, drives, screens) =
      (depot.deliver(:storage, 1), depot.deliver(:storage, 5), depot.deliver(:screen, 5))
    _ = depot.ana.send(claiming(a, [:storage]))
    expect depot.bruno.send(reporting_unwiped(promised)) fails refusal
      and refusal.message.contains("report it on that laptop's repair")
    expect depot.bruno.send(reporting_unwiped(screens)) fails refusal
      and refusal.message == "Only storage is wiped."
    for (id, count) in [(screens, 1), (drives, 2)] {
      expect depot.bruno.post_call(writing_off(id, count)).status() == 403
    }

    expect [promised, drives, screens].map(id => depot.tally(id))
      == [[0, 1, 0, 0], [5, 0, 0, 0], [5, 0, 0, 0]]
    expect not depot.bruno.open_tab("/loose-parts/{screens}").is_visible("Report one as not wiped")
  })
}

// ## What the reporter is told

const released = "There's no other storage, so the repair is released."

// A toast ends with the button that dismisses it.
fn is_told(tab: BrowserTab, news: Str) -> Bool { tab.texts(css(".toast")) == ["{news} ×"] }

test "whoever releases a colleague's repair is asked to tell them, until that's dismissed"
    with test_tabs {
  (reporter, technician): (Person, Person) = each((:elena, :ana), (:admin, :ana), (:bruno, :elena))
  play(() => {
    depot = depot_with(["D"])
    _ = depot.client(technician).send(claiming(a, [:storage]))
    tab = depot.client(reporter).open_tab("/laptops/{a}")
    for button in ["Problem with the storage", "It isn't wiped"] { tab.click(button) }
    expect tab.has_text(role(:dialog), "{technician.called} will be given another if there is one.")

    tab.click("Record it")
    wait(1h)
    expect tab.is_visible("Waiting for parts")
    expect is_told(tab, "{released} Tell {technician.called}, who may have fitted it.")
    tab.click("Dismiss")
    wait(1s)
    expect tab.count(css(".toast")) == 0
  })
}

test "an engineer who reports a technician's storage is told that their ticket says so"
    with test_tabs {
  play(() => {
    depot = depot_with(["D", "E"])
    _ = depot.ana.send(claiming(a, [:storage]))
    tab = depot.elena.open_tab("/laptops/{a}")
    report_on_ticket(tab)
    expect is_told(tab, "ana's ticket now says so.")

    own = depot.ana.open_tab("/laptops/{a}")
    expect own.is_visible("Your repair") and own.texts(css(".step")) == ["Take the storage from D"]
    expect warnings(depot) == ["elena: the storage from E"]
  })
}

test "an engineer who reports their own repair's storage is told to put its parts back"
    with test_tabs {
  play(() => {
    depot = depot_with(["D"])
    _ = depot.elena.send(claiming(a, [:storage]))
    tab = depot.elena.open_tab("/laptops/{a}")
    report_on_ticket(tab)
    expect is_told(tab, "{released} Put back any parts you took.")
  })
}

test "an engineer who reports a technician's storage as faulty is told where to get another"
    with test_tabs {
  play(() => {
    depot = depot_with(["D", "E"])
    _ = depot.ana.send(claiming(a, [:storage]))
    tab = depot.elena.open_tab("/laptops/{a}")
    for button in ["Problem with the storage", "It is faulty", "Record it"] { tab.click(button) }
    expect is_told(tab, "Take the storage from D instead.")
  })
}

type Spare = no_other | in_donor | loose

// The ticket may go from the screen before a slow or lost reply comes.
test "what's said of a report goes by its problem and whose repair it is, and not by anyone's role"
    with test_tabs {
  set_time_limit(5m)
  technician: Person = each(:ana, :elena, :admin)
  reporter: Person = each(:ana, :bruno, :elena, :admin)
  problem: Problem = each(:not_wiped, :faulty, :missing)
  spare: Spare = each(:no_other, :in_donor, :loose)
  if reporter != technician and reporter is :ana | :bruno and problem != :not_wiped { return }
  play(() => {
    depot = depot_with(["D"])
    _ = depot.client(technician).send(claiming(a, [:storage]))
    if spare == :in_donor { _ = depot.add("E", wrecked) }
    if spare == :loose { _ = depot.deliver(:storage, 1) }
    is_passed_on = problem == :not_wiped and reporter != technician

    tab = depot.client(reporter).open_tab("/laptops/{a}")
    for button in ["Problem with the storage", "It {problem.words}"] { tab.click(button) }
    who = if is_passed_on { "{technician.called} will" } else { "You'll" }
    expect tab.has_text(role(:dialog), "{who} be given another if there is one.")

    if is_passed_on and spare == :no_other {
      tab.set_network(each(:ok, :late_reply(3s), :lost_reply(1)))
    }

    tab.click("Record it")
    news = news_of(spare, is_passed_on, technician.called)
    expect becomes_true(10s, () => is_told(tab, news))
  })
}

fn news_of(spare: Spare, is_passed_on: Bool, technician: Str) -> Text {
  match (spare, is_passed_on) {
    (:no_other, true) => "{released} Tell {technician}, who may have fitted it."
    (_, true) => "{technician}'s ticket now says so."
    (:no_other, false) => "{released} Put back any parts you took."
    (:in_donor, false) => "Take the storage from E instead."
    (:loose, false) => "Take the next loose storage from crate S1 instead."
  }
}

// ## Wherever it comes from, and however far it has got

type Origin = own | donor | delivered | taken_out
type Stage = proposed | claimed | finished | held_back

// The rules only judge what's recorded, so they'd all be kept by an app that refused bad news. A's
// screen is faulty too, and there's just one drive that it could leave with.
test "until a laptop is sent back, anyone can stop the storage that's meant for it" with test_tabs {
  set_time_limit(5m)
  origin: Origin = each(:own, :donor, :delivered, :taken_out)
  stage: Stage = each(:proposed, :claimed, :finished, :held_back)
  play(() => {
    depot = open_depot()
    faults: List<Part> = if origin == :own { [:screen] } else { [:screen, :storage] }
    _ = depot.add("A", with_faults(faults))
    drive_screen = supply_drive(depot, origin)
    _ = depot.deliver(:screen, 2)
    if stage != :proposed { _ = depot.ana.send(claiming(a, faults)) }
    if stage is :finished | :held_back { depot.finish(a) }
    if stage == :held_back { depot.hold_back(a, with_faults([:screen])) }

    tab = depot.client(each(:ana, :bruno, :elena)).open_tab("/laptops/{a}")
    if stage == :proposed { tab.visit(drive_screen) }
    say_it_is_not_wiped(tab)
    expect not gets_sent_back(depot)
  })
}

// Without this, the test above would pass if nothing could ever be sent back.
test "the same laptop is sent back if nobody stops its storage" {
  origin: Origin = each(:own, :donor, :delivered, :taken_out)
  play(() => {
    depot = open_depot()
    _ = depot.add("A", with_faults(if origin == :own { [] } else { [:storage] }))
    _ = supply_drive(depot, origin)
    expect gets_sent_back(depot)
  })
}

// Returns the address of the screen that the drive is on while it's free.
fn supply_drive(depot: Depot, origin: Origin) -> Text {
  match origin {
    :own => "/laptops/{a}"
    :donor => "/laptops/{depot.add("D", wrecked_with([:screen]))}"
    :delivered => "/loose-parts/{depot.deliver(:storage, 1)}"
    :taken_out => "/loose-parts/{depot.ana.send(taking_out(depot.add("D", wrecked), :storage))}"
  }
}

// It uses whatever this screen offers.
fn say_it_is_not_wiped(tab: BrowserTab) {
  if tab.is_visible("Problem with the storage") { return report_on_ticket(tab) }
  if tab.is_visible("Report one as not wiped") { return report_on_delivery(tab) }
  tab.click(if tab.is_visible("Hold back") { "Hold back" } else { "Edit" })
  for target in ["Its storage has been wiped", css("form .primary")] { tab.click(target) }
}

// Ana hasn't heard, and takes A as far as the app lets her.
fn gets_sent_back(depot: Depot) -> Bool {
  faults = depot.details(a).condition.faults()
  _ = depot.ana.post_call(claiming(a, faults))
  if depot.status(a) == :on_bench {
    _ = depot.ana.post_call(Server.repairs.finish(depot.seen_claim(a)))
  }

  depot.ana.post_call(Server.dispatch.send_back([a])).status() < 300
}
