// Anyone who learns that storage isn't wiped can stop it from leaving, wherever it is.
import calls { Edit }
import test_tabs { BrowserTab, css }
import server/scenarios { kill, start }
import ../share/parts { Part }
import ./depot { Depot, claiming, open_depot, taking_out, with_faults }
import ./main { play }
import ./repairs
import ./holds
import ./inventory
import ./dispatch

with scenarios

const a = 1
const d = 2
const e = 3

const wrecked = with_faults([], is_beyond_repair: true)

// A has faulty storage, and the others are beyond repair.
fn depot_with(donors: [Str]) -> Depot {
  depot = open_depot()
  _ = depot.add("A", with_faults([:storage]))
  for serial in donors { _ = depot.add(serial, wrecked) }
  depot
}

fn report_on_ticket(tab: BrowserTab) {
  for button in ["Problem with the storage", "It isn't wiped", "Record it"] { tab.click(button) }
}

fn report_on_delivery(tab: BrowserTab) {
  for button in ["Report one as not wiped", "Write it off"] { tab.click(button) }
}

test "a colleague reports a repair's storage, and its ticket says that it must come out"
    with test_tabs {
  play(() => {
    depot = depot_with(["D", "E"])
    _ = depot.ana.send(claiming(a, [:storage]))
    tab = depot.bruno.open_tab("/laptops/{e}/edit")
    for button in ["Its storage has been wiped", "Save"] { tab.click(button) }
    expect tab.has_text(css("form"), "open A and report it on that repair")

    tab.visit("/laptops/{a}")
    report_on_ticket(tab)
    tab.visit("/laptops/{e}")
    expect tab.texts(css(".parts .state"))[3] == "not wiped"
    expect tab.texts(css(".deed"))[0] == "bruno marked its storage as not wiped"

    kill()
    start([])
    own = depot.ana.open_tab("/laptops/{a}")
    expect own.is_visible("Your repair") and own.texts(css(".step")) == ["Take the storage from D"]
    expect own.texts(css(".ticket .alert")) == [
      "bruno reported that the storage from E isn't wiped. If it has been fitted, it must come out.",
    ]
    expect own.texts(css(".deed"))[0] == "bruno reported that the storage from E isn't wiped"
  })
}

test "a technician stops a drive that was taken out" with test_tabs {
  play(() => {
    depot = depot_with(["D"])
    id = depot.ana.send(taking_out(d, :storage))
    expect depot.proposed() == ["A: storage from crate S1"]

    tab = depot.bruno.open_tab("/loose-parts/{id}")
    report_on_delivery(tab)
    expect tab.texts(css(".stats dd")) == ["0", "0", "0", "1"]
    expect tab.texts(css(".deed"))[0] == "bruno wrote off 1: Not wiped"
    expect depot.status(a) == :waiting and depot.shortages() == [(:storage, 1, 0)]

    report_on_delivery(tab)
    expect tab.has_text(css("#notices"), "None of these drives is free.")
    expect depot.tally(id) == [0, 0, 0, 1]
  })
}

// ## Wherever it comes from, and however far it has got

type Origin = own | donor | delivered | taken_out
type Stage = proposed | claimed | finished | held_back

// The rules only judge what's recorded, so they'd all be kept by an app that refused bad news. A's
// screen is faulty too, and there's just one drive that it could leave with.
test "until a laptop is sent back, anyone can stop the storage that's meant for it" with test_tabs {
  set_time_limit(5m)
  origin: Origin = each(:own, :donor, :delivered, :taken_out)
  stage: Stage = each(:proposed, :claimed, :finished, :held_back)
  play(() => {
    depot = open_depot()
    faults: List<Part> = if origin == :own { [:screen] } else { [:screen, :storage] }
    _ = depot.add("A", with_faults(faults))
    drive_screen = supply_drive(depot, origin)
    _ = depot.deliver(:screen, 2)
    if stage != :proposed { _ = depot.ana.send(claiming(a, faults)) }
    if stage is :finished | :held_back {
      depot.ana.send(Server.repairs.finish(depot.seen_claim(a)))
    }

    if stage == :held_back {
      found = Edit.of(with_faults([]), with_faults([:screen]))
      _ = depot.ana.send(Server.holds.hold_back(depot.seen_claim(a), found))
    }

    tab = [depot.ana, depot.bruno, depot.elena][each(0, 1, 2)].open_tab("/laptops/{a}")
    if stage == :proposed { tab.visit(drive_screen) }
    say_it_is_not_wiped(tab)
    expect not gets_sent_back(depot)
  })
}

// Without this, the test above would pass if nothing could ever be sent back.
test "the same laptop is sent back if nobody stops its storage" {
  origin: Origin = each(:own, :donor, :delivered, :taken_out)
  play(() => {
    depot = open_depot()
    _ = depot.add("A", with_faults(if origin == :own { [] } else { [:storage] }))
    _ = supply_drive(depot, origin)
    expect gets_sent_back(depot)
  })
}

// Returns the address of the screen that the drive is on while it's free.
fn supply_drive(depot: Depot, origin: Origin) -> Text {
  match origin {
    :own => "/laptops/{a}"
    :donor => "/laptops/{depot.add("D", with_faults([:screen], is_beyond_repair: true))}"
    :delivered => "/loose-parts/{depot.deliver(:storage, 1)}"
    :taken_out => "/loose-parts/{depot.ana.send(taking_out(depot.add("D", wrecked), :storage))}"
  }
}

// It uses whatever this screen offers.
fn say_it_is_not_wiped(tab: BrowserTab) {
  if tab.is_visible("Problem with the storage") { return report_on_ticket(tab) }
  if tab.is_visible("Report one as not wiped") { return report_on_delivery(tab) }
  tab.click(if tab.is_visible("Hold back") { "Hold back" } else { "Edit" })
  for target in ["Its storage has been wiped", css("form .primary")] { tab.click(target) }
}

// Ana hasn't heard, and takes A as far as the app lets her.
fn gets_sent_back(depot: Depot) -> Bool {
  faults = depot.ana.send(Server.inventory.sheet(a)).record.details.condition.faults()
  _ = depot.ana.post_call(claiming(a, faults))
  if depot.status(a) == :on_bench {
    _ = depot.ana.post_call(Server.repairs.finish(depot.seen_claim(a)))
  }

  depot.ana.post_call(Server.dispatch.send_back([a])).status() < 300
}
