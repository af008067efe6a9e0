// Anyone who learns that storage isn't wiped can stop it from leaving, wherever it is.
import test_tabs { BrowserTab, css }
import server/scenarios { kill, start }
import ./depot { Depot, claiming, open_depot, taking_out, with_faults }
import ./main { play }

with scenarios

const a = 1
const d = 2
const e = 3

const wrecked = with_faults([], is_beyond_repair: true)

// A has faulty storage, and the others are beyond repair.
fn depot_with(donors: [Str]) -> Depot {
  depot = open_depot()
  _ = depot.add("A", with_faults([:storage]))
  for serial in donors { _ = depot.add(serial, wrecked) }
  depot
}

fn report_on_ticket(tab: BrowserTab) {
  for button in ["Problem with the storage", "It isn't wiped", "Record it"] { tab.click(button) }
}

fn report_on_delivery(tab: BrowserTab) {
  for button in ["Report one as not wiped", "Write it off"] { tab.click(button) }
}

test "a colleague reports a repair's storage, and its ticket says that it must come out"
    with test_tabs {
  play(() => {
    depot = depot_with(["D", "E"])
    _ = depot.ana.send(claiming(a, [:storage]))
    tab = depot.bruno.open_tab("/laptops/{e}/edit")
    for button in ["Its storage has been wiped", "Save"] { tab.click(button) }
    expect tab.has_text(css("form"), "open A and report it on that repair")

    tab.visit("/laptops/{a}")
    report_on_ticket(tab)
    tab.visit("/laptops/{e}")
    expect tab.texts(css(".parts .state"))[3] == "not wiped"
    expect tab.texts(css(".deed"))[0] == "bruno marked its storage as not wiped"

    kill()
    start([])
    own = depot.ana.open_tab("/laptops/{a}")
    expect own.is_visible("Your repair") and own.texts(css(".step")) == ["Take the storage from D"]
    expect own.texts(css(".ticket .alert")) == [
      "bruno reported that the storage from E isn't wiped. If it has been fitted, it must come out.",
    ]
    expect own.texts(css(".deed"))[0] == "bruno reported that the storage from E isn't wiped"
  })
}

test "a technician stops a drive that was taken out" with test_tabs {
  play(() => {
    depot = depot_with(["D"])
    id = depot.ana.send(taking_out(d, :storage))
    expect depot.proposed() == ["A: storage from crate S1"]

    tab = depot.bruno.open_tab("/loose-parts/{id}")
    report_on_delivery(tab)
    expect tab.texts(css(".stats dd")) == ["0", "0", "0", "1"]
    expect tab.texts(css(".deed"))[0] == "bruno wrote off 1: Not wiped"
    expect depot.status(a) == :waiting and depot.shortages() == [(:storage, 1, 0)]

    report_on_delivery(tab)
    expect tab.has_text(css("#notices"), "None of these drives is free.")
    expect depot.tally(id) == [0, 0, 0, 1]
  })
}
