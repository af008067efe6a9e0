import test_tabs { css }
import server/scenarios
import ../share/condition { Condition }
import ../share/parts { Part, PerPart }
import ./depot { Depot, claiming, open_depot, with_faults }
import ./dispatch
import ./inventory
import ./laptops
import ./main { play }
import ./repairs

with scenarios

const a = 1
const d = 2

// Ana has replaced A's storage with that of D, which is beyond repair and has a faulty screen.
fn repaired_depot() -> Depot {
  depot = open_depot()
  _ = depot.add("A", with_faults([:storage]))
  _ = depot.add("D", with_faults([:screen], is_beyond_repair: true))
  _ = depot.ana.send(claiming(a, [:storage]))
  depot.ana.send(Server.repairs.finish(depot.seen_claim(a)))
  depot
}

test "replacement storage that turns out unwiped doesn't leave until it's wiped" with test_tabs {
  play(() => {
    depot = repaired_depot()
    tab = depot.bruno.open_tab("/laptops/{a}")
    for button in ["Hold back", "Its storage has been wiped", "Hold it back"] { tab.click(button) }
    expect tab.texts(css(".standing .badge")) == ["Needs wiping"]
    expect depot.ana.send(Server.dispatch.send_back([a])) fails e
      and e.message.contains("hasn't been wiped")

    for button in ["Mark as wiped", "It's wiped"] { tab.click(button) }
    expect tab.texts(css(".standing .badge")) == ["Ready to go"]
    depot.ana.send(Server.dispatch.send_back([a]))
    tab.visit("/laptops/{d}")
    expect tab.texts(css(".parts .state")) == ["faulty", "works", "works", "given to A"]
  })
}

// The rules only judge what's recorded, so they'd all be kept by an app that refused bad news.
test "whatever is wrong with a laptop that's ready to go, anyone can record it, and it then stays" (
  was_replaced: PerPart<Bool>,
  found: Condition,
) with test_tabs {
  set_time_limit(5m)
  if found == with_faults([]) { return }
  play(() => {
    (depot, faults) = (open_depot(), Part.all.filter(part => was_replaced.get(part)))
    _ = depot.add("A", with_faults(faults))
    _ = depot.add("D", with_faults([], is_beyond_repair: true))
    if not faults.is_empty() {
      _ = depot.ana.send(claiming(a, faults))
      depot.ana.send(Server.repairs.finish(depot.seen_claim(a)))
    }

    tab = depot.bruno.open_tab("/laptops/{a}")
    expect tab.texts(css(".standing .badge")) == ["Ready to go"]
    tab.click(if tab.is_visible("Hold back") { "Hold back" } else { "Edit" })
    for part in Part.all { tab.click("{part.label}: {found.parts.get(part).label}") }
    if not found.is_wiped { tab.click("Its storage has been wiped") }
    if found.is_beyond_repair {
      tab.click("It's beyond repair (dead mainboard or broken case)")
    }

    tab.click(css("form .primary"))

    expect depot.ana.send(Server.inventory.sheet(a)).record.details.condition == found
    expect depot.ana.send(Server.dispatch.send_back([a])) fails e
      and e.message.ends_with("so nothing was sent back.")
  })
}
