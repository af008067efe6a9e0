import test_tabs { css }
import server/scenarios
import ./depot { Depot, claiming, open_depot, with_faults }
import ./dispatch
import ./inventory
import ./laptops
import ./main { play }
import ./repairs

with scenarios

const a = 1
const d = 2

// Ana has replaced A's storage with that of D, which is beyond repair and has a faulty screen.
fn repaired_depot() -> Depot {
  depot = open_depot()
  _ = depot.add("A", with_faults([:storage]))
  _ = depot.add("D", with_faults([:screen], is_beyond_repair: true))
  _ = depot.ana.send(claiming(a, [:storage]))
  depot.ana.send(Server.repairs.finish(depot.seen_claim(a)))
  depot
}

test "replacement storage that turns out unwiped doesn't leave until it's wiped" with test_tabs {
  play(() => {
    depot = repaired_depot()
    tab = depot.bruno.open_tab("/laptops/{a}")
    for button in ["Hold back", "Its storage has been wiped", "Hold it back"] { tab.click(button) }
    expect tab.texts(css(".standing .badge")) == ["Needs wiping"]
    expect depot.ana.send(Server.dispatch.send_back([a])) fails e
      and e.message.contains("hasn't been wiped")

    for button in ["Mark as wiped", "It's wiped"] { tab.click(button) }
    expect tab.texts(css(".standing .badge")) == ["Ready to go"]
    depot.ana.send(Server.dispatch.send_back([a]))
    tab.visit("/laptops/{d}")
    expect tab.texts(css(".parts .state")) == ["faulty", "works", "works", "given to A"]
  })
}
