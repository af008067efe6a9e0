import test_tabs { css }
import server/scenarios
import ./depot { fine, one, spare, stocked_depot, stuck, two, with_faults, wreck }
import ./main { play }

with scenarios

test "each laptop's status follows from its record and the plan" {
  play(() => {
    depot = stocked_depot()
    unwiped = depot.add("UNWIPED", with_faults([], is_wiped: false))
    dead = depot.add("DEAD", with_faults(Part.all, is_beyond_repair: true))
    ids = [one, two, wreck, spare, stuck, fine, unwiped, dead]
    expect ids.map(id => depot.ana.send(Server.inventory.sheet(id)).status)
      == [:proposed, :proposed, :for_parts, :for_parts, :waiting, :ready, :needs_wiping, :for_parts]
  })
}

test "a laptop's screen lists and draws each part" with test_tabs {
  play(() => {
    tab = stocked_depot().ana.open_tab("/")
    tab.click("ONE")
    expect tab.texts(css(".standing .badge")) == ["Can be fixed"]
    expect tab.texts(css(".parts small")) == ["Small", "Large", "Large", "Large"]
    expect tab.texts(css(".parts .state")) == ["faulty", "works", "works", "works"]
    expect tab.count(css(".piece.screen.faulty")) == 1 and tab.count(css(".piece.working")) == 3
    tab.visit("/laptops/99")
    expect tab.is_visible("That laptop isn't in the depot's records.")
  })
}
