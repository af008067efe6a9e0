import calls { Edit }
import test_tabs { css }
import server/scenarios
import ./bench
import ./depot { fine, one, open_depot, spare, stocked_depot, stuck, two, wreck }
import ./dispatch
import ./fixtures { with_faults, wrecked, wrecked_with }
import ./laptops
import ./main { play }

with scenarios

test "each laptop's status follows from its record and the plan" {
  play(() => {
    depot = stocked_depot()
    unwiped = depot.add("UNWIPED", with_faults([], is_wiped: false))
    dead = depot.add("DEAD", wrecked_with(Part.all))
    ids = [one, two, wreck, spare, stuck, fine, unwiped, dead]
    expect ids.map(id => depot.status(id))
      == [:proposed, :proposed, :for_parts, :for_parts, :waiting, :ready, :needs_wiping, :for_parts]
  })
}

test "a laptop's screen lists and draws each part" with test_tabs {
  play(() => {
    tab = stocked_depot().ana.open_tab("/")
    tab.click("ONE")
    expect tab.texts(css(".standing .badge")) == ["Can be fixed"]
    expect tab.texts(css(".parts small")) == ["Small", "Large", "Large", "Large"]
    expect tab.texts(css(".parts .state")) == ["faulty", "works", "works", "works"]
    expect tab.count(css(".piece.screen.faulty")) == 1 and tab.count(css(".piece.working")) == 3
    tab.click("Claim it on the bench list")
    expect tab.texts(css(".offer .laptop a")) == ["ONE"]
    tab.visit("/laptops/99")
    expect tab.is_visible("That laptop isn't in the depot's records.")
  })
}

test "the list of laptops can be searched, filtered, sorted and paged" with test_tabs {
  play(() => {
    tab = stocked_depot().ana.open_tab("/laptops")
    serials = css("tbody .serial")
    expect tab.texts(serials) == ["FINE", "STUCK", "SPARE", "WRECK", "ONE", "TWO"]
    expect tab.texts(css("tbody .badge")) == [
      "Ready to go", "Waiting for parts", "For parts", "For parts", "Can be fixed", "Can be fixed",
    ]

    tab.type("Search", "xo c1")
    expect scenarios.becomes_true(2s, () => tab.texts(serials) == ["TWO"])
    expect tab.texts(css(".mark"))
      == ["Screen works", "Keyboard faulty", "Battery faulty", "Storage not wiped"]

    tab.visit("/laptops?filter=status:proposed,status:waiting,model:MG")
    expect tab.texts(serials) == ["STUCK", "ONE"]
    tab.visit("/laptops?sort=serial&page_size=4&page=2")
    expect tab.texts(serials) == ["TWO", "WRECK"]
  })
}

test "ties in an order go by arrival, and the descending order is its exact reverse"
    with test_tabs {
  play(() => {
    depot = open_depot(share_screens: false)
    _ = depot.add("A", with_faults([]), crate: "C10")
    _ = depot.add("B", with_faults([:screen]), model_id: depot.mg, crate: "C2")
    _ = depot.add("C", with_faults([:screen]), crate: "C2")
    _ = depot.add("D", wrecked)
    tab = depot.ana.open_tab("/")
    for (field, serials) in [("model", "B A C D"), ("crate", "D B C A"), ("status", "C B D A")] {
      tab.visit("/laptops?sort={field}")
      expect tab.texts(css("tbody .serial")).join(" ") == serials
      tab.visit("/laptops?sort=-{field}")
      expect tab.texts(css("tbody .serial")).reversed().join(" ") == serials
    }
  })
}

// The time to read a search, a filter or an order grows with the square of its length.
test "a query that no screen would send is refused before it's read" {
  play(() => {
    ana = stocked_depot().ana
    long = List.filled_by(8_000, n => "model:{n}").join(each(",", " "))
    expect ana.post_call(Server.bench.list(long, 1)).status() == 413
    for asked in [Query { search: long }, Query { filter: long }, Query { sort: long }] {
      expect ana.post_call(Server.inventory.list(asked)).status() == 413
    }
  })
}

test "the largest calls that a screen can make aren't refused for their size" {
  play(() => {
    ana = stocked_depot().ana
    filter = List.filled_by(200, n => "model:{n.zero_pad(3)}{"ñ".repeat(57)}").join(",")
    expect ana.send(Server.inventory.list(Query { filter })).total == 0

    saved = ana.send(Server.inventory.sheet(fine)).record.details
    longest = laptops.LaptopDetails { ..saved, note: "\u{1}".repeat(500) }
    _ = ana.send(Server.laptops.update(fine, Edit.of(saved, longest)))
    expect ana.send(Server.laptops.update(fine, Edit.of(longest, longest))) == longest

    full_page = List.filled_by(data_table.max_server_page_size, n => 1_000_000 + n)
    expect ana.send(Server.dispatch.send_back(full_page)) fails e and e.kind is :not_found
  })
}
