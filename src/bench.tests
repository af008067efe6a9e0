import test_tabs { css }
import server/scenarios
import ./depot { open_depot, stocked_depot }
import ./fixtures { with_faults, wrecked }
import ./main { play }

with scenarios

test "the list has each repair in order, and where its parts come from" with test_tabs {
  play(() => {
    tab = stocked_depot().ana.open_tab("/")
    expect tab.texts(css(".stats dd")) == ["2", "0", "1", "0"]
    expect tab.texts(css(".offer .laptop a")) == ["ONE", "TWO"]
    expect tab.texts(css(".offer .laptop small")) == ["MG · crate C1", "XO · crate C1"]
    expect tab.texts(css(".moves .route"))
      == ["Screen from WRECK", "Keyboard from SPARE", "Battery from SPARE"]
    expect tab.texts(css(".moves small"))
      == ["crate C2 · 3 faults", "crate C3 · 2 faults", "crate C3 · 2 faults"]
    expect tab.texts(css(".offer:has(.warning) .laptop a")) == ["TWO"]
  })
}

test "a search keeps each repair's place, and the totals" with test_tabs {
  play(() => {
    tab = stocked_depot().ana.open_tab("/")
    tab.type("Search", "xo c1")
    expect tab.texts(css(".place")) == ["2"] and tab.texts(css(".stats dd"))[0] == "2"
    tab.type("Search", "nothing")
    expect tab.is_visible("No proposed repair matches that search.")
  })
}

test "an empty list says so, and a long one comes in pages" with test_tabs {
  play(() => {
    depot = open_depot()
    tab = depot.ana.open_tab("/")
    expect tab.is_visible("No laptop can be fixed with the parts in stock.")
    for number in 1..=21 { _ = depot.add("A{number}", with_faults([:screen])) }
    for number in 1..=21 { _ = depot.add("B{number}", wrecked) }

    tab.reload()
    expect tab.count(css(".offer")) == 20
    tab.click("Next page")
    expect tab.texts(css(".offer .laptop a")) == ["A21"]
  })
}
