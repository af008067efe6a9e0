// Finding a laptop by what it was checked in with.
import test_tabs { css }
import server/scenarios { wait }
import ./depot { open_depot, with_faults }
import ./main { play }

with scenarios

test "both searches find a laptop by text that has invisible characters" with test_tabs {
  (address, serials) = each(("/laptops", "tbody .serial"), ("/", ".offer .laptop a"))
  play(() => {
    depot = open_depot()
    _ = depot.add("UY\u{200b}123", with_faults([:screen]))
    _ = depot.add("D", with_faults([], is_beyond_repair: true))
    tab = depot.ana.open_tab(address)
    for typed in ["UY\u{200b}123", "\u{feff}uy123", "UY\u{1d}123", "UY124"] {
      tab.type("Search", typed)
      wait(2s)
      expect tab.texts(css(serials)).join(" ") == if typed == "UY124" { "" } else { "UY123" }
    }
  })
}
