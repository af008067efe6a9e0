// Finding a laptop by what it was checked in with.
import calls
import test_tabs { css }
import extra/data_table { Query }
import server/backend { fake_user }
import server/scenarios { wait }
import ../share/spelling { Serial }
import ./bench
import ./deliveries
import ./depot { open_depot }
import ./fixtures { put_model, with_faults, wrecked }
import ./inventory
import ./laptops { LaptopDetails }
import ./main { play }
import ./state { Delivery, State }

with scenarios

test "both searches find a laptop by text that has invisible characters" with test_tabs {
  (address, serials) = each(("/laptops", "tbody .serial"), ("/", ".offer .laptop a"))
  play(() => {
    depot = open_depot()
    _ = depot.add("UY\u{200b}123", with_faults([:screen]))
    _ = depot.add("D", wrecked)
    tab = depot.ana.open_tab(address)
    for typed in ["UY\u{200b}123", "\u{feff}uy123", "UY\u{1d}123", "UY124"] {
      tab.type("Search", typed)
      wait(2s)
      expect tab.texts(css(serials)).join(" ") == if typed == "UY124" { "" } else { "UY123" }
    }
  })
}

test "a type that's pasted with invisible characters is still suggested" with test_tabs {
  play(() => {
    tab = open_depot().ana.open_tab("/loose-parts")
    tab.type("Type", "\u{feff}sm\u{200b}all")
    expect tab.has_text(css("[role=listbox]"), "Small")
  })
}

// ## Whatever the text is

// The laptop is proposed for repair. It's saved as check-in spells it, or as it was typed, which an
// older record may be.
fn is_found_by(typed: Str) -> Bool {
  serial = Serial.of(typed) else return true
  var db = State {}
  put_model(edit db, "xo", "XO", "Small")
  (ana, condition) = (fake_user("ana"), with_faults([:screen]))
  details = LaptopDetails { serial, model_id: "xo", crate: "C1", condition }
  id = laptops.check_in(ana, edit db, details) catch calls.CallError(_) { return true }
  delivery = Delivery {
    part: :screen,
    part_type: "Small",
    count: 1,
    crate: "S1",
    is_wiped: false,
    note: "",
  }

  _ = deliveries.add(edit db, delivery)

  var older = copy db
  _ = older.laptops.update(id, laptop => { laptop.serial = serial })
  [db, older].all(it => {
    inventory.list(ana, it, Query { search: typed }).total == 1
      and bench.list(ana, it, typed, 1).offers.size == 1
  })
}

test "a laptop is found by any text that its serial number was entered with" (typed: Text) {
  expect is_found_by(typed)
}

test "a laptop is found by a serial number with any character that check-in drops or changes" {
  set_time_limit(2m)
  for code in 0..0xe1000 {
    typed = "A{Char.of(u32(code)) else continue}1"
    if in_capitals(typed) != typed { expect (code, is_found_by(typed)) == (code, true) }
  }

  // Letters that are sent in pieces, with something unseen between those.
  for typed in ["n\u{200b}\u{303}", "\u{1112}\u{200b}\u{1161}", "и\u{200b}\u{306}"] {
    expect is_found_by(typed)
  }
}
