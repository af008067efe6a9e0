// A scanner ends with Enter, and Shift may still be down from a capital.
import test_tabs { BrowserTab }
import extra/data_table { Query }
import server/scenarios
import ./deliveries
import ./depot { Depot, open_depot, with_faults }
import ./inventory
import ./main { play }

with scenarios

table Form | button: Str {
  check_in | "Save and check in the next"
  take_out | "Take it out"
  delivery | "Record the delivery"
}

const d = 1

fn depot_with_wreck() -> Depot {
  depot = open_depot()
  _ = depot.add("D", with_faults([], is_beyond_repair: true))
  depot
}

// Opens the form, and fills it in so that it would be saved.
fn filled_in(depot: Depot, form: Form) -> BrowserTab {
  (address, clicks, entries): (Text, List<Text>, List<(Str, Str)>) = match form {
    :check_in => ("/check-in", [], [("Crate", "S1"), ("Model", "XO"), ("Serial number", "A1")])
    :take_out => ("/laptops/{d}", ["Take out the screen"], [("Crate", "S1")])
    :delivery => ("/loose-parts", [], [("Type", "Small"), ("How many", "2"), ("Crate", "S1")])
  }

  tab = depot.ana.open_tab(address)
  for target in clicks { tab.click(target) }
  for (field, text) in entries { tab.type(field, text) }
  tab
}

// It changes when any of the forms is saved.
fn records(depot: Depot) -> (List<inventory.LaptopRow>, Int) {
  (
    depot.ana.send(Server.inventory.list(Query {})).rows,
    depot.ana.send(Server.deliveries.list(Query {})).total,
  )
}

test "Enter with Shift or Ctrl doesn't save a check-in, a take-out or a delivery" with test_tabs {
  (form, field, typed): (Form, Str, Str) =
    each((:check_in, "Serial number", "A1"), (:take_out, "Crate", "S1"), (:delivery, "Crate", "S1"))
  play(() => {
    depot = depot_with_wreck()
    (tab, before) = (filled_in(depot, form), records(depot))
    for key in ["shift+enter", "ctrl+enter"] {
      tab.press_in(field, key)
      expect records(depot) == before and tab.value(field) == typed
    }

    tab.click(form.button)
    expect records(depot) != before
  })
}
