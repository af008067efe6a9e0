// A scanner ends with Enter, and Shift may still be down from a capital.
import test_tabs { BrowserTab, css }
import extra/data_table { Query }
import server/scenarios
import ./depot { Depot, open_depot }
import ./fixtures { model, with_faults, wrecked }
import ./inventory
import ./main { play }
import ./models

with scenarios

table Form   | first_field: Str | button: Str {
  check_in   | "Crate"          | "Save and check in the next"
  correction | "Crate"          | "Save"
  hold       | "Screen: Works"  | "Hold it back"
  take_out   | "Crate"          | "Take it out"
  delivery   | "Part"           | "Record the delivery"
  model      | "Name"           | "Save"
}

const d = 1
const repaired = 2

fn depot_with_wreck() -> Depot {
  depot = open_depot()
  _ = depot.add("D", wrecked)
  depot.repair(depot.add("R", with_faults([:battery])), [:battery])
  depot
}

// Opens the form, and fills it in so that it would be saved.
fn filled_in(depot: Depot, form: Form) -> BrowserTab {
  (address, clicks, entries): (Text, List<Text>, List<(Str, Str)>) = match form {
    :check_in => ("/check-in", [], [("Crate", "S1"), ("Model", "XO"), ("Serial number", "A1")])
    :take_out => ("/laptops/{d}", ["Take out the screen"], [("Crate", "S1")])
    :correction => ("/laptops/{d}/edit", [], [("Crate", "S1")])
    :hold =>
      ("/laptops/{repaired}/hold-back", ["It's beyond repair (dead mainboard or broken case)"], [])
    :model => ("/models", ["Edit MG"], [("Name", "MG 2")])
    :delivery => ("/loose-parts", [], [("Type", "Small"), ("How many", "2"), ("Crate", "S1")])
  }

  tab = (if form == :model { depot.elena } else { depot.ana }).open_tab(address)
  for target in clicks { tab.click(target) }
  for (field, text) in entries { tab.type(field, text) }
  tab
}

// It changes when any of the forms is saved.
fn records(depot: Depot) -> (List<inventory.LaptopRow>, Int, List<models.ListedModel>) {
  (
    depot.ana.send(Server.inventory.list(Query {})).rows,
    depot.deliveries().size,
    depot.ana.send(Server.models.list()),
  )
}

test "Enter with Shift or Ctrl doesn't save a check-in, a take-out or a delivery" with test_tabs {
  (form, field, typed): (Form, Str, Str) =
    each((:check_in, "Serial number", "A1"), (:take_out, "Crate", "S1"), (:delivery, "Crate", "S1"))
  play(() => {
    depot = depot_with_wreck()
    (tab, before) = (filled_in(depot, form), records(depot))
    for key in ["shift+enter", "ctrl+enter"] {
      tab.press_in(field, key)
      expect records(depot) == before and tab.value(field) == typed
    }

    tab.click(form.button)
    expect records(depot) != before
  })
}

const most_fields = 18

const with_other_keys: [Str] = [
  "shift+enter", "ctrl+enter", "alt+enter", "meta+enter", "ctrl+shift+enter",
]

test "in any field where plain Enter doesn't save, it doesn't with another key held"
    with test_tabs {
  set_time_limit(5m)
  form: Form = each(:check_in, :take_out, :correction, :hold, :model, :delivery)
  play(() => {
    depot = depot_with_wreck()
    tab = filled_in(depot, form)
    before = records(depot)
    place = each(0..=most_fields)
    if not go_to_field(tab, form, place) { return }
    expect place < most_fields
    tab.press("enter")
    if records(depot) != before { return }
    for key in with_other_keys {
      expect go_to_field(tab, form, place)
      tab.press(key)
      expect (key, records(depot)) == (key, before)
    }

    tab.click(form.button)
    expect records(depot) != before
  })
}

// Returns false if the form hasn't that many. In a field for a type, Down goes to a suggestion.
fn go_to_field(tab: BrowserTab, form: Form, place: Int) -> Bool {
  tab.focus(form.first_field)
  for _ in 0..place {
    tab.press("tab")
    if tab.is_focused(form.button) { return false }
  }

  if tab.count(css("[role=combobox]:focus")) == 1 { tab.press("down") }
  true
}
