// When a field looks wrong, in the forms other than check-in's.
import test_tabs { css }
import server/scenarios
import ./depot { looks_right, open_depot, red }
import ./fixtures { with_faults }
import ./main { play }

with scenarios

test "in a correction, an empty crate is only marked once someone tries to save it" with test_tabs {
  play(() => {
    depot = open_depot(share_screens: false)
    a = depot.add("A", with_faults([]))
    tab = depot.ana.open_tab("/laptops/{a}/edit")
    tab.type("Crate", "")
    tab.press("tab")
    expect looks_right(tab)

    tab.click("Save")
    expect tab.count(css(red)) == 1 and tab.attribute("Crate", "aria-invalid") == "true"
    expect tab.texts(css(".field-error")) == ["Name the crate, in up to 40 characters."]
    expect depot.details(a).crate == "C1"
  })
}

// These stay on the screen once they're saved.
type LastingForm = delivery | write_off | invitation | password

test "no field is red after a form is saved" with test_tabs {
  form: LastingForm = each(:delivery, :write_off, :invitation, :password)
  play(() => {
    depot = open_depot()
    (address, entries, button): (Text, List<(Str, Str)>, Str) = match form {
      :delivery => (
        "/loose-parts",
        [("Type", "Small"), ("How many", "2"), ("Crate", "S1")],
        "Record the delivery",
      )
      :write_off => (
        "/loose-parts/{depot.deliver(:screen, 2)}",
        [("How many", "1"), ("Reason", "Lost")],
        "Write off",
      )
      :invitation =>
        ("/people", [("Their name", "ann"), ("Their email", "ann@example.com")], "Invite")
      :password => (
        "/account",
        [("Current password", "a-password"), ("New password", "another-password")],
        "Change password",
      )
    }

    tab = depot.elena.open_tab(address)
    tab.click(button)
    expect not looks_right(tab)
    for (field, text) in entries { tab.type(field, text) }
    tab.click(button)
    expect entries.all(((field, _)) => tab.value(field) == "") and looks_right(tab)
  })
}
