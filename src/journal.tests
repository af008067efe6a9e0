import test_tabs { css }
import server/scenarios
import ./depot { spare, stocked_depot, two }
import ./main { play }
import ./dispatch

with scenarios

test "a laptop's history says who did what, with the newest first" with test_tabs {
  play(() => {
    depot = stocked_depot()
    tab = depot.bruno.open_tab("/")
    for button in ["Claim TWO", "Release", "Release it", "Edit", "Its storage has been wiped"] {
      tab.click(button)
    }

    tab.type("Crate", "C9")
    for button in ["Save", "Bench list", "Claim TWO", "Finish the repair", "It's repaired"] {
      tab.click(button)
    }

    depot.elena.send(Server.dispatch.send_back([two]))

    tab.visit("/laptops/{two}")
    expect tab.texts(css(".history .deed")) == [
      "elena sent it back to school",
      "bruno finished its repair",
      "bruno claimed its repair",
      "bruno marked its storage as wiped",
      "bruno corrected its record",
      "bruno released its repair",
      "bruno claimed its repair",
      "ana checked it in",
    ]

    tab.visit("/laptops/{spare}")
    for button in ["Edit", "Screen: Missing", "Save"] { tab.click(button) }
    expect tab.texts(css(".history .deed")) == [
      "bruno found the screen missing",
      "bruno used its battery in a repair",
      "bruno used its keyboard in a repair",
      "ana marked its storage as wiped",
      "ana checked it in",
    ]
  })
}
