// Follows the example in README.md, step by step.
import test_tabs { css }
import server/scenarios
import ./account { signed_in }
import ./main { play }

test "the example takes an empty depot to a laptop that's sent back" with scenarios, test_tabs {
  play(() => {
    tab = signed_in("admin").open_tab("/")
    for target in ["Models", "Add a model"] { tab.click(target) }
    for field in ["Name", "Screen", "Keyboard", "Battery", "Storage"] { tab.type(field, "XO") }
    tab.click("Save")

    tab.click("Check in")
    for (field, text) in [("Crate", "C1"), ("Model", "XO"), ("Serial number", "A1")] {
      tab.type(field, text)
    }

    save = "Save and check in the next"
    for target in ["Screen: Faulty", "Its storage has been wiped", save] { tab.click(target) }
    tab.type("Serial number", "D1")
    for target in ["Keyboard: Faulty", "Battery: Missing", save] { tab.click(target) }

    tab.click("Bench list")
    expect tab.texts(css(".offer .laptop a")) == ["A1"]
    expect tab.texts(css(".route")) == ["Screen from D1"]
    tab.click("Claim A1")
    expect tab.texts(css(".step")) == ["Take the screen from D1"]
    expect tab.texts(css(".ticket small")) == ["XO in crate C1"]
    for target in ["Finish the repair", "It's repaired", "Laptops"] { tab.click(target) }
    expect tab.texts(css("tbody .serial")) == ["D1", "A1"]
    expect tab.texts(css("tbody .badge")) == ["For parts", "Ready to go"]

    for target in ["A1", "Send back", "Send"] { tab.click(target) }
    expect tab.texts(css(".standing .badge")) == ["Sent back"]
  })
}
