// Checking in one laptop after another, without waiting for the network.
import test_tabs { BrowserTab }
import server/scenarios { wait }
import ./depot { Depot, open_depot }
import ./inventory
import ./main { play }

with scenarios

const save = "Save and check in the next"

fn fill_in(tab: BrowserTab, serial: Str, model: Str, crate: Str) {
  tab.type("Crate", crate)
  tab.type("Model", model)
  tab.type("Serial number", serial)
}

// The serial number, the model and the crate that it was saved with.
fn saved(depot: Depot, id: Int) -> Text {
  sheet = depot.ana.send(Server.inventory.sheet(id))
  "{sheet.record.details.serial} {sheet.model} {sheet.record.details.crate}"
}

test "the crate and the model carry over to a serial number that's typed during the save"
    with test_tabs {
  is_first = each(false, true)
  play(() => {
    depot = open_depot()
    tab = depot.ana.open_tab("/check-in")
    if not is_first {
      fill_in(tab, "S1", "XO", "C1")
      tab.click(save)
    }

    fill_in(tab, "S2", "MG", "C2")
    tab.click("Its storage has been wiped")
    tab.set_network(:late_request(3s))
    tab.click(save)
    tab.type("Serial number", "S3")
    wait(5s)
    expect ["Serial number", "Crate"].map(it => tab.value(it)) == ["S3", "C2"]
    expect tab.value("Model") == depot.mg and not tab.is_checked("Its storage has been wiped")

    tab.click(save)
    expect saved(depot, if is_first { 2 } else { 3 }) == "S3 MG C2"
  })
}

test "a crate that's half typed when the reply comes can be finished" with test_tabs {
  play(() => {
    depot = open_depot()
    tab = depot.ana.open_tab("/check-in")
    fill_in(tab, "S1", "XO", "C1")
    tab.set_network(:late_request(3s))
    tab.click(save)
    tab.type("Crate", "C")
    wait(5s)
    tab.press("2")
    expect ["Serial number", "Crate"].map(it => tab.value(it)) == ["", "C2"]
  })
}
