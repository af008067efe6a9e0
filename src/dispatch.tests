import calls { Edit, Seen }
import test_tabs { css }
import server/scenarios
import ./depot { claiming, fine, one, stocked_depot, stuck, wreck }
import ./fixtures { with_faults }
import ./laptops
import ./main { play }

with scenarios

test "laptops that work are sent back, one at a time or several together" with test_tabs {
  play(() => {
    depot = stocked_depot()
    depot.repair(one, [:screen])
    tab = depot.bruno.open_tab("/laptops/{depot.add("GOOD", with_faults([]))}")
    tab.click("Send back")
    tab.click("Send")
    expect tab.is_visible("Sent back") and not tab.is_visible("Edit")

    tab.visit("/laptops")
    for button in ["Select ONE", "Select FINE", "Send back", "Send"] { tab.click(button) }
    expect not tab.is_visible("Send back")
    tab.visit("/laptops?filter=status:sent_back")
    expect tab.texts(css("tbody .serial")) == ["GOOD", "FINE", "ONE"]
  })
}

test "one laptop that's broken, on a bench or unwiped stops the whole lot" {
  play(() => {
    depot = stocked_depot()
    unwiped = depot.add("UNWIPED", with_faults([], is_wiped: false))
    _ = depot.ana.send(claiming(one, [:screen]))
    for id in [one, wreck, stuck, unwiped] {
      expect depot.ana.send(Server.dispatch.send_back([fine, id])) fails e
        and e.message.ends_with("so nothing was sent back.")
    }

    expect depot.status(fine) == :ready
  })
}

test "a laptop that has left keeps its record, and gets a new one if it returns" {
  play(() => {
    depot = stocked_depot()
    depot.ana.send(Server.dispatch.send_back([fine]))
    record = depot.sheet(fine).record
    refusal = "FINE has already been sent back."
    expect depot.ana.send(
      Server.laptops.update(fine, Edit.of(record.details, record.details))
    ) fails e and e.message == refusal
    expect depot.elena.send(Server.laptops.remove(Seen.of(record))) fails e and e.message == refusal
    expect depot.add("FINE", with_faults([:battery])) != fine
  })
}
