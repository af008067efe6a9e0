import calls { Edit, Seen }
import test_tabs { css }
import server/scenarios
import ./bad_parts
import ./depot { claiming, open_depot, spare, stocked_depot, taking_out, two, writing_off }
import ./dispatch
import ./fixtures { with_faults, wrecked }
import ./inventory
import ./laptops
import ./main { play }

with scenarios

test "a laptop's history says who did what, with the newest first" with test_tabs {
  play(() => {
    depot = stocked_depot()
    tab = depot.bruno.open_tab("/")
    for button in ["Claim TWO", "Release", "Release it", "Edit", "Its storage has been wiped"] {
      tab.click(button)
    }

    tab.type("Crate", "C9")
    for button in ["Save", "Bench list", "Claim TWO", "Finish the repair", "It's repaired"] {
      tab.click(button)
    }

    depot.elena.send(Server.dispatch.send_back([two]))

    tab.visit("/laptops/{two}")
    expect tab.texts(css(".history .deed")) == [
      "elena sent it back to school",
      "bruno finished its repair",
      "bruno claimed its repair",
      "bruno marked its storage as wiped",
      "bruno corrected its record",
      "bruno released its repair",
      "bruno claimed its repair",
      "ana checked it in",
    ]

    tab.visit("/laptops/{spare}")
    for button in ["Edit", "Screen: Missing", "Save"] { tab.click(button) }
    expect tab.texts(css(".history .deed")) == [
      "bruno found the screen missing",
      "bruno used its battery in a repair",
      "bruno used its keyboard in a repair",
      "ana marked its storage as wiped",
      "ana checked it in",
    ]
  })
}

test "a delivery's history says who did what, and links to each laptop that's still on record"
    with test_tabs {
  play(() => {
    depot = open_depot()
    (screens, batteries) = (depot.deliver(:screen, 5), depot.deliver(:battery, 1))
    b = depot.add("B", with_faults([:screen, :battery]))
    _ = depot.bruno.send(claiming(b, [:screen, :battery]))
    _ = depot.elena.send(Server.bad_parts.report(depot.seen_claim(b), :screen, :faulty))
    _ = depot.bruno.send(Server.bad_parts.report(depot.seen_claim(b), :battery, :missing))
    depot.elena.send(
      Server.laptops.remove(Seen.of(depot.elena.send(Server.inventory.sheet(b)).record))
    )

    a = depot.add("A", with_faults([:screen]))
    _ = depot.ana.send(claiming(a, [:screen]))
    depot.elena.send(writing_off(screens, 1, so_far: 1))
    depot.finish(a)
    depot.hold_back(a, with_faults([:keyboard]))

    gone = "a laptop that has since been removed"
    tab = depot.ana.open_tab("/loose-parts/{batteries}")
    expect tab.texts(css(".deed")) == [
      "bruno wrote off one that is missing, which was promised to {gone}",
      "bruno promised one to {gone}",
      "ana recorded the delivery",
    ]

    tab.visit("/loose-parts/{screens}")
    expect tab.texts(css(".deed")) == [
      "ana fitted one in A",
      "elena wrote off 1: Lost",
      "ana promised one to A",
      "bruno freed the one that was promised to {gone}",
      "elena promised one to {gone}",
      "elena wrote off one that is faulty, which was promised to {gone}",
      "bruno promised one to {gone}",
      "ana recorded the delivery",
    ]
    tab.click(css(".history li:first-child a"))
    expect tab.address() == "/laptops/{a}"
  })
}

test "a take-out is one entry in each history, and the delivery's outlasts the laptop"
    with test_tabs {
  play(() => {
    depot = open_depot()
    _ = depot.deliver(:screen, 1)
    d = depot.add("D", wrecked)
    battery = depot.ana.send(taking_out(d, :battery, crate: "B1"))
    _ = depot.bruno.send(taking_out(d, :storage))
    tab = depot.elena.open_tab("/laptops/{d}")
    for button in ["Edit", "Screen: Missing", "Save"] { tab.click(button) }
    expect tab.texts(css(".deed")) == [
      "elena found the screen missing",
      "bruno took its storage out, to crate S1",
      "ana took its battery out, to crate B1",
      "ana marked its storage as wiped",
      "ana checked it in",
    ]

    tab.click("crate B1")
    expect tab.address() == "/loose-parts/{battery}"
    expect tab.texts(css(".deed")) == ["ana took it out of D"]

    for button in ["D", "Remove", "Remove it"] { tab.click(button) }
    tab.visit("/loose-parts/{battery}")
    expect tab.texts(css(".stats dd")) == ["1", "0", "0", "0"]
    expect tab.texts(css(".deed")) == ["ana took it out of a laptop that has since been removed"]
  })
}

test "writing off a part that was taken out adds nothing to its laptop's history" {
  play(() => {
    depot = open_depot()
    d = depot.add("D", wrecked)
    id = depot.ana.send(taking_out(d, :screen))
    before = depot.ana.send(Server.inventory.history(d))
    depot.elena.send(writing_off(id, 1))
    expect depot.ana.send(Server.inventory.history(d)) == before
  })
}
