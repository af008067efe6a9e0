import test_tabs { css }
import server/scenarios
import ./depot { open_depot, with_faults }
import ./main { play }

with scenarios

test "shortages count what's lacking after the proposals, and say what to wipe" with test_tabs {
  play(() => {
    depot = open_depot()
    tab = depot.ana.open_tab("/shortages")
    expect tab.is_visible("No laptop is waiting for parts.")

    // A gets the only spare keyboard. There's a battery for C, so it's only short of a keyboard.
    for serial in ["A", "B"] { _ = depot.add(serial, with_faults([:keyboard])) }
    _ = depot.add("C", with_faults([:keyboard, :battery]))
    _ = depot.add("DEAD-XO", with_faults([], is_wiped: false, is_beyond_repair: true))
    _ = depot.add("D", with_faults([:storage]), model_id: depot.mg)
    _ = depot.add("WORKS", with_faults([], is_wiped: false), model_id: depot.mg)
    for serial in ["DEAD-1", "DEAD-2"] {
      _ = depot.add(
        serial,
        with_faults([], is_wiped: false, is_beyond_repair: true),
        model_id: depot.mg,
      )
    }

    tab.reload()
    expect tab.texts(css("article h2")) == ["Keyboard, Small", "Storage, Large"]
    expect tab.texts(css("article .badge")) == ["2 short", "1 short"]
    expect tab.texts(css(".waiting a")) == ["B", "C", "D"]
    expect tab.texts(css(".to-wipe a")) == ["DEAD-2"]

    for button in ["DEAD-2", "Mark as wiped", "It's wiped", "Shortages"] { tab.click(button) }
    expect tab.texts(css("article h2")) == ["Keyboard, Small"]
  })
}

test "nobody is sent to wipe a working laptop for its storage" {
  play(() => {
    depot = open_depot()
    _ = depot.add("A", with_faults([:storage]))
    _ = depot.add("WORKS", with_faults([], is_wiped: false))
    expect depot.ana.send(Server.shortages.list()).map(it => it.to_wipe.size) == [0]
  })
}
