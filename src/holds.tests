import calls { Edit, ExportCall, Seen }
import tasks
import test_tabs { css }
import server/scenarios { kill, start, wait }
import ../share/condition { Condition }
import ../share/parts { Part, PerPart, Sources }
import ./bench
import ./depot { Depot, claiming, correct, holding, open_depot }
import ./dispatch
import ./fixtures { with_faults, wrecked, wrecked_with }
import ./inventory
import ./laptops { LaptopDetails }
import ./main { play }
import ./repairs
import ./shortages

with scenarios

const a = 1
const d = 2

// Ana has replaced A's storage with that of D, which is beyond repair and has a faulty screen.
fn repaired_depot() -> Depot {
  depot = open_depot()
  _ = depot.add("A", with_faults([:storage]))
  _ = depot.add("D", wrecked_with([:screen]))
  depot.repair(a, [:storage])
  depot
}

fn deeds(depot: Depot, id: Int) -> List<Text> {
  depot.ana.send(Server.inventory.history(id)).map(it => "{it.who} {it.event.words()}")
}

test "replacement storage that turns out unwiped doesn't leave until it's wiped" with test_tabs {
  play(() => {
    depot = repaired_depot()
    tab = depot.bruno.open_tab("/laptops/{a}")
    for button in ["Hold back", "Its storage has been wiped", "Hold it back"] { tab.click(button) }
    expect tab.texts(css(".standing .badge")) == ["Needs wiping"]
    expect depot.ana.send(Server.dispatch.send_back([a])) fails e
      and e.message == "A has been held back and hasn't been wiped, so nothing was sent back."

    for button in ["Mark as wiped", "It's wiped"] { tab.click(button) }
    expect tab.texts(css(".standing .badge")) == ["Ready to go"]
    depot.ana.send(Server.dispatch.send_back([a]))
    tab.visit("/laptops/{d}")
    expect tab.texts(css(".parts .state")) == ["faulty", "works", "works", "given to A"]
  })
}

// The rules only judge what's recorded, so they'd all be kept by an app that refused bad news.
test "whatever is wrong with a laptop that's ready to go, anyone can record it, and it then stays" (
  was_replaced: PerPart<Bool>,
  found: Condition,
) with test_tabs {
  set_time_limit(5m)
  if found == with_faults([]) { return }
  play(() => {
    (depot, faults) = (open_depot(), Part.all.filter(part => was_replaced.get(part)))
    _ = depot.add("A", with_faults(faults))
    _ = depot.add("D", wrecked)
    if not faults.is_empty() { depot.repair(a, faults) }

    tab = depot.bruno.open_tab("/laptops/{a}")
    expect tab.texts(css(".standing .badge")) == ["Ready to go"]
    tab.click(if tab.is_visible("Hold back") { "Hold back" } else { "Edit" })
    for part in Part.all { tab.click("{part.label}: {found.parts.get(part).label}") }
    if not found.is_wiped { tab.click("Its storage has been wiped") }
    if found.is_beyond_repair {
      tab.click("It's beyond repair (dead mainboard or broken case)")
    }

    tab.click(css("form .primary"))

    expect depot.details(a).condition == found
    expect depot.ana.send(Server.dispatch.send_back([a])) fails e
      and e.message.ends_with("so nothing was sent back.")
  })
}

test "a laptop that's held back is repaired again, and is still one laptop" with test_tabs {
  play(() => {
    depot = repaired_depot()
    depot.hold_back(a, with_faults([:keyboard]))
    expect depot.proposed() == ["A: keyboard from D"]
    tab = depot.ana.open_tab("/")
    expect tab.texts(css(".stats dd")) == ["1", "0", "0", "1"]

    depot.repair(a, [:keyboard])
    tab.reload()
    expect tab.texts(css(".stats dd")) == ["0", "0", "0", "2"]
    tab.visit("/laptops?sort=serial")
    expect tab.texts(css("tbody .badge")) == ["Ready to go", "For parts"]
    tab.click("D")
    expect tab.texts(css(".parts .state")) == ["faulty", "given to A", "works", "given to A"]
    tab.click(css(".parts li:last-child a"))
    expect tab.texts(css(".history .deed")) == [
      "ana finished its repair",
      "ana claimed its repair",
      "bruno held it back: keyboard faulty",
      "ana finished its repair",
      "ana claimed its repair",
      "ana marked its storage as wiped",
      "ana checked it in",
    ]

    depot.hold_back(a, wrecked_with([:battery, :storage], is_wiped: false))
    expect deeds(depot, a)[0]
      == "bruno held it back: battery faulty, storage faulty, storage not wiped, beyond repair"
    expect depot.ana.send(Server.bench.list("", 1)).totals.repaired == 2
  })
}

test "a hold frees no part, and the laptop keeps its serial number and its record" {
  play(() => {
    depot = repaired_depot()
    depot.hold_back(a, with_faults([:storage]))
    expect depot.status(a) == :waiting
    cards = depot.ana.send(Server.shortages.list())
    expect cards.map(it => (it.part, it.short, it.waiting.map(tag => tag.id)))
      == [(:storage, 1, [a])]
    expect depot.add("a", with_faults([])) fails e and e.message.contains("already checked in")
    for id in [a, d] {
      sheet = depot.elena.send(Server.inventory.sheet(id))
      expect not sheet.may_remove
      expect depot.elena.send(Server.laptops.remove(Seen.of(sheet.record))) fails e
        and e.message.contains("its record has to stay")
    }

    // Though D could now be fixed with A's screen, it has given a part.
    correct(depot, d, it => { it.condition.is_beyond_repair = false })
    expect depot.proposed().is_empty() and depot.status(d) == :for_parts
  })
}

test "a laptop that's held back may give parts, and then isn't repaired again" {
  play(() => {
    depot = repaired_depot()
    b = depot.add("B", with_faults([:screen]))
    expect depot.status(b) == :waiting
    depot.hold_back(a, wrecked)
    expect depot.status(a) == :for_parts and depot.proposed() == ["B: screen from A"]

    depot.repair(b, [:screen])
    correct(depot, a, it => { it.condition = with_faults([:keyboard]) })
    expect depot.status(a) == :for_parts and depot.proposed().is_empty()
  })
}

test "a laptop that's held back counts as the latest to arrive, even once it's corrected"
    with test_tabs {
  play(() => {
    depot = repaired_depot()
    _ = depot.add("B", with_faults([:keyboard]))
    expect depot.proposed() == ["B: keyboard from D"]
    depot.hold_back(a, with_faults([:keyboard]))
    correct(depot, a, it => { it.crate = "C9" })
    expect depot.proposed() == ["B: keyboard from D"] and depot.status(a) == :waiting

    _ = depot.add("C", with_faults([:keyboard]))
    expect depot.ana.send(Server.shortages.list())[0].waiting.map(it => it.serial) == ["A", "C"]
    tab = depot.ana.open_tab("/laptops")
    expect tab.texts(css("tbody .serial")) == ["C", "A", "B", "D"]
    expect tab.texts(css("tbody td.wide-only")) == ["5", "4", "3", "2"]
    tab.click("Arrival")
    expect tab.texts(css("tbody .serial")) == ["D", "B", "A", "C"]
  })
}

test "only a repaired laptop that's still here is held back, and only if something is wrong" {
  play(() => {
    depot = repaired_depot()
    (on_bench, fine) = (depot.add("B", with_faults([:keyboard])), depot.add("F", with_faults([])))
    offered = depot.add("P", with_faults([:battery]))
    _ = depot.ana.send(claiming(on_bench, [:keyboard]))
    ids = [a, d, on_bench, fine, offered]
    before = ids.map(id => (depot.sheet(id), deeds(depot, id)))
    expect depot.status(offered) == :proposed

    for laptop_id in [d, on_bench, fine, offered] {
      claimed = depot.ana.send(Server.tickets.for_laptop(laptop_id))?.claimed
        else Claim { laptop_id, claimed_at: Moment.epoch(), sources: Sources.by(_ => none) }
      expect depot.ana.send(holding(Seen.of(claimed), with_faults([:screen]))) fails e
        and e.message.ends_with("hasn't been repaired, so it can't be held back.")
    }

    expect depot.hold_back(a, with_faults([])) fails e
      and e.message.starts_with("A can only be held back if")
    expect ids.map(id => (depot.sheet(id), deeds(depot, id))) == before

    depot.ana.send(Server.dispatch.send_back([a]))
    expect depot.hold_back(a, with_faults([:screen])) fails e
      and e.message == "A has already been sent back."
    expect depot.status(a) == :sent_back
  })
}

test "a hold outlasts a restart, and a correction undoes it" {
  play(() => {
    depot = repaired_depot()
    depot.hold_back(a, with_faults([:keyboard]))
    kill()
    start([])
    expect depot.proposed() == ["A: keyboard from D"]
    correct(depot, a, it => { it.condition.parts.keyboard = :working })
    expect depot.status(a) == :ready
    depot.ana.send(Server.dispatch.send_back([a]))
  })
}

test "a correction that a repaired laptop can't have says to hold it back" {
  play(() => {
    depot = repaired_depot()
    before = depot.sheet(a)
    for change in 0..4 {
      expect correct(depot, a, it => match change {
        0 => it.condition.parts.keyboard = :faulty
        1 => it.condition.is_wiped = false
        2 => it.condition.is_beyond_repair = true
        else => it.model_id = depot.mg
      }) fails e and e.message.ends_with("hold it back.")
    }

    expect depot.sheet(a) == before
  })
}

test "a refusal doesn't take a laptop's earlier repair for a later one, or for one that was released" {
  play(() => {
    depot = repaired_depot()
    earlier = depot.seen_claim(a)
    depot.hold_back(a, with_faults([:keyboard]))
    expect depot.elena.send(Server.repairs.release(earlier)) fails e
      and e.message == "That repair has been finished or released."

    _ = depot.ana.send(claiming(a, [:keyboard]))
    expect correct(depot, d, it => { it.condition.is_wiped = false }) fails e
      and e.message.ends_with(
        "part of the finished repair of A. If A still has that storage, untick its box."
      )
    expect correct(depot, d, it => { it.condition.parts.keyboard = :faulty }) fails e
      and e.message.contains("ana's repair of A, which has to be released")
  })
}

// ## The page

test "only a repaired laptop that's still here has the button, or the form" with test_tabs {
  play(() => {
    depot = repaired_depot()
    (on_bench, fine) = (depot.add("B", with_faults([:keyboard])), depot.add("F", with_faults([])))
    _ = depot.ana.send(claiming(on_bench, [:keyboard]))
    tab = depot.bruno.open_tab("/")
    for id in [a, d, on_bench, fine] {
      tab.visit("/laptops/{id}")
      expect tab.is_visible("Hold back") == (id == a)
    }

    tab.visit("/laptops/{fine}/hold-back")
    expect tab.is_visible("F hasn't been repaired, so it can't be held back.")
    depot.ana.send(Server.dispatch.send_back([a]))
    tab.visit("/laptops/{a}")
    expect not tab.is_visible("Hold back")
  })
}

test "the form starts as the repair left it, and says why that can't be saved" with test_tabs {
  play(() => {
    depot = open_depot()
    var arrived = with_faults([:screen], is_wiped: false)
    arrived.parts.storage = :missing
    details = LaptopDetails {
      serial: "A",
      model_id: depot.xo,
      crate: "C7",
      condition: arrived,
      note: "Dented",
    }

    _ = depot.ana.send(Server.laptops.check_in(details))
    _ = depot.add("D", wrecked)
    depot.repair(a, [:screen, :storage])

    tab = depot.bruno.open_tab("/laptops/{a}/hold-back")
    expect Part.all.all(part => tab.is_checked("{part.label}: Works"))
    expect tab.is_checked("Its storage has been wiped")
    tab.click("Hold it back")
    expect tab.has_text(css("form"), "A can only be held back if a part is faulty or missing")

    for button in ["Battery: Missing", "Hold it back"] { tab.click(button) }
    expect tab.texts(css(".parts .state")) == ["works", "works", "missing", "works"]
    expect tab.texts(css(".history .deed"))[..2]
      == ["bruno held it back: battery missing", "ana finished its repair"]
    expect not tab.is_visible("Hold back")
    saved = depot.details(a)
    expect LaptopDetails { ..saved, condition: arrived } == details
  })
}

// ## Screens that are out of date, and races

test "a hold doesn't mark storage as wiped by accident, and says who did on purpose"
    with test_tabs {
  play(() => {
    depot = repaired_depot()
    depot.hold_back(a, with_faults([:keyboard]))
    depot.repair(a, [:keyboard])
    late = holding(depot.seen_claim(a), with_faults([:battery]))
    correct(depot, a, it => { it.condition.is_wiped = false })
    expect depot.ana.send(late) fails e and e.message.contains("changed")
    expect depot.status(a) == :needs_wiping

    tab = depot.ana.open_tab("/laptops/{a}")
    tab.click("Hold back")
    expect not tab.is_checked("Its storage has been wiped")
    for button in ["Battery: Faulty", "Its storage has been wiped", "Hold it back"] {
      tab.click(button)
    }

    expect deeds(depot, a)[..2]
      == ["ana marked its storage as wiped", "ana held it back: battery faulty"]
  })
}

test "the second person to hold it back is told why they can't" with test_tabs {
  play(() => {
    depot = repaired_depot()
    late = holding(depot.seen_claim(a), with_faults([:keyboard]))
    tab = depot.ana.open_tab("/laptops/{a}/hold-back")
    tab.click("Keyboard: Faulty")
    depot.hold_back(a, with_faults([:keyboard]))
    wait(5s)
    refusal = "A has already been held back, and hasn't been repaired since."
    expect tab.is_visible(refusal)
    expect depot.ana.send(late) fails e and e.message == refusal

    depot.repair(a, [:keyboard])
    expect depot.ana.send(late) fails e
      and e.message == "A has been repaired again since you looked at it."
    expect depot.status(a) == :ready
  })
}

test "a hold whose reply is lost is saved once, and ends on the laptop's screen" with test_tabs {
  play(() => {
    depot = repaired_depot()
    tab = depot.bruno.open_tab("/laptops/{a}/hold-back")
    tab.click("Keyboard: Faulty")
    tab.set_network(:lost_reply(1))
    tab.click("Hold it back")
    wait(1m)
    expect deeds(depot, a).count(it => it.contains("held it back")) == 1
    expect tab.texts(css(".standing .badge")) == ["Can be fixed"]
  })
}

test "if it's held back just as it's sent back, or held back by another, only one is saved" {
  set_time_limit(5m)
  is_sending = each(true, false)
  play(() => {
    depot = repaired_depot()
    seen = depot.seen_claim(a)
    simulate(only: [], () => {
      statuses = tasks.map_index(2, i => match i {
        0 => depot.bruno.post_call(holding(seen, with_faults([:screen]))).status()
        _ if is_sending => depot.ana.post_call(Server.dispatch.send_back([a])).status()
        else => depot.ana.post_call(holding(seen, with_faults([:battery]))).status()
      })

      expect statuses.sorted() == [200, 400]
      sheet = depot.sheet(a)
      expect (sheet.status, sheet.record.details.condition.faults()) == match statuses[0] {
        200 => (:waiting, [:screen])
        _ if is_sending => (:sent_back, [:storage])
        else => (:proposed, [:battery])
      }
    })
  })
}
