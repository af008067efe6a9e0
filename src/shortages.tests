import random
import test_tabs { BrowserTab, css }
import unicode
import server/backend { fake_user }
import server/scenarios
import ../share/condition { Condition }
import ./bench
import ./depot { Depot, claiming, open_depot }
import ./fixtures { model, put_model, with_faults, wrecked_with }
import ./main { play }
import ./models
import ./standing { part_state, status_of }
import ./state { Laptop, Repair }

with scenarios

test "shortages count what's lacking after the proposals, and say what to wipe" with test_tabs {
  play(() => {
    depot = open_depot()
    tab = depot.ana.open_tab("/shortages")
    expect tab.is_visible("No laptop is waiting for parts.")

    // A gets the only spare keyboard. There's a battery for C, so it's only short of a keyboard.
    for serial in ["A", "B"] { _ = depot.add(serial, with_faults([:keyboard])) }
    _ = depot.add("C", with_faults([:keyboard, :battery]))
    _ = depot.add("DEAD-XO", wrecked_with([], is_wiped: false))
    _ = depot.add("D", with_faults([:storage]), model_id: depot.mg)
    _ = depot.add("WORKS", with_faults([], is_wiped: false), model_id: depot.mg)
    for serial in ["DEAD-1", "DEAD-2"] {
      _ = depot.add(serial, wrecked_with([], is_wiped: false), model_id: depot.mg)
    }

    tab.reload()
    expect tab.texts(css("article h2")) == ["Keyboard, Small", "Storage, Large"]
    expect tab.texts(css("article .badge")) == ["2 short", "1 short"]
    expect tab.texts(css(".waiting a")) == ["B", "C", "D"]
    expect tab.texts(css(".to-wipe a")) == ["DEAD-2"]

    for button in ["DEAD-2", "Mark as wiped", "It's wiped", "Shortages"] { tab.click(button) }
    expect tab.texts(css("article h2")) == ["Keyboard, Small"]
  })
}

test "nobody is sent to wipe a working laptop for its storage" {
  play(() => {
    depot = open_depot()
    _ = depot.add("A", with_faults([:storage]))
    _ = depot.add("WORKS", with_faults([], is_wiped: false))
    expect depot.ana.send(Server.shortages.list()).map(it => it.to_wipe.size) == [0]
  })
}

// Gives a line for each card, with its heading, its figures and the laptops that it names.
fn cards(tab: BrowserTab) -> List<Text> {
  tab.visit("/shortages")
  List.filled_by(tab.count(css("article")), index => {
    card = "article:nth-child({index + 1})"
    ["h2", ".badge", ".spare", ".waiting a", ".to-wipe a"]
      .map(piece => tab.texts(css("{card} {piece}")).join(" "))
      .filter(text => not text.is_empty())
      .join(" | ")
  })
}

// A1 to A5 each need a screen and a battery. Only the screen works in each of the wrecks.
fn depot_with_spare_screens(wrecks: Int) -> Depot {
  depot = open_depot()
  for n in 1..=5 { _ = depot.add("A{n}", with_faults([:screen, :battery])) }
  for n in 1..=wrecks {
    _ = depot.add("W{n}", wrecked_with([:keyboard, :battery, :storage]))
  }

  depot
}

test "a spare part takes one off a shortage, and doesn't hide the rest" with test_tabs {
  play(() => {
    depot = depot_with_spare_screens(1)
    expect depot.ana.send(Server.bench.list("", 1)).offers.is_empty()
    expect cards(depot.ana.open_tab("/")) == [
      "Battery, Small | 5 short | A1 A2 A3 A4 A5",
      "Screen, Small | 4 short | 5 needed, 1 spare | A1 A2 A3 A4 A5",
    ]
  })
}

test "a part has no card once there are enough spares" with test_tabs {
  play(() => {
    tab = depot_with_spare_screens(each(5, 6)).ana.open_tab("/")
    expect cards(tab) == ["Battery, Small | 5 short | A1 A2 A3 A4 A5"]
  })
}

test "a part isn't spare once it's proposed, promised or given" with test_tabs {
  play(() => {
    depot = depot_with_spare_screens(1)
    id = depot.add("C", with_faults([:screen]))
    tab = depot.ana.open_tab("/")
    expect tab.texts(css(".moves .route")) == ["Screen from W1"]
    none_spare: List<Text> = [
      "Screen, Small | 5 short | A1 A2 A3 A4 A5",
      "Battery, Small | 5 short | A1 A2 A3 A4 A5",
    ]
    expect cards(tab) == none_spare
    _ = depot.ana.send(claiming(id, [:screen]))
    expect cards(tab) == none_spare
    depot.finish(id)
    expect cards(tab) == none_spare
  })
}

test "a part inside a waiting laptop isn't spare" with test_tabs {
  play(() => {
    depot = open_depot()
    _ = depot.add("A", with_faults([:screen, :battery]))
    _ = depot.add("B", with_faults([:keyboard, :battery]))
    expect cards(depot.ana.open_tab("/")) == [
      "Battery, Small | 2 short | A B",
      "Screen, Small | 1 short | A",
      "Keyboard, Small | 1 short | B",
    ]
  })
}

test "storage is spare once it's wiped, and only as much as is short is to be wiped"
    with test_tabs {
  play(() => {
    depot = open_depot()
    for n in 1..=3 { _ = depot.add("S{n}", with_faults([:storage, :battery])) }
    for n in 1..=4 {
      found = wrecked_with([:screen, :keyboard, :battery], is_wiped: n == 1)
      _ = depot.add("D{n}", found)
    }

    tab = depot.ana.open_tab("/")
    batteries = "Battery, Small | 3 short | S1 S2 S3"
    expect cards(tab)
      == [batteries, "Storage, Small | 2 short | 3 needed, 1 spare | S1 S2 S3 | D4 D3"]
    for button in ["D4", "Mark as wiped", "It's wiped"] { tab.click(button) }
    expect cards(tab) == [batteries, "Storage, Small | 1 short | 3 needed, 2 spare | S1 S2 S3 | D3"]
  })
}

test "tied cards go by the names of their types, whatever their capitals" with test_tabs {
  play(() => {
    depot = open_depot()
    ids = ["NVMe", "mSATA", "eMMC 32"].map(it => depot.elena.send(Server.models.add(model(it, it))))
    for i, model_id in ids {
      _ = depot.add("A{i}", with_faults([:storage]), model_id: model_id)
    }

    tab = depot.ana.open_tab("/shortages")
    expect tab.texts(css("article h2")) == ["Storage, eMMC 32", "Storage, mSATA", "Storage, NVMe"]

    _ = depot.add("B", with_faults([:storage]), model_id: ids[0])
    tab.reload()
    expect tab.texts(css("article h2")) == ["Storage, NVMe", "Storage, eMMC 32", "Storage, mSATA"]

    tab.visit("/loose-parts")
    tab.type("Type", "m")
    expect tab.texts(css("[role=option] small")) == ["eMMC 32", "mSATA", "NVMe", "MG, XO"]
  })
}

// These are in order. An older record may have any capitals, and characters that can't be seen.
const type_names: [Str] = ["a b", "a c", "ab", "b", "emmc 32", "msata", "nvme", "ñ a", "ñ b"]

data Spelling { has_capital: [Bool; 8], unseen: Unseen }
type Unseen = nothing | zero_width_space | outer_space | double_space

fn spelled(name: Str, spelling: Spelling) -> Text {
  var text = "", at = 0
  for c in name.chars {
    text.add(if spelling.has_capital[at] { unicode.upper("{c}") } else { "{c}" })
    at += 1
  }

  match spelling.unseen {
    :nothing => text
    :zero_width_space => "\u{200b}{text}"
    :outer_space => " {text}"
    :double_space => text.replace(" ", "  ")
  }
}

test "how the types are spelled doesn't change the order of their cards" (
  spellings: [Spelling; 9],
  seed: u32,
) {
  types = List.filled_by(type_names.size, i => spelled(type_names[i], spellings[i]))
  var db = State {}, arrivals = copy types, dice = random.new(seed)
  dice.shuffle(edit arrivals)
  for id, name in arrivals {
    put_model(edit db, name, "M{id}", name)
    condition = with_faults([:storage])
    db.laptops.insert(id, Laptop {
      serial: "L{id}",
      model_id: name,
      crate: "C1",
      condition,
      note: "",
    })
  }

  expect list(fake_user("ana"), db).map(card => card.part_type) == types
}

// ## A slow, plain model
// The claims are about the planner's stock. This counts from the statuses that the Laptops screen
// shows, so it also checks that the two screens agree.

type Progress = checked_in | claimed | finished
data Arrival { found: Condition, is_large: Bool, progress: Progress }
data Figures { part: Part, part_type: Text, short: Int, spare: Int, waiting: List<Int> }

test "the cards are what a count of the laptops gives" (arrivals: List<Arrival>) {
  db = depot_after(arrivals)
  plan = stock.planned(db)
  shown = shortages_in(db, plan.left, plan.lots_left).map(card => {
    Shortage { part, part_type, short, spare, waiting, .. } = card
    Figures { part, part_type, short, spare, waiting: waiting.map(tag => tag.id) }
  })

  all = Part.all.flat_map(part => ["large", "small"].map(size => counted(db, plan, part, size)))
  expect shown == all.filter(it => it.short > 0).sorted_by(it => -it.short)
}

// Each model's id is also the type of all its parts. A repair goes ahead if it's proposed on
// arrival.
fn depot_after(arrivals: [Arrival]) -> State {
  var db = State {}
  for size in ["large", "small"] { put_model(edit db, size, size, size) }

  for id, arrival in arrivals {
    model_id = if arrival.is_large { "large" } else { "small" }
    db.laptops.insert(id, Laptop {
      serial: "L{id}",
      model_id,
      crate: "C1",
      condition: arrival.found,
      note: "",
    })

    if arrival.progress == :checked_in { continue }
    proposals = stock.planned(db).proposals
    proposal = proposals.first_where(it => it.laptop_id == id) else continue
    db.repairs.insert(id, Repair {
      technician_id: "ana",
      sources: proposal.sources,
      claimed_at: Moment.epoch(),
      finished_at: if arrival.progress == :finished { Moment.epoch() } else { none },
    })
  }

  db
}

fn counted(db: State, plan: planner.Plan, part: Part, part_type: Str) -> Figures {
  var waiting = List<Int>(), spare = 0
  for row in db.laptops.all() {
    (id, laptop) = (row.key(), row.value())
    if laptop.model_id != part_type { continue }
    match (status_of(db, plan, id, laptop), part_state(db, id, laptop, part)) {
      (:waiting, :faulty | :missing) => waiting.push(id)
      (:for_parts, :working) if plan.proposals.all(it => it.sources.get(part)?.donor_id() != id) =>
        spare += 1
      else => {}
    }
  }

  Figures { part, part_type, short: waiting.size - spare, spare, waiting }
}
