import random
import ../share/condition { Health }
import ./fixtures { with_faults, wrecked, wrecked_with }

fn machine(found: Condition, part_type: Str = "small") -> Machine {
  Machine {
    arrival: 0,
    condition: found,
    types: PerPart.by(_ => Text(part_type)),
    spoken_for: PerPart.by(_ => false),
  }
}

// The ids and the arrivals count from 1.
fn stock_of(machines: [Machine]) -> Stock {
  var stock = Stock()
  for index, each_one in machines {
    stock[index + 1] = Machine { ..each_one, arrival: index + 1 }
  }

  stock
}

// The ids count from 1.
fn lots_of(lots: [Lot]) -> Lots {
  var numbered = Lots()
  for index, lot in lots { numbered[index + 1] = lot }
  numbered
}

// Plans for laptops of one model, and gives a line such as "1: screen from 3" for each proposal.
fn planned(conditions: [Condition], loose: [(Part, Int)] = []) -> List<Text> {
  lots = lots_of(loose.map(((part, free)) => Lot { part, part_type: "small", free }))
  plan(stock_of(conditions.map(found => machine(found))), lots).proposals.map(proposal => {
    moves = Part.all.filter_map(part => match try proposal.sources.get(part) {
      :donor(id) => "{part.name} from {id}"
      :loose(id) => "{part.name} from lot {id}"
    })

    "{proposal.laptop_id}: {moves.join(", ")}"
  })
}

expect planned([]).is_empty()

test "the fewest faults go first, and parts come from the most broken" {
  expect planned([
    with_faults([:keyboard, :battery]),
    with_faults([:screen]),
    with_faults([:keyboard, :battery, :storage]),
    with_faults([:screen, :storage]),
  ]) == ["2: screen from 3", "1: keyboard from 4, battery from 4"]
}

test "of two laptops that could fix each other, only the earlier is repaired" {
  expect planned([with_faults([:screen]), with_faults([:battery])]) == ["1: screen from 2"]
}

test "a scarce part goes to the laptop that has waited longest" {
  expect planned([
    with_faults([:screen]),
    with_faults([:screen]),
    with_faults([:keyboard, :battery]),
  ]) == ["1: screen from 3"]
}

test "ties go by arrival, and not by id" {
  (patient, wreck) = (machine(with_faults([:screen])), machine(wrecked))
  var stock = stock_of([patient, patient, wreck, wreck])
  stock[1] = Machine { ..patient, arrival: 5 }
  stock[3] = Machine { ..wreck, arrival: 6 }
  expect plan(stock, Lots()).proposals
      .map(it => (it.laptop_id, it.sources.screen?.donor_id() else 0))
    == [(2, 3), (1, 4)]
}

test "a laptop that can't be fixed in full holds no part back" {
  expect planned([
    with_faults([:screen, :storage]),
    with_faults([:screen, :keyboard], is_wiped: false),
    with_faults([:battery, :storage]),
  ]) == ["2: screen from 3, keyboard from 3"]
}

test "storage is only taken once it has been wiped" {
  needy = with_faults([:storage])
  expect planned([needy, wrecked_with([], is_wiped: false)]).is_empty()
  expect planned([needy, wrecked]) == ["1: storage from 2"]
}

test "a working laptop gives nothing, and nor does one whose part doesn't fit" {
  expect planned([with_faults([:screen]), with_faults([])]).is_empty()
  other_model = machine(with_faults([:battery]), part_type: "large")
  expect plan(stock_of([machine(with_faults([:screen])), other_model]), Lots()).proposals.is_empty()
}

test "a laptop that's beyond repair is never proposed, and gives first" {
  expect planned([
    wrecked_with([:battery]),
    with_faults([:screen]),
    with_faults([:keyboard, :storage]),
  ]) == ["2: screen from 1", "3: keyboard from 1, storage from 1"]
}

test "a laptop that has begun to give is used up before an equally broken one is opened" {
  expect planned([
    with_faults([:screen]),
    with_faults([:storage]),
    with_faults([:keyboard, :battery]),
    with_faults([:screen, :keyboard, :battery]),
  ]) == ["1: screen from 3", "2: storage from 3"]
}

test "a loose part is used before a laptop is opened, and only until there's none left" {
  (patient, other) = (with_faults([:screen]), with_faults([:keyboard, :battery]))
  expect planned([patient, patient, other], loose: [(:screen, 0), (:screen, 1), (:battery, 5)])
    == ["1: screen from lot 2", "2: screen from 3"]
}

test "a laptop that already gives parts comes before a loose part, though another is more broken" {
  expect planned(
    [
      with_faults([:screen, :storage]),
      with_faults([:keyboard, :storage]),
      with_faults([:battery, :storage]),
      with_faults([:screen, :battery, :storage]),
    ],
    loose: [(:storage, 2), (:keyboard, 1)],
  ) == ["1: screen from 3, storage from lot 1", "2: keyboard from 3, storage from lot 1"]
}

test "a laptop that's opened for one of a repair's parts isn't salvage for the others" {
  laptops = [with_faults([:screen, :keyboard]), with_faults([:battery, :storage])]
  expect planned(laptops, loose: [(:keyboard, 1)]) == ["1: screen from 2, keyboard from lot 1"]
}

// ## A slow, plain model
// It works the whole plan out again, apart from both the planner and its spec.

// A fault is a missing part if `is_missing` says so. `promised` is what claimed repairs have taken,
// of the parts that work.
data Drawn {
  faults: PerPart<Bool>,
  is_missing: PerPart<Bool>,
  promised: PerPart<Bool>?,
  is_wiped: Bool,
  is_beyond_repair: Bool,
  is_large: PerPart<Bool>,
}

fn Drawn.has_promised(self, part: Part) -> Bool {
  @promised?.get(part) == true and not @faults.get(part)
}

fn Drawn.machine(self) -> Machine {
  parts = PerPart<Health>.by(part => match (@faults.get(part), @is_missing.get(part)) {
    (false, _) => :working
    (true, false) => :faulty
    (true, true) => :missing
  })

  is_wiped = @is_wiped and parts.storage != :missing
  Machine {
    arrival: 0,
    condition: Condition { parts, is_wiped, is_beyond_repair: @is_beyond_repair },
    types: PerPart.by(part => "{@is_large.get(part)}"),
    spoken_for: PerPart.by(part => @has_promised(part)),
  }
}

type Few = Int where 0 <= it <= 3

data DrawnLot { part: Part, is_large: Bool, free: Few }

fn DrawnLot.lot(self) -> Lot { Lot { part: @part, part_type: "{@is_large}", free: @free } }

test "the plan is what the rules in NOTES.md give" (drawn: List<Drawn>, lots: List<DrawnLot>) {
  compare_with_model(drawn, [])
  compare_with_model(drawn, lots)
}

// Generated lists are short, so few of their parts have a choice of donors.
test "the plan for a crowded depot is what the rules give" (seed: u32) {
  var dice = random.new(seed)
  drawn = List.filled_by(24, _ => Drawn {
    faults: PerPart.by(_ => dice.below(3) == 0),
    is_missing: PerPart.by(_ => dice.below(2) == 0),
    promised: if dice.below(4) == 0 { PerPart.by(_ => dice.below(3) == 0) } else { none },
    is_wiped: dice.below(3) > 0,
    is_beyond_repair: dice.below(10) == 0,
    is_large: PerPart.by(_ => dice.below(4) == 0),
  })

  compare_with_model(drawn, [])
  compare_with_model(drawn, List.filled_by(6, _ => DrawnLot {
    part: Part.all[dice.below(4)],
    is_large: dice.below(4) == 0,
    free: dice.below(4),
  }))
}

fn compare_with_model(drawn: [Drawn], lots: [DrawnLot]) {
  found = plan(stock_of(drawn.map(it => it.machine())), lots_of(lots.map(it => it.lot())))
  var moves = claimed_moves(drawn)
  for proposal in found.proposals {
    for part in Part.all {
      source = proposal.sources.get(part) else continue
      (donor, lot) = (source.donor_id().map(id => id - 1), source.delivery_id().map(id => id - 1))
      moves.push(Move { part, donor, lot, patient: proposal.laptop_id - 1 })
    }
  }

  expect moves == model_moves(drawn, lots)

  var left = Stock()
  for index, laptop in drawn {
    if moves.any(move => move.patient == index) { continue }
    spoken_for = PerPart.by(part => moves.any(move => move.donor == index and move.part == part))
    left[index + 1] = Machine { ..laptop.machine(), arrival: index + 1, spoken_for }
  }

  expect found.left == left
  expect found.lots_left == lots_of(List.filled_by(lots.size, index => {
    Lot { ..lots[index].lot(), free: lots[index].free - moves.count(move => move.lot == index) }
  }))
}

// The laptop of a claimed repair isn't in the stock, so its moves have no `patient`.
data Move { part: Part, donor: Int? = none, lot: Int? = none, patient: Int? }

fn claimed_moves(all: [Drawn]) -> List<Move> {
  var moves = List<Move>()
  for donor, laptop in all {
    for part in Part.all {
      if laptop.has_promised(part) { moves.push(Move { part, donor, patient: none }) }
    }
  }

  moves
}

fn model_moves(all: [Drawn], lots: [DrawnLot]) -> List<Move> {
  var moves = claimed_moves(all)
  for fault_count in 1..=4 {
    for patient, laptop in all {
      needs = Part.all.filter(part => laptop.faults.get(part))
      if needs.size != fault_count or laptop.is_beyond_repair { continue }
      if moves.any(move => move.donor == patient) { continue }
      found = needs.filter_map(part => model_move(all, lots, moves, patient, part))
      if found.size == needs.size { moves.extend(found) }
    }
  }

  moves
}

fn model_move(all: [Drawn], lots: [DrawnLot], moves: [Move], patient: Int, part: Part) -> Move? {
  var loose: Move? = none
  for index, lot in reverse lots {
    fits = lot.part == part and lot.is_large == all[patient].is_large.get(part)
    if fits and moves.count(move => move.lot == index) < lot.free {
      loose = Move { part, lot: index, patient }
    }
  }

  var best = copy loose, best_score = 1
  for donor, laptop in all {
    if laptop.faults.get(part) or (part == :storage and not laptop.is_wiped) { continue }
    if laptop.is_large.get(part) != all[patient].is_large.get(part) { continue }
    if moves.any(move => move.patient == donor or (move.donor == donor and move.part == part)) {
      continue
    }

    given = moves.count(move => move.donor == donor)
    if loose is not none and given == 0 and not laptop.is_beyond_repair { continue }
    var score = 10 * (Part.all.count(it => laptop.faults.get(it)) + given) + min(given, 1)
    if laptop.is_beyond_repair { score += 100 }
    if score >= best_score { (best, best_score) = (Move { part, donor, patient }, score) }
  }

  best
}
