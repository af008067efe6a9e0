// What the laptops that can't be fixed yet are waiting for.
import server/backend { User }
import ../share/parts { Part }
import ../share/places { Tag }
import ../share/spelling { name_key }
import ./planner { Lots, Stock }
import ./planner_spec { each_lacks_a_part }
import ./shortages_spec {
  are_the_shortages, has_every_shortage, is_for, is_right, needs, no_card_twice, none_is_forgotten,
  number_needed, number_short,
}
import ./state { State }
import ./stock
import ./tags { tag_of }

// `short` is how many more it would take to give one to each laptop in `waiting`, after the `spare`
// ones. `to_wipe` has the broken laptops whose storage would do once it's wiped, up to that number.
pub data Shortage {
  part: Part,
  part_type: Text,
  short: Int,
  spare: Int,
  waiting: List<Tag>,
  to_wipe: List<Tag>,
}

export query list(_: User, db: State) -> List<Shortage> {
  spec planned = stock.planned(db)
  claim succeeds and are_the_shortages(planned.left, planned.lots_left, result)

  plan = stock.planned(db)
  shortages_in(db, plan.left, plan.lots_left)
}

// The part of which the most are short comes first.
fn shortages_in(db: State, left: Stock, lots: Lots) -> List<Shortage> {
  proved require each_lacks_a_part(left, lots)
  claim are_the_shortages(left, lots, result)

  found = wanted_parts(left)
    .filter_map(((part, part_type)) => shortage_of(db, left, lots, part, part_type))
  prove has_every_shortage(left, lots, found) and no_card_twice(found)
  cards = found.sorted_by(it => (-it.short, Int(it.part), name_key(it.part_type), it.part_type[..]))
  prove no_card_twice(cards)
  proof none_is_forgotten(left, lots, cards)
  cards
}

// Each type of part that a waiting laptop needs.
fn wanted_parts(left: Stock) -> List<(Part, Text)> {
  claim every id: Int, part: Part, part_type: Text {
    if needs(left, id, part, part_type) { result.has((part, part_type)) }
  }

  claim every j in 0..result.size {
    every i in 0..j { result[i] != result[j] }
  }

  var wanted = Set<(Part, Text)>()
  for _, machine in left {
    invariant every id: Int, part: Part, part_type: Text {
      if not _rest.has(id) and needs(left, id, part, part_type) { wanted.has((part, part_type)) }
    }

    if not machine.awaits_repair() { continue }
    for part in machine.condition.faults() { wanted.add((part, machine.types.get(part))) }
  }

  wanted.keys()
}

// Returns none if there are enough spares.
fn shortage_of(db: State, left: Stock, lots: Lots, part: Part, part_type: Str) -> Shortage? {
  claim (result is none) == (number_short(left, lots, part, part_type) <= 0)
  claim if result is some(card) { is_for(card, part, part_type) and is_right(left, lots, card) }

  ids = waiting_for(left, part, part_type)

  // A waiting laptop's parts don't count, since it would need them in order to be fixed.
  spare = left.count((_, it) => it.can_give(part, part_type) and not it.awaits_repair())
    + lots.values().sum(lot => if lot.can_give(part, part_type) { lot.free } else { 0 })
  short = ids.size - spare
  if short <= 0 { return none }
  var wipeable = if part == :storage { unwiped_donors(left, part_type) } else { List<Int>() }
  wipeable.truncate(short)
  Shortage {
    part,
    part_type,
    short,
    spare,
    waiting: ids.map(id => tag_of(db, id)),
    to_wipe: wipeable.map(id => tag_of(db, id)),
  }
}

// The ids of the waiting laptops that need this part, in the order that they arrived.
fn waiting_for(left: Stock, part: Part, part_type: Str) -> List<Int> {
  claim result.size == number_needed(left, part, part_type)
  claim every id: Int { result.has(id) == needs(left, id, part, part_type) }

  ids = left.keys().filter(id => {
    left.get(id) is some(it)
      and it.awaits_repair()
      and it.condition.is_faulty(part)
      and it.types.get(part) == part_type
  })

  prove ids.size == number_needed(left, part, part_type)
  prove every id, _ in left {
    if needs(left, id, part, part_type) { ids.has(id) }
  }

  ids.sorted_by(id => left[id].arrival)
}

// The most broken come first.
fn unwiped_donors(left: Stock, part_type: Str) -> List<Int> {
  var ranks = List<planner.Rank>()
  for id, machine in left {
    is_unwiped = machine.condition.state_of(:storage) is :unwiped
    if is_unwiped and machine.is_broken() and machine.types.storage == part_type {
      ranks.push(planner.brokenness(id, machine))
    }
  }

  ranks.sorted().reversed().map(rank => rank.id)
}
