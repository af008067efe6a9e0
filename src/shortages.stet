// What the laptops that can't be fixed yet are waiting for.
import server/backend { User }
import ../share/parts { Part }
import ./planner { Stock }
import ./planner_spec { each_lacks_a_part }
import ./shortages_spec { has_every_shortage, is_right, names_all_that_wait }
import ./state { State }
import ./stock
import ./tags { Tag, tag_of }

// `short` is how many more it would take to give one to each laptop in `waiting`, after the `spare`
// ones. `to_wipe` has the broken laptops whose storage would do once it's wiped, up to that number.
pub data Shortage {
  part: Part,
  part_type: Text,
  short: Int,
  spare: Int,
  waiting: List<Tag>,
  to_wipe: List<Tag>,
}

export query list(_: User, db: State) -> List<Shortage> {
  shortages_in(db, planner.plan(stock.on_shelves(db)).left)
}

// The part of which the most are short comes first.
fn shortages_in(db: State, left: Stock) -> List<Shortage> {
  proved require each_lacks_a_part(left)
  claim every card in result { is_right(left, card) }
  claim has_every_shortage(left, result)
  claim names_all_that_wait(left, result)
  claim every i in 1..result.size { result[i - 1].short >= result[i].short }

  var found = List<Shortage>()
  for (part, part_type), ids in unmet_needs(left) {
    var wipeable = if part == :storage { unwiped_donors(left, part_type) } else { List<Int>() }
    wipeable.truncate(ids.size)
    found.push(Shortage {
      part,
      part_type,
      short: ids.size,
      spare: 0,
      waiting: ids.sorted().map(id => tag_of(db, id)),
      to_wipe: wipeable.map(id => tag_of(db, id)),
    })
  }

  found.sorted_by(it => (-it.short, Int(it.part), it.part_type[..]))
}

// The ids of the laptops that need each type of part of which there's none left.
fn unmet_needs(left: Stock) -> Map<(Part, Text), List<Int>> {
  var needs = Map<(Part, Text), List<Int>>()
  for id, machine in left {
    if not machine.awaits_repair() { continue }
    for part in machine.condition.faults() {
      needs.get_or_insert((part, machine.types.get(part)), []).push(id)
    }
  }

  needs.retain((need, _) => planner.best_donor(left, need.0, need.1) is none)
  needs
}

// The most broken come first.
fn unwiped_donors(left: Stock, part_type: Str) -> List<Int> {
  var ranks = List<planner.Rank>()
  for id, machine in left {
    is_unwiped = machine.condition.state_of(:storage) is :unwiped
    if is_unwiped and machine.is_broken() and machine.types.storage == part_type {
      ranks.push(planner.brokenness(id, machine))
    }
  }

  ranks.sorted().reversed().map(rank => rank.id)
}
