// What makes the shortages right, in the depot's own terms. `left` and `lots` are the stock once
// every proposed repair has its parts.
import ../share/parts { Part }
import ../share/spelling { name_key }
import ./planner { Lots, Stock }
import ./planner_spec { could_be_saved, each_lacks_a_part, has_none, has_one, is_spare }
import ./shortages { Shortage }

pub spec fn needs(left: Stock, id: Int, part: Part, part_type: Str) -> Bool {
  left.get(id) is some(machine)
    and could_be_saved(machine)
    and machine.condition.parts.get(part) != :working
    and machine.types.get(part) == part_type
}

pub spec fn number_needed(left: Stock, part: Part, part_type: Str) -> Int {
  left.keys().count(id => needs(left, id, part, part_type))
}

pub spec fn number_spare(left: Stock, lots: Lots, part: Part, part_type: Str) -> Int {
  left.count((_, machine) => is_spare(machine, part, part_type) and not could_be_saved(machine))
    + lots.values().sum(lot => if has_one(lot, part, part_type) { lot.free } else { 0 })
}

pub spec fn number_short(left: Stock, lots: Lots, part: Part, part_type: Str) -> Int {
  number_needed(left, part, part_type) - number_spare(left, lots, part, part_type)
}

pub spec fn is_for(card: Shortage, part: Part, part_type: Str) -> Bool {
  card.part == part and card.part_type == part_type
}

pub spec fn names(card: Shortage, id: Int) -> Bool {
  any tag in card.waiting { tag.id == id }
}

// Its part is short, its figures add up, and it names just the laptops that need that part.
pub spec fn is_right(left: Stock, lots: Lots, card: Shortage) -> Bool {
  card.short == number_short(left, lots, card.part, card.part_type)
    and card.short > 0
    and card.spare == number_spare(left, lots, card.part, card.part_type)
    and card.waiting.size == card.short + card.spare
    and every id: Int {
      names(card, id) == needs(left, id, card.part, card.part_type)
    }
}

pub spec fn has_every_shortage(left: Stock, lots: Lots, cards: [Shortage]) -> Bool {
  every part: Part, part_type: Text {
    if number_short(left, lots, part, part_type) > 0 {
      any card in cards { is_for(card, part, part_type) }
    }
  }
}

pub spec fn names_all_that_wait(left: Stock, cards: [Shortage]) -> Bool {
  every id, machine in left {
    if could_be_saved(machine) {
      any card in cards { names(card, id) }
    }
  }
}

pub spec fn no_card_twice(cards: [Shortage]) -> Bool {
  every j in 0..cards.size {
    every i in 0..j { not is_for(cards[i], cards[j].part, cards[j].part_type) }
  }
}

pub spec fn are_the_shortages(left: Stock, lots: Lots, cards: [Shortage]) -> Bool {
  (every card in cards { is_right(left, lots, card) })
    and has_every_shortage(left, lots, cards)
    and no_card_twice(cards)
    and names_all_that_wait(left, cards)
    and every i in 1..cards.size { may_come_before(cards[i - 1], cards[i]) }
}

spec fn may_come_before(a: Shortage, b: Shortage) -> Bool {
  if a.short != b.short { return a.short > b.short }
  if a.part != b.part { return Int(a.part) < Int(b.part) }
  name_key(a.part_type) <= name_key(b.part_type)
}

// A laptop only waits if there's no spare at all for one of its faults, so that part has a card.
pub proof fn none_is_forgotten(left: Stock, lots: Lots, cards: [Shortage]) {
  require each_lacks_a_part(left, lots) and has_every_shortage(left, lots, cards)
  require every card in cards { is_right(left, lots, card) }
  claim names_all_that_wait(left, cards)

  prove every id, machine in left {
    every part: Part {
      if needs(left, id, part, machine.types.get(part))
          and has_none(left, lots, part, machine.types.get(part)) {
        any card in cards { names(card, id) }
      }
    }
  } by {
    prove number_needed(left, part, machine.types.get(part)) > 0
    prove number_spare(left, lots, part, machine.types.get(part)) == 0
    prove number_short(left, lots, part, machine.types.get(part)) > 0
  }
}
