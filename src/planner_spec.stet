// What makes a plan right, in the brief's own terms. It's written apart from the planner's helpers,
// so that a slip in one of those can't change both.
import ../share/parts { Part, Source, Sources }
import ./planner { Lot, Lots, Machine, Proposal, Stock }

pub spec fn faults_of(machine: Machine) -> Int {
  parts = machine.condition.parts
  [parts.screen, parts.keyboard, parts.battery, parts.storage].count(health => health != :working)
}

pub spec fn faults_at(stock: Stock, id: Int) -> Int {
  if stock.get(id) is some(machine) { faults_of(machine) } else { 0 }
}

pub spec fn gives_parts(machine: Machine) -> Bool {
  any part: Part { machine.spoken_for.get(part) }
}

pub spec fn could_be_saved(machine: Machine) -> Bool {
  faults_of(machine) > 0 and not machine.condition.is_beyond_repair and not gives_parts(machine)
}

pub spec fn may_be_opened(machine: Machine) -> Bool {
  faults_of(machine) > 0 or machine.condition.is_beyond_repair or gives_parts(machine)
}

// The donor is broken, and its part works, fits, is free, and is wiped if it's storage.
pub spec fn is_spare(donor: Machine, part: Part, part_type: Str) -> Bool {
  may_be_opened(donor)
    and donor.condition.parts.get(part) == :working
    and donor.types.get(part) == part_type
    and not donor.spoken_for.get(part)
    and (part != :storage or donor.condition.is_wiped)
}

pub spec fn has_one(lot: Lot, part: Part, part_type: Str) -> Bool {
  lot.part == part and lot.part_type == part_type and lot.free > 0
}

pub spec fn is_any_loose(lots: Lots, part: Part, part_type: Str) -> Bool {
  any _, lot in lots { has_one(lot, part, part_type) }
}

// There's no spare in any laptop, and no loose one.
pub spec fn has_none(stock: Stock, lots: Lots, part: Part, part_type: Str) -> Bool {
  (every _, donor in stock { not is_spare(donor, part, part_type) })
    and not is_any_loose(lots, part, part_type)
}

// Each fault gets a spare or a free loose part, and no working part is replaced.
pub spec fn fixes(stock: Stock, lots: Lots, patient: Machine, sources: Sources) -> Bool {
  every part: Part {
    is_working = patient.condition.parts.get(part) == :working
    part_type = patient.types.get(part)
    match sources.get(part) {
      none => is_working
      some(:donor(id)) =>
        not is_working and stock.get(id) is some(donor) and is_spare(donor, part, part_type)
      some(:loose(id)) =>
        not is_working and lots.get(id) is some(lot) and has_one(lot, part, part_type)
    }
  }
}

pub spec fn is_sound(stock: Stock, lots: Lots, proposal: Proposal) -> Bool {
  stock.get(proposal.laptop_id) is some(patient)
    and could_be_saved(patient)
    and fixes(stock, lots, patient, proposal.sources)
}

// They're for different laptops, and have no donor's part in common.
pub spec fn are_apart(a: Proposal, b: Proposal) -> Bool {
  a.laptop_id != b.laptop_id and every part: Part {
    a.sources.get(part) is not some(:donor(_)) or a.sources.get(part) != b.sources.get(part)
  }
}

// How many of this delivery's parts they use.
pub spec fn number_proposed(proposals: [Proposal], id: Int, lot: Lot) -> Int {
  proposals.count(proposal => proposal.sources.get(lot.part) == some(:loose(id)))
}

pub spec fn no_lot_overdrawn(lots: Lots, proposals: [Proposal]) -> Bool {
  every id, lot in lots { number_proposed(proposals, id, lot) <= max(lot.free, 0) }
}

pub spec fn no_part_twice(proposals: [Proposal]) -> Bool {
  every j in 0..proposals.size {
    every i in 0..j { are_apart(proposals[i], proposals[j]) }
  }
}

pub spec fn no_donor_is_repaired(proposals: [Proposal]) -> Bool {
  every a in proposals {
    every b in proposals {
      every part: Part { a.sources.get(part) != some(:donor(b.laptop_id)) }
    }
  }
}

pub spec fn fewest_faults_first(stock: Stock, proposals: [Proposal]) -> Bool {
  every j in 0..proposals.size {
    every i in 0..j {
      faults_at(stock, proposals[i].laptop_id) <= faults_at(stock, proposals[j].laptop_id)
    }
  }
}

// There's no part at all for one of its faults.
pub spec fn lacks_a_part(stock: Stock, lots: Lots, patient: Machine) -> Bool {
  any part: Part {
    patient.condition.parts.get(part) != :working
      and has_none(stock, lots, part, patient.types.get(part))
  }
}

pub spec fn each_lacks_a_part(left: Stock, lots: Lots) -> Bool {
  every _, machine in left {
    if could_be_saved(machine) { lacks_a_part(left, lots, machine) }
  }
}

pub spec fn is_proposed(proposals: [Proposal], id: Int) -> Bool {
  any proposal in proposals { proposal.laptop_id == id }
}

pub spec fn is_part_proposed(proposals: [Proposal], id: Int, part: Part) -> Bool {
  any proposal in proposals { proposal.sources.get(part) == some(:donor(id)) }
}

// `left` is `stock` with the proposals' laptops removed and their parts spoken for. Nothing else
// has changed.
pub spec fn is_left_by(left: Stock, stock: Stock, proposals: [Proposal]) -> Bool {
  every id: Int {
    if stock.get(id) is some(was) and not is_proposed(proposals, id) {
      left.get(id) is some(now)
        and now.arrival == was.arrival
        and now.condition == was.condition
        and now.types == was.types
        and every part: Part {
          now.spoken_for.get(part)
            == (was.spoken_for.get(part) or is_part_proposed(proposals, id, part))
        }
    } else {
      not left.has(id)
    }
  }
}

// `left` is `lots`, less the parts that the proposals use.
pub spec fn are_lots_left_by(left: Lots, lots: Lots, proposals: [Proposal]) -> Bool {
  every id: Int {
    if lots.get(id) is some(was) {
      left.get(id) is some(now)
        and now.part == was.part
        and now.part_type == was.part_type
        and now.free == was.free - number_proposed(proposals, id, was)
    } else {
      not left.has(id)
    }
  }
}

spec fn parts_lost(machine: Machine) -> Int {
  [Part.screen, :keyboard, :battery, :storage].count(part => {
    machine.condition.parts.get(part) != :working or machine.spoken_for.get(part)
  })
}

// No two laptops are given the same arrival. The ids make this an order for any stock at all.
spec fn arrived_before(a_id: Int, a: Machine, b_id: Int, b: Machine) -> Bool {
  a.arrival < b.arrival or (a.arrival == b.arrival and a_id < b_id)
}

// The order in NOTES.md, without the planner's `Rank`. The first test that tells them apart
// decides.
pub spec fn is_more_broken(a_id: Int, a: Machine, b_id: Int, b: Machine) -> Bool {
  if a.condition.is_beyond_repair != b.condition.is_beyond_repair {
    a.condition.is_beyond_repair
  } else if parts_lost(a) != parts_lost(b) {
    parts_lost(a) > parts_lost(b)
  } else if gives_parts(a) != gives_parts(b) {
    gives_parts(a)
  } else {
    arrived_before(b_id, b, a_id, a)
  }
}

// With `only_salvage`, a laptop has to be beyond repair or already give parts.
pub spec fn is_offered(donor: Machine, part: Part, part_type: Str, only_salvage: Bool) -> Bool {
  is_spare(donor, part, part_type)
    and (not only_salvage or donor.condition.is_beyond_repair or gives_parts(donor))
}

// This laptop offers the part, and is more broken than any other that does.
pub spec fn is_best_donor(
  stock: Stock,
  id: Int,
  part: Part,
  part_type: Str,
  only_salvage: Bool,
) -> Bool {
  stock.get(id) is some(donor)
    and is_offered(donor, part, part_type, only_salvage)
    and every other_id, other in stock {
      if other_id != id and is_offered(other, part, part_type, only_salvage) {
        is_more_broken(id, donor, other_id, other)
      }
    }
}

// While a loose part is left, only salvage comes before it, and the oldest delivery is used first.
pub spec fn is_best_source(
  stock: Stock,
  lots: Lots,
  source: Source,
  part: Part,
  part_type: Str,
) -> Bool {
  match source {
    :donor(id) => is_best_donor(stock, id, part, part_type, is_any_loose(lots, part, part_type))
    :loose(id) => lots.get(id) is some(lot)
      and has_one(lot, part, part_type)
      and (every _, donor in stock { not is_offered(donor, part, part_type, true) })
      and every other_id, other in lots {
        if has_one(other, part, part_type) { id <= other_id }
      }
  }
}

pub spec fn has_best_sources(stock: Stock, lots: Lots, patient: Machine, sources: Sources) -> Bool {
  every part: Part {
    if sources.get(part) is some(source) {
      is_best_source(stock, lots, source, part, patient.types.get(part))
    }
  }
}

// The fewest faults come first, and then the earliest to arrive.
pub spec fn goes_before(a_id: Int, a: Machine, b_id: Int, b: Machine) -> Bool {
  faults_of(a) < faults_of(b) or (faults_of(a) == faults_of(b) and arrived_before(a_id, a, b_id, b))
}

// The repair that the rules choose next from this stock: no laptop that could be fixed is passed
// over, and each part comes from the best source.
pub spec fn is_next(stock: Stock, lots: Lots, proposal: Proposal) -> Bool {
  stock.get(proposal.laptop_id) is some(patient)
    and has_best_sources(stock, lots, patient, proposal.sources)
    and every id, other in stock {
      if could_be_saved(other) and goes_before(id, other, proposal.laptop_id, patient) {
        lacks_a_part(stock, lots, other)
      }
    }
}

// Each proposal is judged by what the ones before it leave.
pub spec fn each_is_next(stock: Stock, lots: Lots, proposals: [Proposal]) -> Bool {
  every i in 0..proposals.size {
    any then: Stock, lots_then: Lots {
      is_left_by(then, stock, proposals[..i])
        and are_lots_left_by(lots_then, lots, proposals[..i])
        and is_next(then, lots_then, proposals[i])
    }
  }
}

// The harm that the order of sources is there to prevent. A laptop that could still be saved only
// loses a part once the earlier proposals have used every loose one of that type.
pub spec fn opens_none_needlessly(stock: Stock, lots: Lots, proposals: [Proposal]) -> Bool {
  every i in 0..proposals.size { is_not_needless(stock, lots, proposals[..i], proposals[i]) }
}

pub spec fn is_not_needless(
  stock: Stock,
  lots: Lots,
  earlier: [Proposal],
  proposal: Proposal,
) -> Bool {
  every part: Part {
    if proposal.sources.get(part) is some(:donor(id))
        and stock.get(id) is some(donor)
        and not donor.condition.is_beyond_repair
        and not gives_parts(donor)
        and (every given: Part { not is_part_proposed(earlier, id, given) }) {
      every lot_id, lot in lots {
        if lot.part == part and lot.part_type == donor.types.get(part) {
          lot.free <= number_proposed(earlier, lot_id, lot)
        }
      }
    }
  }
}

// ## What the proof of the planner's loop needs

// An entry in the queue has its laptop's number of faults, arrival and id.
pub spec fn is_place_of(stock: Stock, entry: (Int, Int, Int)) -> Bool {
  entry.0 == faults_at(stock, entry.2) and stock.get(entry.2)?.arrival == entry.1
}

// `left` is `stock` with some laptops removed, and perhaps more parts spoken for.
pub spec fn remains_of(left: Stock, stock: Stock) -> Bool {
  every id, now in left {
    stock.get(id) is some(was)
      and now.arrival == was.arrival
      and now.condition == was.condition
      and now.types == was.types
      and may_be_opened(now) == may_be_opened(was)
      and every part: Part {
        if was.spoken_for.get(part) { now.spoken_for.get(part) }
      }
  }
}

// The proposal's laptop is off the shelves, and its parts are spoken for.
pub spec fn is_set_aside(left: Stock, proposal: Proposal) -> Bool {
  not left.has(proposal.laptop_id) and every part: Part {
    if proposal.sources.get(part) is some(:donor(id)) {
      left.get(id) is some(donor) and donor.spoken_for.get(part)
    }
  }
}

// `left` is `lots`, perhaps with fewer parts free.
pub spec fn lots_remain_of(left: Lots, lots: Lots) -> Bool {
  every id, now in left {
    lots.get(id) is some(was)
      and now.part == was.part
      and now.part_type == was.part_type
      and now.free <= was.free
  }
}

pub proof fn sound_in_whole_stock(
  left: Stock,
  lots_left: Lots,
  stock: Stock,
  lots: Lots,
  proposal: Proposal,
) {
  require remains_of(left, stock) and lots_remain_of(lots_left, lots)
  require is_sound(left, lots_left, proposal)
  claim is_sound(stock, lots, proposal)
}

// Setting parts aside never makes a spare.
pub proof fn still_lacks(
  left: Stock,
  lots_left: Lots,
  earlier: Stock,
  earlier_lots: Lots,
  id: Int,
) {
  require remains_of(left, earlier) and lots_remain_of(lots_left, earlier_lots)
  claim if left.get(id) is some(now)
      and earlier.get(id) is some(was)
      and lacks_a_part(earlier, earlier_lots, was) {
    lacks_a_part(left, lots_left, now)
  }
}
