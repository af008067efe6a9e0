// What makes a plan right, in the brief's own terms. It's written apart from the planner's helpers,
// so that a slip in one of those can't change both.
import ../share/parts { Part, Sources }
import ./planner { Machine, Proposal, Stock }

pub spec fn faults_of(machine: Machine) -> Int {
  parts = machine.condition.parts
  [parts.screen, parts.keyboard, parts.battery, parts.storage].count(health => health != :working)
}

pub spec fn faults_at(stock: Stock, id: Int) -> Int {
  if stock.get(id) is some(machine) { faults_of(machine) } else { 0 }
}

pub spec fn gives_parts(machine: Machine) -> Bool {
  any part: Part { machine.promised.get(part) }
}

pub spec fn could_be_saved(machine: Machine) -> Bool {
  faults_of(machine) > 0 and not machine.condition.is_beyond_repair and not gives_parts(machine)
}

pub spec fn may_be_opened(machine: Machine) -> Bool {
  faults_of(machine) > 0 or machine.condition.is_beyond_repair or gives_parts(machine)
}

// The donor is broken, and its part works, fits, is free, and is wiped if it's storage.
pub spec fn is_spare(donor: Machine, part: Part, part_type: Str) -> Bool {
  may_be_opened(donor)
    and donor.condition.parts.get(part) == :working
    and donor.types.get(part) == part_type
    and not donor.promised.get(part)
    and (part != :storage or donor.condition.is_wiped)
}

// Each fault gets a spare, and no working part is replaced.
pub spec fn fixes(stock: Stock, patient: Machine, sources: Sources) -> Bool {
  every part: Part {
    if patient.condition.parts.get(part) == :working {
      sources.get(part) is none
    } else {
      sources.get(part) is some(:donor(id))
        and stock.get(id) is some(donor)
        and is_spare(donor, part, patient.types.get(part))
    }
  }
}

pub spec fn is_sound(stock: Stock, proposal: Proposal) -> Bool {
  stock.get(proposal.laptop_id) is some(patient)
    and could_be_saved(patient)
    and fixes(stock, patient, proposal.sources)
}

// They're for different laptops, and have no part in common.
pub spec fn are_apart(a: Proposal, b: Proposal) -> Bool {
  a.laptop_id != b.laptop_id and every part: Part {
    a.sources.get(part) is none or a.sources.get(part) != b.sources.get(part)
  }
}

pub spec fn no_part_twice(proposals: [Proposal]) -> Bool {
  every j in 0..proposals.size {
    every i in 0..j { are_apart(proposals[i], proposals[j]) }
  }
}

pub spec fn no_donor_is_repaired(proposals: [Proposal]) -> Bool {
  every a in proposals {
    every b in proposals {
      every part: Part { a.sources.get(part) != some(:donor(b.laptop_id)) }
    }
  }
}

pub spec fn fewest_faults_first(stock: Stock, proposals: [Proposal]) -> Bool {
  every j in 0..proposals.size {
    every i in 0..j {
      faults_at(stock, proposals[i].laptop_id) <= faults_at(stock, proposals[j].laptop_id)
    }
  }
}

// No laptop has a spare for one of its faults.
pub spec fn lacks_a_part(stock: Stock, patient: Machine) -> Bool {
  any part: Part {
    patient.condition.parts.get(part) != :working
      and every _, donor in stock { not is_spare(donor, part, patient.types.get(part)) }
  }
}

pub spec fn each_lacks_a_part(left: Stock) -> Bool {
  every _, machine in left {
    if could_be_saved(machine) { lacks_a_part(left, machine) }
  }
}

pub spec fn is_proposed(proposals: [Proposal], id: Int) -> Bool {
  any proposal in proposals { proposal.laptop_id == id }
}

pub spec fn takes_from(proposals: [Proposal], id: Int, part: Part) -> Bool {
  any proposal in proposals { proposal.sources.get(part) == some(:donor(id)) }
}

// `left` is `stock` with the proposals' laptops taken out and their parts promised. Nothing else
// has changed.
pub spec fn is_left_by(left: Stock, stock: Stock, proposals: [Proposal]) -> Bool {
  every id: Int {
    if stock.get(id) is some(was) and not is_proposed(proposals, id) {
      left.get(id) is some(now)
        and now.arrival == was.arrival
        and now.condition == was.condition
        and now.types == was.types
        and every part: Part {
          now.promised.get(part) == (was.promised.get(part) or takes_from(proposals, id, part))
        }
    } else {
      not left.has(id)
    }
  }
}

spec fn parts_lost(machine: Machine) -> Int {
  [Part.screen, :keyboard, :battery, :storage].count(part => {
    machine.condition.parts.get(part) != :working or machine.promised.get(part)
  })
}

// No two laptops are given the same arrival. The ids make this an order for any stock at all.
spec fn arrived_before(a_id: Int, a: Machine, b_id: Int, b: Machine) -> Bool {
  a.arrival < b.arrival or (a.arrival == b.arrival and a_id < b_id)
}

// The order in NOTES.md, without the planner's `Rank`. The first test that tells them apart
// decides.
pub spec fn is_more_broken(a_id: Int, a: Machine, b_id: Int, b: Machine) -> Bool {
  if a.condition.is_beyond_repair != b.condition.is_beyond_repair {
    a.condition.is_beyond_repair
  } else if parts_lost(a) != parts_lost(b) {
    parts_lost(a) > parts_lost(b)
  } else if gives_parts(a) != gives_parts(b) {
    gives_parts(a)
  } else {
    arrived_before(b_id, b, a_id, a)
  }
}

// This laptop has the part to spare, and is more broken than any other that has.
pub spec fn is_best_donor(stock: Stock, id: Int, part: Part, part_type: Str) -> Bool {
  stock.get(id) is some(donor)
    and is_spare(donor, part, part_type)
    and every other_id, other in stock {
      if other_id != id and is_spare(other, part, part_type) {
        is_more_broken(id, donor, other_id, other)
      }
    }
}

pub spec fn has_best_donors(stock: Stock, patient: Machine, sources: Sources) -> Bool {
  every part: Part {
    if sources.get(part) is some(:donor(id)) {
      is_best_donor(stock, id, part, patient.types.get(part))
    }
  }
}

// The fewest faults come first, and then the earliest to arrive.
pub spec fn goes_before(a_id: Int, a: Machine, b_id: Int, b: Machine) -> Bool {
  faults_of(a) < faults_of(b) or (faults_of(a) == faults_of(b) and arrived_before(a_id, a, b_id, b))
}

// The repair that the rules choose next from this stock: no laptop that could be fixed is passed
// over, and each part comes from the most broken.
pub spec fn is_next(stock: Stock, proposal: Proposal) -> Bool {
  stock.get(proposal.laptop_id) is some(patient)
    and has_best_donors(stock, patient, proposal.sources)
    and every id, other in stock {
      if could_be_saved(other) and goes_before(id, other, proposal.laptop_id, patient) {
        lacks_a_part(stock, other)
      }
    }
}

// Each proposal is judged by what the ones before it leave.
pub spec fn each_is_next(stock: Stock, proposals: [Proposal]) -> Bool {
  every i in 0..proposals.size {
    any then: Stock {
      is_left_by(then, stock, proposals[..i]) and is_next(then, proposals[i])
    }
  }
}

// ## What the proof of the planner's loop needs

// An entry in the queue has its laptop's number of faults, arrival and id.
pub spec fn is_place_of(stock: Stock, entry: (Int, Int, Int)) -> Bool {
  entry.0 == faults_at(stock, entry.2) and stock.get(entry.2)?.arrival == entry.1
}

// `left` is `stock` with some laptops taken out, and perhaps more parts promised.
pub spec fn remains_of(left: Stock, stock: Stock) -> Bool {
  every id, now in left {
    stock.get(id) is some(was)
      and now.arrival == was.arrival
      and now.condition == was.condition
      and now.types == was.types
      and may_be_opened(now) == may_be_opened(was)
      and every part: Part {
        if was.promised.get(part) { now.promised.get(part) }
      }
  }
}

// The proposal's laptop is off the shelves, and its parts are marked as promised.
pub spec fn is_set_aside(left: Stock, proposal: Proposal) -> Bool {
  not left.has(proposal.laptop_id) and every part: Part {
    if proposal.sources.get(part) is some(:donor(id)) {
      left.get(id) is some(donor) and donor.promised.get(part)
    }
  }
}

pub proof fn sound_in_whole_stock(left: Stock, stock: Stock, proposal: Proposal) {
  require remains_of(left, stock) and is_sound(left, proposal)
  claim is_sound(stock, proposal)
}

// Setting parts aside never makes a spare.
pub proof fn still_lacks(left: Stock, earlier: Stock, id: Int) {
  require remains_of(left, earlier)
  claim if left.get(id) is some(now)
      and earlier.get(id) is some(was)
      and lacks_a_part(earlier, was) {
    lacks_a_part(left, now)
  }
}
