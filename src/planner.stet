// Works out which laptops can be fixed with parts from the others. It's a pure function of the
// stock, and promises nothing: that happens when a technician claims one of its proposals.
import ../share/condition { Condition }
import ../share/parts { Part, PerPart, Sources }

// A laptop that's on the shelves. `promised` marks the parts that repairs have, or have taken.
pub data Machine { condition: Condition, types: PerPart<Text>, promised: PerPart<Bool> }

// By id. A lower id arrived earlier.
pub type Stock = Map<Int, Machine>

pub data Proposal { laptop_id: Int, sources: Sources }

// `left` is what the stock would be once all the proposals had been claimed.
pub data Plan { proposals: List<Proposal>, left: Stock }

pub fn Machine.is_donor(self) -> Bool { Part.all.any(part => @promised.get(part)) }

pub fn Machine.awaits_repair(self) -> Bool {
  @condition.fault_count() > 0 and not @condition.is_beyond_repair and not @is_donor()
}

// A laptop that works is never taken apart.
pub fn Machine.is_broken(self) -> Bool {
  @condition.fault_count() > 0 or @condition.is_beyond_repair or @is_donor()
}

pub fn Machine.can_give(self, part: Part, part_type: Str) -> Bool {
  @condition.is_usable(part)
    and not @promised.get(part)
    and @is_broken()
    and @types.get(part) == part_type
}

// Laptops give parts in this order, from the highest down. NOTES.md has it in words.
fn brokenness(id: Int, machine: Machine) -> (Bool, Int, Bool, Int) {
  lost = Part.all.count(part => machine.condition.is_faulty(part) or machine.promised.get(part))
  (machine.condition.is_beyond_repair, lost, machine.is_donor(), id)
}

// Returns the most broken laptop that can give this part, if any can.
pub fn best_donor(stock: Stock, part: Part, part_type: Str) -> Int? {
  claim if result is some(id) {
    stock.get(id) is some(donor) and donor.can_give(part, part_type)
  }

  claim every other_id, other in stock {
    if other.can_give(part, part_type) {
      result is some(id)
        and stock.get(id) is some(donor)
        and brokenness(other_id, other) <= brokenness(id, donor)
    }
  }

  var best: (Bool, Int, Bool, Int)? = none
  for id, machine in stock {
    if not machine.can_give(part, part_type) { continue }
    rank = brokenness(id, machine)
    if best is some(highest) and rank <= highest { continue }
    best = rank
  }

  best?.3
}

// Returns a donor for each of the laptop's faults, or none unless all of them have one.
fn find_sources(stock: Stock, patient: Machine) -> Sources? {
  sources = Sources.by(part => {
    if patient.condition.is_faulty(part) {
      best_donor(stock, part, patient.types.get(part))
    } else {
      none
    }
  })

  if Part.all.any(part => patient.condition.is_faulty(part) and sources.get(part) is none) {
    return none
  }

  sources
}

// The laptops that await repair. The fewest faults come first, and then the longest wait.
fn queue(stock: Stock) -> List<Int> {
  var waiting = List<(Int, Int)>()
  for id, machine in stock {
    if machine.awaits_repair() { waiting.push((machine.condition.fault_count(), id)) }
  }

  waiting.sorted().map(((_, id)) => id)
}

pub fn plan(stock: Stock) -> Plan {
  var proposals = List<Proposal>(), left = copy stock
  for laptop_id in queue(stock) {
    patient = left.get(laptop_id) else continue
    if not patient.awaits_repair() { continue }  // An earlier proposal takes a part from it.
    sources = find_sources(left, patient) else continue
    set_aside(edit left, laptop_id, sources)
    proposals.push(Proposal { laptop_id, sources })
  }

  Plan { proposals, left }
}

fn set_aside(edit stock: Stock, laptop_id: Int, sources: Sources) {
  _ = stock.swap_remove(laptop_id)
  for part in Part.all {
    donor_id = sources.get(part) else continue
    if edit stock.get(donor_id) is some(donor) { donor.promised.set(part, true) }
  }
}
