// Works out which laptops can be fixed with loose parts and parts from the others. It's a pure
// function of the stock, and promises nothing: that happens when a technician claims a proposal.
import ../share/condition { Condition }
import ../share/parts { Part, PerPart, Source, Sources }
import ./planner_spec {
  are_lots_left_by, could_be_saved, each_is_next, each_lacks_a_part, faults_at, fewest_faults_first,
  fixes, has_best_sources, has_none, has_one, is_best_donor, is_best_source, is_left_by, is_next,
  is_offered, is_place_of, is_set_aside, is_sound, lacks_a_part, lots_remain_of,
  no_donor_is_repaired, no_lot_overdrawn, no_part_twice, opens_none_needlessly, remains_of,
  sound_in_whole_stock, still_lacks,
}

// A laptop that's on the shelves.
pub data Machine {
  arrival: Int,  // A lower number arrived earlier.
  condition: Condition,
  types: PerPart<Text>,
  spoken_for: PerPart<Bool>,  // the parts that are promised, given or taken out
}

pub type Stock = Map<Int, Machine>  // by id

// The loose parts of one delivery.
pub data Lot { part: Part, part_type: Text, free: Int }

pub type Lots = Map<Int, Lot>  // by the delivery's id, which is lower for an older one

pub data Proposal { laptop_id: Int, sources: Sources }

// `left` and `lots_left` are what the stock would be once all the proposals had been claimed.
pub data Plan { proposals: List<Proposal>, left: Stock, lots_left: Lots }

pub fn Machine.is_donor(self) -> Bool { Part.all.any(part => @spoken_for.get(part)) }

pub fn Machine.awaits_repair(self) -> Bool {
  @condition.fault_count() > 0 and not @condition.is_beyond_repair and not @is_donor()
}

// Taking a part from it doesn't cost a laptop that could have been saved.
fn Machine.is_salvage(self) -> Bool { @condition.is_beyond_repair or @is_donor() }

// A laptop that works is never taken apart.
pub fn Machine.is_broken(self) -> Bool {
  @condition.fault_count() > 0 or @condition.is_beyond_repair or @is_donor()
}

pub fn Machine.can_give(self, part: Part, part_type: Str) -> Bool {
  @condition.is_usable(part)
    and not @spoken_for.get(part)
    and @is_broken()
    and @types.get(part) == part_type
}

pub fn Lot.can_give(self, part: Part, part_type: Str) -> Bool {
  @free > 0 and @part == part and @part_type == part_type
}

// Laptops give parts in this order, from the highest down. NOTES.md has it in words.
pub data Rank { is_beyond_repair: Bool, lost: Int, is_donor: Bool, arrival: Int, id: Int }

pub Rank is Ordered

pub fn brokenness(id: Int, machine: Machine) -> Rank {
  lost = Part.all.count(part => machine.condition.is_faulty(part) or machine.spoken_for.get(part))
  Rank {
    is_beyond_repair: machine.condition.is_beyond_repair,
    lost,
    is_donor: machine.is_donor(),
    arrival: machine.arrival,
    id,
  }
}

// Salvage is used before loose parts, and loose parts before another laptop is opened.
pub fn best_source(stock: Stock, lots: Lots, part: Part, part_type: Str) -> Source? {
  claim if result is some(source) { is_best_source(stock, lots, source, part, part_type) }
  claim (result is none) == has_none(stock, lots, part, part_type)

  lot_id = oldest_lot(lots, part, part_type)
  donor_id = best_donor(stock, part, part_type, only_salvage: lot_id is not none)
  if donor_id is some(id) { :donor(id) } else { :loose(try lot_id) }
}

// Returns the oldest delivery that has this part free, if any has.
fn oldest_lot(lots: Lots, part: Part, part_type: Str) -> Int? {
  claim if result is some(id) { lots.get(id) is some(lot) and has_one(lot, part, part_type) }
  claim every id, lot in lots {
    if has_one(lot, part, part_type) { result is some(first) and first <= id }
  }

  var oldest: Int? = none
  for id, lot in lots {
    if not lot.can_give(part, part_type) { continue }
    if oldest is some(earlier) and earlier < id { continue }
    oldest = id
  }

  oldest
}

// Returns the most broken laptop that can give this part, if any can.
fn best_donor(stock: Stock, part: Part, part_type: Str, only_salvage: Bool = false) -> Int? {
  claim if result is some(id) { is_best_donor(stock, id, part, part_type, only_salvage) }
  claim (result is none)
    == every _, other in stock { not is_offered(other, part, part_type, only_salvage) }

  var best: Rank? = none
  for id, machine in stock {
    invariant if best is some(top) {
      stock.get(top.id) is some(donor)
        and is_offered(donor, part, part_type, only_salvage)
        and top == brokenness(top.id, donor)
    }

    invariant every other_id, other in stock {
      if not _rest.has(other_id) and is_offered(other, part, part_type, only_salvage) {
        best is some(top) and brokenness(other_id, other) <= top
      }
    }

    if only_salvage and not machine.is_salvage() { continue }
    if not machine.can_give(part, part_type) { continue }
    rank = brokenness(id, machine)
    if best is some(highest) and rank <= highest { continue }
    best = rank
  }

  best?.id
}

// Returns a source for each of the laptop's faults, or none unless all of them have one.
fn find_sources(stock: Stock, lots: Lots, patient: Machine) -> Sources? {
  claim if result is some(found) { fixes(stock, lots, patient, found) }
  claim if result is some(found) { has_best_sources(stock, lots, patient, found) }
  claim if result is none { lacks_a_part(stock, lots, patient) }

  sources = Sources.by(part => {
    if patient.condition.is_faulty(part) {
      best_source(stock, lots, part, patient.types.get(part))
    } else {
      none
    }
  })

  if Part.all.any(part => patient.condition.is_faulty(part) and sources.get(part) is none) {
    return none
  }

  sources
}

// The number of faults, the arrival and the id of each laptop that awaits repair. The fewest faults
// come first, and then the longest wait.
fn queue(stock: Stock) -> List<(Int, Int, Int)> {
  claim every entry in result { is_place_of(stock, entry) }
  claim every id, machine in stock {
    if could_be_saved(machine) {
      any entry in result { entry.2 == id }
    }
  }

  claim every j in 0..result.size {
    every i in 0..j { result[i] <= result[j] }
  }

  var waiting = List<(Int, Int, Int)>()
  for id, machine in stock {
    invariant every entry in waiting { is_place_of(stock, entry) }
    invariant every other_id, other in stock {
      if not _rest.has(other_id) and could_be_saved(other) {
        any entry in waiting { entry.2 == other_id }
      }
    }

    if machine.awaits_repair() {
      waiting.push((machine.condition.fault_count(), machine.arrival, id))
    }
  }

  waiting.sorted()
}

pub fn plan(stock: Stock, lots: Lots) -> Plan {
  // Every fault gets a part that works and fits, and any storage has been wiped.
  claim every proposal in result.proposals { is_sound(stock, lots, proposal) }
  claim no_part_twice(result.proposals) and no_lot_overdrawn(lots, result.proposals)
  claim no_donor_is_repaired(result.proposals)
  claim fewest_faults_first(stock, result.proposals)
  claim each_is_next(stock, lots, result.proposals)
  claim opens_none_needlessly(stock, lots, result.proposals)
  claim is_left_by(result.left, stock, result.proposals)
  claim are_lots_left_by(result.lots_left, lots, result.proposals)
  claim each_lacks_a_part(result.left, result.lots_left)

  order = queue(stock)
  var proposals = List<Proposal>(), left = copy stock, lots_left = copy lots
  for at, (_, _, laptop_id) in order {
    invariant remains_of(left, stock) and lots_remain_of(lots_left, lots)
    invariant each_is_next(stock, lots, proposals)
    invariant is_left_by(left, stock, proposals)
    invariant are_lots_left_by(lots_left, lots, proposals)
    invariant no_lot_overdrawn(lots, proposals)
    invariant every proposal in proposals { is_sound(stock, lots, proposal) }
    invariant every proposal in proposals { is_set_aside(left, proposal) }
    invariant no_part_twice(proposals) and fewest_faults_first(stock, proposals)
    invariant every proposal in proposals {
      every i in at..order.size { faults_at(stock, proposal.laptop_id) <= order[i].0 }
    }

    invariant every i in 0..at {
      if left.get(order[i].2) is some(it) and could_be_saved(it) {
        lacks_a_part(left, lots_left, it)
      }
    }

    patient = left.get(laptop_id) else continue
    if not patient.awaits_repair() { continue }  // An earlier proposal takes a part from it.
    sources = find_sources(left, lots_left, patient) else continue
    proposal = Proposal { laptop_id, sources }
    proof sound_in_whole_stock(left, lots_left, stock, lots, proposal)
    prove is_next(left, lots_left, proposal)
    spec earlier = left
    spec earlier_lots = lots_left
    set_aside(edit left, laptop_id, sources)
    draw(edit lots_left, sources)
    prove every id, now in left {
      if could_be_saved(now)
          and earlier.get(id) is some(was)
          and lacks_a_part(earlier, earlier_lots, was) {
        lacks_a_part(left, lots_left, now)
      }
    } by {
      still_lacks(left, lots_left, earlier, earlier_lots, id)
    }

    proposals.push(proposal)
  }

  Plan { proposals, left, lots_left }
}

fn draw(edit lots: Lots, sources: Sources) {
  proved require every part: Part {
    if sources.get(part) is some(:loose(id)) { lots.get(id)?.part == part }
  }

  claim every id: Int {
    if (old lots).get(id) is some(was) {
      lots.get(id) is some(now)
        and now.part == was.part
        and now.part_type == was.part_type
        and now.free == was.free - if sources.get(was.part) == some(:loose(id)) { 1 } else { 0 }
    } else {
      not lots.has(id)
    }
  }

  draw_one(edit lots, sources.screen)
  draw_one(edit lots, sources.keyboard)
  draw_one(edit lots, sources.battery)
  draw_one(edit lots, sources.storage)
}

fn draw_one(edit lots: Lots, source: Source?) {
  id = source?.delivery_id() else return
  if edit lots.get(id) is some(lot) { lot.free -= 1 }
}

fn set_aside(edit stock: Stock, laptop_id: Int, sources: Sources) {
  claim every id: Int {
    if id != laptop_id and (old stock).get(id) is some(was) {
      stock.get(id) is some(now)
        and now.arrival == was.arrival
        and now.condition == was.condition
        and now.types == was.types
        and every part: Part {
          now.spoken_for.get(part)
            == (was.spoken_for.get(part) or sources.get(part) == some(:donor(id)))
        }
    } else {
      not stock.has(id)
    }
  }

  _ = stock.swap_remove(laptop_id)
  set_part_aside(edit stock, :screen, sources.screen)
  set_part_aside(edit stock, :keyboard, sources.keyboard)
  set_part_aside(edit stock, :battery, sources.battery)
  set_part_aside(edit stock, :storage, sources.storage)
}

fn set_part_aside(edit stock: Stock, part: Part, source: Source?) {
  claim every other_id: Int {
    if (old stock).get(other_id) is some(was) {
      stock.get(other_id) is some(now)
        and now.arrival == was.arrival
        and now.condition == was.condition
        and now.types == was.types
        and every it: Part {
          now.spoken_for.get(it)
            == (was.spoken_for.get(it) or (it == part and source == some(:donor(other_id))))
        }
    } else {
      not stock.has(other_id)
    }
  }

  id = source?.donor_id() else return
  if edit stock.get(id) is some(donor) { donor.spoken_for.set(part, true) }
}
