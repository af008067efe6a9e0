// A slow, plain model of the whole depot, as a clerk might keep it on paper. It's written from
// NOTES.md, and takes only types from the app, so that a slip in the app can't change both.
import ../share/condition { Condition, Health, PartState, Problem }
import ../share/events { Drive }
import ../share/parts { Part, PerPart, Source, Sources }
import ../share/status { Status }
import ./bench { Totals }
import ./depot { Person }
import ./state { Tally }

// `number` tells a repair from a later one of the same laptop.
pub data Job {
  number: Int,
  technician: Person,
  sources: Sources,
  is_finished: Bool = false,
  reports: Int = 0,
  unwiped: List<(Person, Source)> = [],  // who reported which storage, with the newest first
}

// It's an XO unless it's an MG. Those two share no part, except perhaps their screens.
pub data Record { is_mg: Bool, found: Condition }

pub data Item {
  id: Int,
  record: Record,
  job: Job? = none,
  has_left: Bool = false,
  was_held: Bool = false,
  taken_out: List<Part> = [],
}

// The parts of one delivery.
pub data Bin { id: Int, part: Part, part_type: Text, count: Int, written_off: Int = 0 }

pub data Books {
  items: List<Item> = [],        // in the order that they arrived
  earlier_jobs: List<Job> = [],  // those of laptops that were then held back
  bins: List<Bin> = [],          // in the order that they were delivered
  last_id: Int = 0,
  last_job: Int = 0,
  share_screens: Bool = true,
}

// Each Item or Bin is as the person's screen showed it, and may have changed since.
pub type Action =
  | check_in(Record)
  | claim_repair(Item)
  | report(Item, Part, Problem)
  | release(Item)
  | finish(Item)
  | correct(Item, Record)
  | wipe(Item)
  | hold_back(Item, Condition)
  | send_back(List<Item>)
  | remove(Item)
  | share_screens(Bool)
  | deliver(Bin, is_wiped: Bool)
  | write_off(Bin, count: Int)
  | report_unwiped(Bin)
  | take_out(Item, Part)

pub data Step { who: Person, action: Action }

// ## Where a laptop stands

pub fn Item.faults(self) -> List<Part> {
  Part.all.filter(part => @record.found.parts.get(part) != :working)
}

pub fn Item.is_on_bench(self) -> Bool { @job?.is_finished == false }

pub fn Item.is_repaired(self) -> Bool { @job?.is_finished == true }

// What someone would expect to find in it after its repair.
pub fn Item.as_repaired(self) -> Condition {
  parts = PerPart<Health>.by(_ => :working)
  Condition { parts, is_wiped: not @has_unwiped_storage(), is_beyond_repair: false }
}

fn Item.is_usable(self, part: Part) -> Bool {
  not @faults().has(part) and (part != :storage or @record.found.is_wiped)
}

fn Item.has_unwiped_storage(self) -> Bool {
  @job?.sources.storage is none and not @record.found.is_wiped
}

fn Books.item(self, id: Int) -> Item? { copy @items.first_where(it => it.id == id) }

fn Books.put(edit self, item: Item) {
  for edit saved in @items {
    if saved.id == item.id { saved = item }
  }
}

fn Books.type_of(self, item: Item, part: Part) -> Text {
  if item.record.is_mg and not (part == :screen and @share_screens) { "Large" } else { "Small" }
}

// The repair that has this part.
fn Books.job_with(self, item: Item, part: Part) -> Job? {
  copy @items.first_where(it => it.job?.sources.get(part) == some(:donor(item.id)))?.job
    else copy try @earlier_jobs.first_where(job => job.sources.get(part) == some(:donor(item.id)))
}

pub fn Books.parts_in_repairs(self, item: Item) -> List<Part> {
  Part.all.filter(part => @job_with(item, part) is not none)
}

pub fn Books.gives_parts(self, item: Item) -> Bool {
  not @parts_in_repairs(item).is_empty() or not item.taken_out.is_empty()
}

pub fn Books.is_for_parts(self, item: Item) -> Bool {
  item.record.found.is_beyond_repair or @gives_parts(item)
}

fn Books.is_broken(self, item: Item) -> Bool {
  item.job is none and (@is_for_parts(item) or not item.faults().is_empty())
}

fn Books.needs_repair(self, item: Item) -> Bool { @is_broken(item) and not @is_for_parts(item) }

pub fn Books.is_ready(self, item: Item) -> Bool {
  not (item.has_left or @is_broken(item) or item.is_on_bench() or item.has_unwiped_storage())
}

// ## Loose parts

// The repairs, from before any hold too, that have one of its parts.
fn Books.users_of(self, bin: Bin) -> List<Job> {
  (@items.filter_map(it => copy it.job) + @earlier_jobs).filter(
    job => job.sources.get(bin.part) == some(:loose(bin.id))
  )
}

pub fn Books.free_in(self, bin: Bin) -> Int { bin.count - bin.written_off - @users_of(bin).size }

fn Books.bins_with(self, part: Part, part_type: Str) -> List<Bin> {
  @bins.filter(bin => bin.part == part and bin.part_type == part_type and @free_in(bin) > 0)
}

fn Books.fits_a_model(self, bin: Bin) -> Bool {
  bin.part_type == "Small" or not (bin.part == :screen and @share_screens)
}

// ## The plan

// The broken laptops whose part is free and of this type, with the most broken first, and
// in a tie the latest to arrive.
fn Books.holders(self, part: Part, part_type: Str) -> List<Item> {
  @items
    .filter(it => @type_of(it, part) == part_type and not it.faults().has(part))
    .filter(it => @is_broken(it) and @job_with(it, part) is none)
    .sorted_by(it => {
      in_repairs = @parts_in_repairs(it).size
      (it.record.found.is_beyond_repair, it.faults().size + in_repairs, @gives_parts(it))
    })
    .reversed()
}

fn Books.source_for(self, item: Item, part: Part) -> Source? {
  donors = @holders(part, @type_of(item, part)).filter(it => it.is_usable(part))
  oldest =
    copy @bins_with(part, @type_of(item, part)).first() else return :donor(try donors.first()?.id)
  salvage = donors.first_where(it => @is_for_parts(it)) else return :loose(oldest.id)
  :donor(salvage.id)
}

pub data Offer { id: Int, sources: Sources }

// Returns the proposals, and the books as they'd be if all of those were claimed.
pub fn Books.planned(self) -> (List<Offer>, Books) {
  var offers = List<Offer>(), after = copy self
  for item in @items.sorted_by(it => it.faults().size) {
    if not after.needs_repair(item) { continue }
    faults = item.faults()
    sources = Sources.by(part => if faults.has(part) { after.source_for(item, part) } else { none })
    if faults.any(part => sources.get(part) is none) { continue }
    after.put(Item { ..item, job: Job { number: 0, technician: :ana, sources } })
    offers.push(Offer { id: item.id, sources })
  }

  (offers, after)
}

// ## Changes

// Returns the books after this step, or none if it's refused.
pub fn Books.after(self, step: Step) -> Books? {
  var next = copy self
  match step.action {
    :check_in(record) => {
      next.last_id += 1
      next.items.push(Item { id: next.last_id, record })
    }
    :claim_repair(seen) => {
      item = try @item(seen.id)
      offer = try copy @planned().0.first_where(it => it.id == item.id)
      if item.faults() != seen.faults() { return none }
      next.last_job += 1
      job = Job { number: next.last_job, technician: step.who, sources: offer.sources }
      next.put(Item { ..item, job })
    }
    :report(seen, part, problem) => {
      (item, job) = try if problem == :not_wiped {
        @open_job(seen)
      } else {
        @job_to_change(step.who, seen)
      }

      if problem == :not_wiped and part != :storage { return none }
      source = try job.sources.get(part)
      var mended = copy job
      mended.sources.set(part, @source_for(item, part))
      mended.reports += 1
      if problem == :not_wiped { mended.unwiped.insert(0, (step.who, source)) }
      next.put(Item { ..item, job: if mended.sources.get(part) is none { none } else { mended } })
      if source is :loose(id) {
        next.bins[id - 1].written_off += 1
        return next
      }

      var donor = try @item(try source.donor_id())
      if part == :storage and problem != :faulty { donor.record.found.is_wiped = false }
      if problem == :faulty { donor.record.found.parts.set(part, :faulty) }
      if problem == :missing { donor.record.found.parts.set(part, :missing) }
      next.put(donor)
    }
    :release(seen) => next.put(Item { ..(try @job_to_change(step.who, seen)).0, job: none })
    :finish(seen) => {
      (item, job) = try @job_to_change(step.who, seen)
      if item.has_unwiped_storage() { return none }
      next.put(Item { ..item, job: Job { ..job, is_finished: true } })
    }
    :correct(seen, record) => {
      item = try @record_to_change(seen)
      if @would_spoil(item, Item { ..item, record }) { return none }
      if item.taken_out.any(part => record.found.parts.get(part) != :missing) { return none }
      next.put(Item { ..item, record })
      is_marked_unwiped = item.record.found.is_wiped and not record.found.is_wiped
      if is_marked_unwiped and next.is_ready(Item { ..item, record }) { return none }
    }
    :wipe(seen) => {
      var item = try @record_to_change(seen)
      if item.record.found.parts.storage == :missing { return none }
      item.record.found.is_wiped = true
      next.put(item)
    }
    :hold_back(seen, found) => {
      item = try @item(seen.id)
      if item.has_left or not item.is_repaired() or item.job != seen.job { return none }
      if item.as_repaired() != seen.as_repaired() { return none }
      held = Item { id: item.id, record: Record { ..item.record, found }, was_held: true }
      if held.faults().is_empty() and found.is_wiped and not found.is_beyond_repair { return none }
      next.earlier_jobs.push(try item.job)
      next.items.retain(it => it.id != item.id)
      next.items.push(held)
      next.last_id += 1  // The next laptop's id skips this one's new number of arrival.
    }
    :send_back(lot) => for seen in lot {
      item = try next.item(seen.id)
      if not next.is_ready(item) { return none }
      next.put(Item { ..item, has_left: true })
    }
    :remove(seen) => {
      item = try @record_to_change(seen)
      if not step.who.is_engineer or item.job is not none or item.was_held { return none }
      if not @parts_in_repairs(item).is_empty() { return none }
      next.items.retain(it => it.id != item.id)
    }
    :share_screens(do_share) => {
      if not step.who.is_engineer or do_share == @share_screens { return none }
      if not do_share and @items.any(it => @is_getting_other_models_screen(it)) { return none }
      if @items.any(it => is_mg_getting_loose_screen(it)) { return none }
      next.share_screens = do_share
    }
    :deliver(bin, is_wiped) => {
      if not @fits_a_model(bin) or (bin.part == :storage and not is_wiped) { return none }
      next.bins.push(Bin { ..bin, id: @bins.size + 1 })
    }
    :write_off(seen, count) => {
      bin = try @bins.get(seen.id - 1)
      if not step.who.is_engineer or bin != seen or count > @free_in(bin) { return none }
      next.bins[bin.id - 1].written_off += count
    }
    :report_unwiped(seen) => {
      bin = try @bins.get(seen.id - 1)
      if bin.part != :storage or bin != seen or @free_in(bin) == 0 { return none }
      next.bins[bin.id - 1].written_off += 1
    }
    :take_out(seen, part) => {
      var item = try @item(seen.id)
      if @status(@planned().1, item) != :for_parts or @state_of(item, part) != :working {
        return none
      }

      next.bins.push(Bin { id: @bins.size + 1, part, part_type: @type_of(item, part), count: 1 })
      if part == :storage { item.record.found.is_wiped = false }
      item.record.found.parts.set(part, :missing)
      item.taken_out.push(part)
      next.put(item)
    }
  }

  next
}

fn Books.open_job(self, seen: Item) -> (Item, Job)? {
  item = try @item(seen.id)
  job = try copy item.job
  if job != seen.job or job.is_finished { return none }
  (item, job)
}

fn Books.job_to_change(self, who: Person, seen: Item) -> (Item, Job)? {
  if who == seen.job?.technician or who.is_engineer { @open_job(seen) } else { none }
}

fn Books.record_to_change(self, seen: Item) -> Item? {
  item = try @item(seen.id)
  if item.has_left or item.record != seen.record { none } else { item }
}

fn Books.would_spoil(self, item: Item, corrected: Item) -> Bool {
  (was, now) = (item.record, corrected.record)
  if item.job is not none {
    return was.is_mg != now.is_mg
      or was.found.parts != now.found.parts
      or now.found.is_beyond_repair
  }

  in_repairs = @parts_in_repairs(item)
  is_whole = corrected.faults().is_empty()
    and not now.found.is_beyond_repair
    and in_repairs.all(part => @job_with(item, part)?.is_finished == false)
  in_repairs.any(part => is_whole or was.is_mg != now.is_mg or not corrected.is_usable(part))
}

fn Books.is_getting_other_models_screen(self, item: Item) -> Bool {
  donor_id = item.job?.sources.screen?.donor_id() else return false
  item.is_on_bench() and @item(donor_id)?.record.is_mg != item.record.is_mg
}

fn is_mg_getting_loose_screen(item: Item) -> Bool {
  item.record.is_mg and item.is_on_bench() and item.job?.sources.screen is some(:loose(_))
}

// ## What the screens should show

pub data Row { id: Int, status: Status, parts: PerPart<PartState> }

pub data OpenTicket {
  id: Int,
  technician: Text,
  sources: Sources,
  needs_wiping: Bool,
  unwiped: List<(Text, Drive)>,
}

pub data BinRow { id: Int, part: Part, part_type: Text, tally: Tally, fits_a_model: Bool }

pub data Card {
  part: Part,
  part_type: Text,
  short: Int,
  spare: Int,
  waiting: List<Int>,
  to_wipe: List<Int>,
}

// `rows` are in the order of arrival, and `tickets` in that of their ids.
pub data Screens {
  totals: Totals,
  offers: List<Offer>,
  rows: List<Row>,
  tickets: List<OpenTicket>,
  cards: List<Card>,
  bins: List<BinRow>,
}

pub fn Books.screens(self) -> Screens {
  (offers, planned) = @planned()
  rows = @items.map(item => Row {
    id: item.id,
    status: @status(planned, item),
    parts: PerPart.by(part => @state_of(item, part)),
  })

  totals = Totals {
    proposed: rows.count(row => row.status == :proposed),
    on_benches: rows.count(row => row.status == :on_bench),
    waiting: rows.count(row => row.status == :waiting),
    repaired: @items.count(item => item.is_repaired()) + @earlier_jobs.size,
  }

  tickets = @items
    .filter(item => item.is_on_bench())
    .sorted_by(item => item.id)
    .filter_map(item => {
      Job { technician, sources, .. } = try item.job
      needs_wiping = item.has_unwiped_storage()
      unwiped =
        (try item.job).unwiped.map(((who, source)) => (Text(who.called), drive_from(source)))
      OpenTicket { id: item.id, technician: technician.called, sources, needs_wiping, unwiped }
    })

  cards = Part.all.flat_map(part => ["Large", "Small"].filter_map(it => planned.card(part, it)))
  bins = @bins.reversed().map(bin => {
    fitted = @users_of(bin).count(job => job.is_finished)
    promised = @users_of(bin).count(job => not job.is_finished)
    tally = Tally { free: @free_in(bin), promised, fitted, written_off: bin.written_off }
    BinRow {
      id: bin.id,
      part: bin.part,
      part_type: bin.part_type,
      tally,
      fits_a_model: @fits_a_model(bin),
    }
  })

  Screens { totals, offers, rows, tickets, cards: cards.sorted_by(card => -card.short), bins }
}

// Each laptop is named for its id, and every loose part is in one crate.
fn drive_from(source: Source) -> Drive {
  match source {
    :donor(id) => :donor("L{id}")
    :loose(_) => :loose("S1")
  }
}

fn Books.status(self, planned: Books, item: Item) -> Status {
  if item.has_left { return :sent_back }
  if item.is_on_bench() { return :on_bench }
  if not @is_broken(item) {
    return if @is_ready(item) { :ready } else { :needs_wiping }
  }

  if planned.item(item.id)?.job is not none { return :proposed }
  if planned.is_for_parts(item) { :for_parts } else { :waiting }
}

fn Books.state_of(self, item: Item, part: Part) -> PartState {
  if @job_with(item, part) is some(job) {
    return if job.is_finished { :given } else { :promised }
  }

  if item.job is some(job) and job.is_finished and job.sources.get(part) is not none {
    return :replaced
  }

  match item.record.found.parts.get(part) {
    :working => if item.is_usable(part) { :working } else { :unwiped }
    :faulty => :faulty
    :missing => :missing
  }
}

// Call this on the books that the plan leaves.
fn Books.card(self, part: Part, part_type: Str) -> Card? {
  waiting = @items
    .filter(it => @needs_repair(it) and it.faults().has(part) and @type_of(it, part) == part_type)
    .map(it => it.id)
  holders = @holders(part, part_type)
  spare = holders.count(it => it.is_usable(part) and @is_for_parts(it))
    + @bins_with(part, part_type).sum(bin => @free_in(bin))
  short = waiting.size - spare
  if short <= 0 { return none }
  var to_wipe = holders.filter(it => not it.is_usable(part)).map(it => it.id)
  to_wipe.truncate(short)
  Card { part, part_type, short, spare, waiting, to_wipe }
}
