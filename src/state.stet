// What the server saves. Rows are held in memory, and each change is synced to a log on disk before
// the reply is sent. rules.stet has the rules that every change has to keep.
part rules

import fields
import server/members
import server/saved_state
import server/store
import ../share/condition { Condition }
import ../share/events { DeliveryEvent, Event }
import ../share/parts { Part, PerPart, Source, Sources }
import ../share/spelling { Crate, ModelName, PartType, Serial, serial_key }
import ./roles { Role }
import ./state_lemmas
import ./state_spec {
  has_lost, held_repair_has, is_promised_or_given, is_taken_out, number_fitted, number_free,
  number_promised, repair_has,
}

// A form shows the message that follows each `where`.
pub type UserName = Text
  where not it.is_blank() and it.char_count() <= 100, "Enter a name of up to 100 characters."

// Two models share a part if they have the same type of it.
pub data Model { name: ModelName, types: PerPart<PartType> }

pub type Note = Text where it.char_count() <= 500, "Keep the note to 500 characters."

// `condition` is how the laptop was found, at check-in or when it was last held back, less any part
// that has been taken out. The parts that repairs have moved since are in the repairs.
pub data Laptop {
  serial: Serial,
  model_id: Text,
  crate: Crate,
  condition: Condition,
  note: Note,
  has_left: Bool = false,
  last_hold: Int? = none,  // a key of `State.holds`
}

// A lower number arrived earlier. A laptop that's held back counts as arriving again.
pub fn Laptop.arrival(self, id: Int) -> Int { @last_hold else id }

// `serial_key` isn't unique, since older records may share one. A rule lets no more do so.
pub data LaptopIndexes { serial_key: store.Index<Text>, model: store.Index<Text> }

pub LaptopIndexes is store.Indexes<Int, Laptop> {
  fn add_keys(edit self, _id: Int, laptop: Laptop) {
    // One that has gone back to school may break again, and be checked in afresh.
    if not laptop.has_left { @serial_key.add(serial_key(laptop.serial)) }
    @model.add(laptop.model_id)
  }
}

// A repair that a technician has claimed. Its `sources` are the only record that a part is
// promised, so releasing a repair just removes it.
pub data Repair {
  technician_id: Text,
  sources: Sources,
  claimed_at: Moment,
  finished_at: Moment? = none,
  reports: Int = 0,  // of bad parts. A loose one may be replaced from the same delivery.
}

pub Repair is store.Row {
  version = 2

  fn upgrade(take old: RepairV1) -> Repair {
    Repair {
      technician_id: old.technician_id,
      sources: Sources.by(part => old.sources.get(part).map(id => Source.donor(id))),
      claimed_at: old.claimed_at,
      finished_at: old.finished_at,
    }
  }
}

// A repair as it was saved when every part came from a laptop.
data RepairV1 {
  technician_id: Text,
  sources: PerPart<Int?>,
  claimed_at: Moment,
  finished_at: Moment? = none,
}

pub RepairV1 is store.Row

pub fn Repair.is_finished(self) -> Bool { @finished_at is not none }

// Names one part of one laptop.
pub fn part_key(laptop_id: Int, part: Part) -> (Int, Int) { (laptop_id, Int(part)) }

fn add_part_keys(edit index: store.Index<(Int, Int)>, sources: Sources) {
  if sources.screen is some(:donor(id)) { index.add(part_key(id, :screen)) }
  if sources.keyboard is some(:donor(id)) { index.add(part_key(id, :keyboard)) }
  if sources.battery is some(:donor(id)) { index.add(part_key(id, :battery)) }
  if sources.storage is some(:donor(id)) { index.add(part_key(id, :storage)) }
}

fn add_delivery_keys(edit index: store.Index<Int>, sources: Sources) {
  if sources.screen is some(:loose(id)) { index.add(id) }
  if sources.keyboard is some(:loose(id)) { index.add(id) }
  if sources.battery is some(:loose(id)) { index.add(id) }
  if sources.storage is some(:loose(id)) { index.add(id) }
}

// `promised` and `fitted` are by the id of a delivery.
pub data RepairIndexes {
  part: store.Index<(Int, Int)>,
  open: store.Index<Moment>,
  promised: store.Index<Int>,
  fitted: store.Index<Int>,
}

pub RepairIndexes is store.Indexes<Int, Repair> {
  fn add_keys(edit self, _id: Int, repair: Repair) {
    add_part_keys(edit @part, repair.sources)
    if repair.is_finished() {
      add_delivery_keys(edit @fitted, repair.sources)
    } else {
      @open.add(repair.claimed_at)
      add_delivery_keys(edit @promised, repair.sources)
    }
  }
}

// The condition and the finished repair that a laptop had on record until it was held back.
pub data Hold { laptop_id: Int, condition: Condition, repair: Repair }

pub data HoldIndexes { part: store.Index<(Int, Int)>, fitted: store.Index<Int> }

pub HoldIndexes is store.Indexes<Int, Hold> {
  fn add_keys(edit self, _arrival: Int, hold: Hold) {
    add_part_keys(edit @part, hold.repair.sources)
    add_delivery_keys(edit @fitted, hold.repair.sources)
  }
}

pub data Entry { event: Event, user_id: Text, at: Moment }

pub type PartCount = Int where 1 <= it <= 500, "Enter a number from 1 to 500."

// Loose parts of one type, which arrived together. Those that are promised or fitted are only
// recorded in the repairs.
pub data Delivery {
  part: Part,
  part_type: PartType,
  count: PartCount,
  crate: Crate,
  is_wiped: Bool,
  note: Note,
  written_off: Int = 0,

  // The id of the laptop that it was taken out of. This is the only record of that, so the laptop
  // can't lose the part without the stock gaining it.
  taken_from: Int? = none,
} where (part != :storage or is_wiped) and 0 <= written_off <= count

pub data DeliveryIndexes { part: store.Index<(Int, Int)> }

pub DeliveryIndexes is store.Indexes<Int, Delivery> {
  fn add_keys(edit self, _id: Int, delivery: Delivery) {
    if delivery.taken_from is some(laptop_id) { @part.add(part_key(laptop_id, delivery.part)) }
  }
}

pub data DeliveryEntry { event: DeliveryEvent, laptop_id: Int?, user_id: Text, at: Moment }

// What has become of a delivery's parts.
pub data Tally { free: Int, promised: Int, fitted: Int, written_off: Int }

pub Tally is fields.Fields

// Everyone at the depot works on the same stock, so anyone who is signed in may see all of this.
pub type State {
  // By user id. Show these to others, and not email addresses.
  pub names: store.Table<Text, UserName> = store.Table(),
  pub models: store.Table<Text, Model> = store.Table(),  // by id

  // By id. Ids count up as laptops arrive, and none is used again.
  pub laptops: store.Table<Int, Laptop, store.InMemory, LaptopIndexes> = store.Table(),
  pub last_laptop_id: Int = 0,  // A hold uses one up too, as its laptop's new arrival.

  // By the id of the laptop that's repaired. If that's held back, its repair moves to `holds`.
  pub repairs: store.Table<Int, Repair, store.InMemory, RepairIndexes> = store.Table(),
  pub holds: store.Table<Int, Hold, store.InMemory, HoldIndexes> = store.Table(),  // by arrival

  // By the laptop's id, and then in order.
  pub history: store.Table<(Int, Text), Entry> = store.Table(),

  // By id, with the oldest first.
  pub deliveries: store.Table<Int, Delivery, store.InMemory, DeliveryIndexes> = store.Table(),
  pub last_delivery_id: Int = 0,

  // By the delivery's id, and then in order.
  pub delivery_history: store.Table<(Int, Text), DeliveryEntry> = store.Table(),
}

pub State is store.Tables

// A laptop that's getting a donor's part, or has got it, and the repair that it's for. That may be
// from before the laptop was held back.
pub data Recipient { id: Int, repair: Repair }

// Returns none if no repair has this part, or has ever had it fitted.
pub fn State.recipient_of(self, donor_id: Int, part: Part) -> Recipient? {
  claim (result is not none) == is_promised_or_given(self, part, donor_id)
  claim if result is some(it) {
    (repair_has(self, it.id, part, donor_id) and @repairs.row(it.id) == it.repair)
      or any arrival: Int {
        held_repair_has(self, arrival, part, donor_id) and @holds.row(arrival)?.laptop_id == it.id
      }
  }

  claim if result is some(it) and it.repair.is_finished() { has_lost(self, donor_id, part) }

  if @repairs.all_with_key(it => it.part, part_key(donor_id, part)).keys().first() is some(id) {
    return Recipient { id, repair: @repairs.get(id) else panic("an index only has saved rows") }
  }

  Hold { laptop_id, repair, .. } = take try @hold_with(donor_id, part)
  Recipient { id: laptop_id, repair }
}

// The hold that has the repair which fitted this part.
pub fn State.hold_with(self, donor_id: Int, part: Part) -> Hold? {
  claim (result is none)
    == every arrival: Int { not held_repair_has(self, arrival, part, donor_id) }
  claim if result is some(hold) {
    any arrival: Int {
      held_repair_has(self, arrival, part, donor_id) and @holds.row(arrival) == hold
    }
  }

  @holds.get(try @holds.all_with_key(it => it.part, part_key(donor_id, part)).keys().first())
}

pub fn State.recipients_of(self, donor_id: Int) -> List<Recipient> {
  Part.all.filter_map(part => @recipient_of(donor_id, part))
}

// The plan asks this of every part on the shelves, so unlike `recipient_of`, it copies no repair.
pub fn State.is_promised_or_given(self, id: Int, part: Part) -> Bool {
  claim result == is_promised_or_given(self, part, id)

  key = part_key(id, part)
  @repairs.count_by(it => it.part, key) > 0 or @holds.count_by(it => it.part, key) > 0
}

// Whether this part has been taken out of the laptop, to be kept as a loose one.
pub fn State.is_taken_out(self, id: Int, part: Part) -> Bool {
  claim result == is_taken_out(self, part, id)

  @deliveries.count_by(it => it.part, part_key(id, part)) > 0
}

pub fn State.gives_part(self, id: Int, part: Part) -> Bool {
  @is_promised_or_given(id, part) or @is_taken_out(id, part)
}

pub fn State.gives_parts(self, id: Int) -> Bool { Part.all.any(part => @gives_part(id, part)) }

pub fn State.is_in_a_repair(self, id: Int) -> Bool {
  @repairs.has(id)
    or Part.all.any(part => @is_promised_or_given(id, part))
    or @laptops.get(id)?.last_hold is not none
}

pub fn State.tally(self, id: Int, delivery: Delivery) -> Tally {
  claim result.free + result.promised + result.fitted + result.written_off == delivery.count
  claim result.promised >= 0 and result.fitted >= 0 and result.written_off >= 0
  claim result.written_off == delivery.written_off
  claim if @deliveries.row(id) == delivery and (result.free >= 0 or number_free(self, id) >= 0) {
    result.free == number_free(self, id)
      and result.promised == number_promised(self, id)
      and result.fitted == number_fitted(self, id)
  }

  proof state_lemmas.indexes_agree(self, id)
  promised = @repairs.count_by(it => it.promised, id)
  fitted = @repairs.count_by(it => it.fitted, id) + @holds.count_by(it => it.fitted, id)
  written_off = delivery.written_off
  Tally { free: delivery.count - promised - fitted - written_off, promised, fitted, written_off }
}

// The ids of the laptops at the depot that have this serial number, in any capitals.
pub fn State.holders_of(self, serial: Str) -> List<Int> {
  claim every id: Int {
    result.has(id)
      == (@laptops.row(id) is some(it)
        and not it.has_left
        and serial_key(it.serial) == serial_key(serial))
  }

  @laptops.all_with_key(it => it.serial_key, serial_key(serial)).keys()
}

pub fn State.model_of(self, laptop: Laptop) -> Model {
  @models.get(laptop.model_id) else panic("every laptop's model is listed")
}

pub const database = saved_state.Database<State>.new()

// Users sign in with an email address that they've shown is theirs. Their session is in a cookie.
pub const store_options: saved_state.Options = saved_state.Options {
  members: members.Options {
    token_transport: :cookie,
    names: :confirmed_emails,
    // So that an admin who leaves can be removed by another. Any admin can then demote or disable
    // the rest, so say that in your README.
    top_role: Role.admin.rank(),
  },
}
