// What the server saves, and the rules that it follows. Rows are held in memory, and each change is
// synced to a log on disk before the reply is sent.
import fields
import server/members
import server/saved_state
import server/store
import ../share/condition { Condition }
import ../share/events { DeliveryEvent, Event }
import ../share/parts { Part, PerPart, Source, Sources }
import ../share/spelling { Crate, ModelName, PartType, Serial, has_no_small_letters, serial_key }
import ./journal
import ./roles { Role }
import ./rules {
  all_affected, deliveries_add_up, fixes_every_fault, has_only_more_written_off,
  has_parts_to_itself, held_parts_stay_given, is_apart_from_donors, is_fit_for_school,
  is_in_last_hold, is_promise_changed, is_what_was_lost, keeps_only_wiped_storage,
  only_stops_its_storage, stops_a_repaired_laptop, taken_out_parts_stay_out,
  takes_only_wiped_storage,
}
import ./state_lemmas
import ./state_spec {
  held_repair_has, is_promised_or_given, is_taken_out, is_valid, no_delivery_overdrawn,
  number_fitted, number_free, number_promised, only_broken_give, repair_has,
}

// A form shows the message that follows each `where`.
pub type UserName = Text
  where not it.is_blank() and it.char_count() <= 100, "Enter a name of up to 100 characters."

// Two models share a part if they have the same type of it.
pub data Model { name: ModelName, types: PerPart<PartType> }

pub type Note = Text where it.char_count() <= 500, "Keep the note to 500 characters."

// `condition` is how the laptop was found, at check-in or when it was last held back, less any part
// that has been taken out. The parts that repairs have moved since are in the repairs.
pub data Laptop {
  serial: Serial,
  model_id: Text,
  crate: Crate,
  condition: Condition,
  note: Note,
  has_left: Bool = false,
  last_hold: Int? = none,  // a key of `State.holds`
}

// A lower number arrived earlier. A laptop that's held back counts as arriving again.
pub fn Laptop.arrival(self, id: Int) -> Int { @last_hold else id }

// `serial_key` isn't unique, since older records may share one. `State.rules` lets no more do so.
pub data LaptopIndexes { serial_key: store.Index<Text>, model: store.Index<Text> }

pub LaptopIndexes is store.Indexes<Int, Laptop> {
  fn add_keys(edit self, _id: Int, laptop: Laptop) {
    // One that has gone back to school may break again, and be checked in afresh.
    if not laptop.has_left { @serial_key.add(serial_key(laptop.serial)) }
    @model.add(laptop.model_id)
  }
}

// A repair that a technician has claimed. Its `sources` are the only record that a part is
// promised, so releasing a repair just removes it.
pub data Repair {
  technician_id: Text,
  sources: Sources,
  claimed_at: Moment,
  finished_at: Moment? = none,
  reports: Int = 0,  // of bad parts. A loose one may be replaced from the same delivery.
}

pub Repair is store.Row {
  version = 2

  fn upgrade(take old: RepairV1) -> Repair {
    Repair {
      technician_id: old.technician_id,
      sources: Sources.by(part => old.sources.get(part).map(id => Source.donor(id))),
      claimed_at: old.claimed_at,
      finished_at: old.finished_at,
    }
  }
}

// A repair as it was saved when every part came from a laptop.
data RepairV1 {
  technician_id: Text,
  sources: PerPart<Int?>,
  claimed_at: Moment,
  finished_at: Moment? = none,
}

pub RepairV1 is store.Row

pub fn Repair.is_finished(self) -> Bool { @finished_at is not none }

// Names one part of one laptop.
pub fn part_key(laptop_id: Int, part: Part) -> (Int, Int) { (laptop_id, Int(part)) }

fn add_part_keys(edit index: store.Index<(Int, Int)>, sources: Sources) {
  if sources.screen is some(:donor(id)) { index.add(part_key(id, :screen)) }
  if sources.keyboard is some(:donor(id)) { index.add(part_key(id, :keyboard)) }
  if sources.battery is some(:donor(id)) { index.add(part_key(id, :battery)) }
  if sources.storage is some(:donor(id)) { index.add(part_key(id, :storage)) }
}

fn add_delivery_keys(edit index: store.Index<Int>, sources: Sources) {
  if sources.screen is some(:loose(id)) { index.add(id) }
  if sources.keyboard is some(:loose(id)) { index.add(id) }
  if sources.battery is some(:loose(id)) { index.add(id) }
  if sources.storage is some(:loose(id)) { index.add(id) }
}

// `promised` and `fitted` are by the id of a delivery.
pub data RepairIndexes {
  part: store.Index<(Int, Int)>,
  open: store.Index<Moment>,
  promised: store.Index<Int>,
  fitted: store.Index<Int>,
}

pub RepairIndexes is store.Indexes<Int, Repair> {
  fn add_keys(edit self, _id: Int, repair: Repair) {
    add_part_keys(edit @part, repair.sources)
    if repair.is_finished() {
      add_delivery_keys(edit @fitted, repair.sources)
    } else {
      @open.add(repair.claimed_at)
      add_delivery_keys(edit @promised, repair.sources)
    }
  }
}

// The condition and the finished repair that a laptop had on record until it was held back.
pub data Hold { laptop_id: Int, condition: Condition, repair: Repair }

pub data HoldIndexes { part: store.Index<(Int, Int)>, fitted: store.Index<Int> }

pub HoldIndexes is store.Indexes<Int, Hold> {
  fn add_keys(edit self, _arrival: Int, hold: Hold) {
    add_part_keys(edit @part, hold.repair.sources)
    add_delivery_keys(edit @fitted, hold.repair.sources)
  }
}

pub data Entry { event: Event, user_id: Text, at: Moment }

pub type PartCount = Int where 1 <= it <= 500, "Enter a number from 1 to 500."

// Loose parts of one type, which arrived together. Those that are promised or fitted are only
// recorded in the repairs.
pub data Delivery {
  part: Part,
  part_type: PartType,
  count: PartCount,
  crate: Crate,
  is_wiped: Bool,
  note: Note,
  written_off: Int = 0,

  // The id of the laptop that it was taken out of. This is the only record of that, so the laptop
  // can't lose the part without the stock gaining it.
  taken_from: Int? = none,
} where (part != :storage or is_wiped) and 0 <= written_off <= count

pub data DeliveryIndexes { part: store.Index<(Int, Int)> }

pub DeliveryIndexes is store.Indexes<Int, Delivery> {
  fn add_keys(edit self, _id: Int, delivery: Delivery) {
    if delivery.taken_from is some(laptop_id) { @part.add(part_key(laptop_id, delivery.part)) }
  }
}

pub data DeliveryEntry { event: DeliveryEvent, laptop_id: Int?, user_id: Text, at: Moment }

// What has become of a delivery's parts.
pub data Tally { free: Int, promised: Int, fitted: Int, written_off: Int }

pub Tally is fields.Fields

// Everyone at the depot works on the same stock, so anyone who is signed in may see all of this.
pub type State {
  // By user id. Show these to others, and not email addresses.
  pub names: store.Table<Text, UserName> = store.Table(),
  pub models: store.Table<Text, Model> = store.Table(),  // by id

  // By id. Ids count up as laptops arrive, and none is used again.
  pub laptops: store.Table<Int, Laptop, store.InMemory, LaptopIndexes> = store.Table(),
  pub last_laptop_id: Int = 0,  // A hold uses one up too, as its laptop's new arrival.

  // By the id of the laptop that's repaired. If that's held back, its repair moves to `holds`.
  pub repairs: store.Table<Int, Repair, store.InMemory, RepairIndexes> = store.Table(),
  pub holds: store.Table<Int, Hold, store.InMemory, HoldIndexes> = store.Table(),  // by arrival

  // By the laptop's id, and then in order.
  pub history: store.Table<(Int, Text), Entry> = store.Table(),

  // By id, with the oldest first.
  pub deliveries: store.Table<Int, Delivery, store.InMemory, DeliveryIndexes> = store.Table(),
  pub last_delivery_id: Int = 0,

  // By the delivery's id, and then in order.
  pub delivery_history: store.Table<(Int, Text), DeliveryEntry> = store.Table(),
}

pub State is store.Tables

// A laptop that's getting a donor's part, or has got it, and the repair that it's for. That may be
// from before the laptop was held back.
pub data Recipient { id: Int, repair: Repair }

// Returns none if no repair has this part, or has ever had it fitted.
pub fn State.recipient_of(self, donor_id: Int, part: Part) -> Recipient? {
  claim (result is not none) == is_promised_or_given(self, part, donor_id)
  claim if result is some(it) {
    (repair_has(self, it.id, part, donor_id) and @repairs.row(it.id) == it.repair)
      or any arrival: Int {
        held_repair_has(self, arrival, part, donor_id) and @holds.row(arrival)?.laptop_id == it.id
      }
  }

  if @repairs.all_with_key(it => it.part, part_key(donor_id, part)).keys().first() is some(id) {
    return Recipient { id, repair: @repairs.get(id) else panic("an index only has saved rows") }
  }

  Hold { laptop_id, repair, .. } = take try @hold_with(donor_id, part)
  Recipient { id: laptop_id, repair }
}

// The hold that has the repair which fitted this part.
pub fn State.hold_with(self, donor_id: Int, part: Part) -> Hold? {
  claim (result is none)
    == every arrival: Int { not held_repair_has(self, arrival, part, donor_id) }
  claim if result is some(hold) {
    any arrival: Int {
      held_repair_has(self, arrival, part, donor_id) and @holds.row(arrival) == hold
    }
  }

  @holds.get(try @holds.all_with_key(it => it.part, part_key(donor_id, part)).keys().first())
}

pub fn State.recipients_of(self, donor_id: Int) -> List<Recipient> {
  Part.all.filter_map(part => @recipient_of(donor_id, part))
}

// Whether this part has been taken out of the laptop, to be kept as a loose one.
pub fn State.is_taken_out(self, id: Int, part: Part) -> Bool {
  claim result == is_taken_out(self, part, id)

  @deliveries.count_by(it => it.part, part_key(id, part)) > 0
}

pub fn State.gives_part(self, id: Int, part: Part) -> Bool {
  @recipient_of(id, part) is not none or @is_taken_out(id, part)
}

pub fn State.gives_parts(self, id: Int) -> Bool { Part.all.any(part => @gives_part(id, part)) }

pub fn State.is_in_a_repair(self, id: Int) -> Bool {
  @repairs.has(id)
    or Part.all.any(part => @recipient_of(id, part) is not none)
    or @laptops.get(id)?.last_hold is not none
}

pub fn State.tally(self, id: Int, delivery: Delivery) -> Tally {
  claim result.free + result.promised + result.fitted + result.written_off == delivery.count
  claim result.promised >= 0 and result.fitted >= 0 and result.written_off >= 0
  claim result.written_off == delivery.written_off
  claim if @deliveries.row(id) == delivery and (result.free >= 0 or number_free(self, id) >= 0) {
    result.free == number_free(self, id)
      and result.promised == number_promised(self, id)
      and result.fitted == number_fitted(self, id)
  }

  proof state_lemmas.indexes_agree(self, id)
  promised = @repairs.count_by(it => it.promised, id)
  fitted = @repairs.count_by(it => it.fitted, id) + @holds.count_by(it => it.fitted, id)
  written_off = delivery.written_off
  Tally { free: delivery.count - promised - fitted - written_off, promised, fitted, written_off }
}

// The ids of the laptops at the depot that have this serial number, in any capitals.
pub fn State.holders_of(self, serial: Str) -> List<Int> {
  claim every id: Int {
    result.has(id)
      == (@laptops.row(id) is some(it)
        and not it.has_left
        and serial_key(it.serial) == serial_key(serial))
  }

  @laptops.all_with_key(it => it.serial_key, serial_key(serial)).keys()
}

pub fn State.model_of(self, laptop: Laptop) -> Model {
  @models.get(laptop.model_id) else panic("every laptop's model is listed")
}

pub const database = saved_state.Database<State>.new()

// Users sign in with an email address that they've shown is theirs. Their session is in a cookie.
pub const store_options: saved_state.Options = saved_state.Options {
  members: members.Options {
    token_transport: :cookie,
    names: :confirmed_emails,
    // So that an admin who leaves can be removed by another. Any admin can then demote or disable
    // the rest, so say that in your README.
    top_role: Role.admin.rank(),
  },
}

pub State is saved_state.Stored {
  keeps_members = true
  keeps_jobs = true
  staff_role = Role.engineer.rank()  // The lowest rank for an export that takes `Staff`.

  fn add_to_change(before: State, edit after: State, edit tx: saved_state.Tx) {
    journal.record_change(before, edit after, edit tx)
  }

  // This runs after every change, whichever mutation, job or sign-up made it. If a rule is broken,
  // nothing is saved.
  fn rules(before: State, after: State, edit tx: saved_state.Tx) {
    State {
      names,
      models,
      laptops,
      last_laptop_id,
      repairs,
      holds,
      history,
      deliveries,
      last_delivery_id,
      delivery_history,
    } = after

    is_engineer = tx.role >= Role.engineer.rank()

    only_own_name = names.all_changes(before.names, (member_id, _, _) => member_id == tx.user_id)
    tx.guard_rule("only an engineer can set someone else's name", only_own_name or is_engineer)

    same_models = models.all_changes(before.models, (_, _, _) => false)
    kept_models =
      tx.keeps_rule("only an engineer can change the models", same_models or is_engineer)
    proved require kept_models

    none_removed = laptops.all_changes(before.laptops, (_, _, saved) => saved is not none)
    kept_none_removed =
      tx.keeps_rule("only an engineer can remove a laptop", none_removed or is_engineer)
    proved require kept_none_removed

    // The planner goes by the order of arrival, and the history is kept by id.
    in_order = last_laptop_id >= before.last_laptop_id
      and laptops.all_changes(before.laptops, (id, was, saved) => {
        laptop = saved else return true
        (was is not none or before.last_laptop_id < id <= last_laptop_id)
          and (was?.last_hold == laptop.last_hold
            or (laptop.last_hold is some(it) and before.last_laptop_id < it <= last_laptop_id))
      })

    kept_in_order = tx.keeps_rule("ids count up as laptops arrive", in_order)
    proved require kept_in_order

    in_own_name =
      repairs.all_new_values(before.repairs, it => it.technician_id, id => id == tx.user_id)
    kept_in_own_name = tx.keeps_rule("nobody claims a repair for someone else", in_own_name)
    proved require kept_in_own_name

    only_own = repairs.all_changes(before.repairs, (_, was, saved) => {
      repair = was else return true
      repair.is_finished()
        or repair.technician_id == tx.user_id
        or only_stops_its_storage(before, after, repair, saved)
    })

    kept_only_own = tx.keeps_rule(
      "only its technician or an engineer can change a repair, except to stop its storage",
      only_own or is_engineer,
    )
    proved require kept_only_own

    same_technician = repairs.all_changes(before.repairs, (_, was, saved) => {
      was is none or saved is none or was?.technician_id == saved?.technician_id
    })

    kept_same_technician = tx.keeps_rule("a repair keeps its technician", same_technician)
    proved require kept_same_technician

    // It may only move to its laptop's hold, and stays there for good.
    only_open = holds.all_old_rows(before.holds, _ => false)
      and repairs.all_changes(before.repairs, (id, was, saved) => {
        repair = was else return true
        not repair.is_finished() or (saved is none and is_in_last_hold(after, id, repair))
      })

    kept_only_open = tx.keeps_rule("a finished repair is never changed", only_open)
    proved require kept_only_open

    holds_stop = holds.all_changes(before.holds, (_, _, saved) => {
      hold = saved else return true
      stops_a_repaired_laptop(before, after, hold)
    })

    kept_holds_stop = tx.keeps_rule("a hold stops a repaired laptop from leaving", holds_stop)
    proved require kept_holds_stop

    held_stay = laptops.all_changes(before.laptops, (_, was, saved) => {
      was?.last_hold is none or saved is not none
    })

    kept_held_stay = tx.keeps_rule("a laptop that has been held back isn't removed", held_stay)
    proved require kept_held_stay

    wiped_first = repairs.all_changes(before.repairs, (id, _, saved) => {
      repair = saved else return true
      not repair.is_finished() or keeps_only_wiped_storage(after, id, repair)
    })

    kept_wiped_first = tx.keeps_rule("a repair isn't finished with unwiped storage", wiped_first)
    proved require kept_wiped_first

    leaves_fit = laptops.all_changes(before.laptops, (id, _, saved) => {
      laptop = saved else return true
      not laptop.has_left or is_fit_for_school(after, id, laptop)
    })

    kept_leaves_fit = tx.keeps_rule("a laptop only leaves if it works and is wiped", leaves_fit)
    proved require kept_leaves_fit

    is_held = laptops.all_changes(before.laptops, (id, was, saved) => {
      laptop = saved else return true
      is_news = was?.condition.is_wiped == true and not laptop.condition.is_wiped
      not (is_news and is_fit_for_school(after, id, laptop))
    })

    tx.guard_rule("a laptop isn't left ready to go once it's marked as not wiped", is_held)

    only_present = laptops.all_old_rows(before.laptops, laptop => not laptop.has_left)
    kept_only_present = tx.keeps_rule("a laptop that has left is never changed", only_present)
    proved require kept_only_present

    // These two only look at what a change spells anew, since older records may break them.
    are_capitals = laptops.all_new_values(before.laptops, it => it.serial, has_no_small_letters)
      and laptops.all_new_values(before.laptops, it => it.crate, has_no_small_letters)
      and deliveries.all_new_values(before.deliveries, it => it.crate, has_no_small_letters)
    tx.guard_rule("serial numbers and crates are saved in capitals", are_capitals)

    only_once = laptops.all_changes(before.laptops, (id, was, saved) => {
      laptop = saved else return true
      was?.serial == laptop.serial or after.holders_of(laptop.serial).all(it => it == id)
    })

    kept_only_once = tx.keeps_rule("a serial number isn't checked in twice", only_once)
    proved require kept_only_once

    only_grows = history.all_old_rows(before.history, _ => false)
      and delivery_history.all_old_rows(before.delivery_history, _ => false)
    kept_only_grows = tx.keeps_rule("the history is never changed", only_grows)
    proved require kept_only_grows

    // The oldest delivery is used first.
    newest_last = last_delivery_id >= before.last_delivery_id
      and deliveries.all_changes(before.deliveries, (id, was, _) => {
        was is not none or before.last_delivery_id < id <= last_delivery_id
      })

    kept_newest_last = tx.keeps_rule("ids count up as deliveries arrive", newest_last)
    proved require kept_newest_last

    as_delivered = deliveries.all_changes(before.deliveries, (_, was, saved) => {
      delivered = was else return true
      saved is some(it) and has_only_more_written_off(it, delivered)
    })

    kept_as_delivered = tx.keeps_rule("a delivery is never edited or removed", as_delivered)
    proved require kept_as_delivered

    // A technician's report writes off the one part that a repair had, or one free drive.
    none_written_off = deliveries.all_changes(before.deliveries, (id, was, saved) => {
      delivery = saved else return true
      more = delivery.written_off - (was?.written_off else 0)
      more == 0
        or (more == 1 and (delivery.part == :storage or is_promise_changed(before, after, id)))
    })

    kept_none_written_off = tx.keeps_rule(
      "only an engineer can write off free parts, except for one drive",
      none_written_off or is_engineer,
    )
    proved require kept_none_written_off

    as_lost = deliveries.all_changes(before.deliveries, (_, was, saved) => {
      delivery = saved else return true
      id = delivery.taken_from else return true
      was is not none or is_what_was_lost(before, after, id, delivery)
    })

    kept_as_lost = tx.keeps_rule("loose stock gains just the part that a laptop loses", as_lost)
    proved require kept_as_lost

    if not tx.skips_proof {
      proved require if is_valid(before) { is_held }

      // `invariants` guards these seven as the server runs. Here they're proved without that.
      proved require if is_valid(before) { state_spec.no_part_promised_twice(after) }
      proved require if is_valid(before) { state_spec.no_donor_repaired(after) }
      proved require if is_valid(before) { state_spec.every_fault_fixed(after) }
      proved require if is_valid(before) { state_spec.only_wiped_storage_promised(after) }
      proved require if is_valid(before) { state_spec.given_parts_stay_given(after) }
      proved require if is_valid(before) { state_spec.taken_out_parts_stay_out(after) }
      proved require if is_valid(before) and no_delivery_overdrawn(before) {
        no_delivery_overdrawn(after)
      }

      // No laptop that works is taken apart.
      proved require if is_valid(before) and only_broken_give(before) { only_broken_give(after) }
    }
  }

  // These are also tested on all the rows that a new release finds.
  fn invariants(before: State, after: State, edit checks: saved_state.Checks) {
    State { models, laptops, .. } = after
    has_model = laptops.all_new_values(
      before.laptops,
      laptop => laptop.model_id,
      id => models.has(id),
    )
      and models.all_changes(
        before.models,
        (id, _, _) => models.has(id) or laptops.count_by(it => it.model, id) == 0,
      )
    kept_has_model = checks.keeps_rule("every laptop's model is listed", has_model)
    proved require kept_has_model

    checks.guard_rule("no part is promised twice", all_affected(before, after, has_parts_to_itself))
    checks.guard_rule(
      "a laptop that gives parts is never repaired",
      all_affected(before, after, is_apart_from_donors),
    )
    checks.guard_rule("a repair fixes every fault", all_affected(before, after, fixes_every_fault))
    checks.guard_rule(
      "unwiped storage is never promised",
      all_affected(before, after, takes_only_wiped_storage),
    )
    checks.guard_rule("a held-back laptop's parts stay given", held_parts_stay_given(before, after))
    checks.guard_rule("a delivery's parts add up", deliveries_add_up(before, after))
    checks.guard_rule("a part that's taken out stays out", taken_out_parts_stay_out(before, after))
  }
}
