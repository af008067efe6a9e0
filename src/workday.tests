// Draws a day's work, does it on the server and in the books, and compares them after each step.
import calls { Edit, Seen }
import random { Rng }
import extra/data_table { Query }
import server/scenarios { Reply, TestClient, kill, start, wait }
import ../share/condition { Condition, Health, Problem }
import ../share/parts { Part, PerPart, Sources }
import ../share/places { Move }
import ../share/status { Status }
import ./bad_parts
import ./bench
import ./books {
  Action, Bin, BinRow, Books, Card, Item, Offer, OpenTicket, Record, Row, Screens, Step,
}
import ./deliveries { DeliveryDetails }
import ./depot { Depot, Person, claiming, open_depot, reporting_unwiped, taking_out, writing_off }
import ./dispatch
import ./fixtures { model }
import ./holds
import ./inventory
import ./laptops { LaptopDetails, LaptopRecord }
import ./main { play }
import ./models { ModelDetails }
import ./repairs
import ./shortages
import ./tickets { Claim }

const steps_in_a_day = 140

test "after each step of a day's work, every status and total is as the books say" (seed: u32)
    with scenarios {
  set_time_limit(5m)
  play(() => {
    depot = open_depot()
    var books = Books {}, dice = random.new(seed)
    for _ in 0..steps_in_a_day {
      do_step(depot, edit books, draw_step(books, edit dice))
      expect screens_of(depot) == books.screens()
    }

    kill()
    start([])
    expect screens_of(depot) == books.screens()
  })
}

// The test above would pass just as well if nearly every step were refused.
test "ten days have every kind of step, both saved and refused, and every status" {
  var outcomes = Set<Text>(), statuses = Set<Status>(), held_statuses = Set<Status>()
  for seed in 0..10 {
    var books = Books {}, dice = random.new(seed)
    for _ in 0..steps_in_a_day {
      step = draw_step(books, edit dice)
      next = books.after(step)
      outcomes.add("{kind_of(step)} {if next is none { "refused" } else { "saved" }}")
      if next is some(changed) { books = changed }
      for i, row in books.screens().rows {
        statuses.add(row.status)
        if books.items[i].was_held { held_statuses.add(row.status) }
      }
    }
  }

  expect statuses == Set.of(Status.all) and held_statuses == statuses
  expect outcomes.size == 2 * 17 - 1  // A check-in is never refused.
}

fn kind_of(step: Step) -> Str {
  match step.action {
    :check_in(_) => "check in"
    :claim_repair(_) => "claim"
    :report(item, _, _) if not step.who.is_engineer and step.who != item.job?.technician =>
      "report a colleague's"
    :report(item, part, _) if item.job?.sources.get(part) is some(:loose(_)) => "report loose"
    :report(_, _, _) => "report"
    :release(_) => "release"
    :finish(_) => "finish"
    :correct(_, _) => "correct"
    :wipe(_) => "wipe"
    :hold_back(_, _) => "hold back"
    :send_back(_) => "send back"
    :remove(_) => "remove"
    :share_screens(_) => "share screens"
    :deliver(_, _) => "deliver"
    :write_off(_, _) => "write off"
    :report_unwiped(_) => "report a free drive"
    :take_out(_, _) => "take out"
  }
}

pub fn do_step(depot: Depot, edit books: Books, step: Step) {
  wait(1s)
  next = books.after(step)
  is_saved = send(depot, step, claimed_at(depot, step), serial: "L{books.last_id + 1}")
  expect (step, is_saved) == (step, next is not none)  // A failure then prints the step.
  if next is some(changed) { books = changed }
}

// ## Drawing a step
// Most steps are for a laptop that they suit, so that a day gets far. The rest are for any.

pub fn draw_step(books: Books, edit dice: Rng) -> Step {
  if books.items.size < 6 {
    return Step { who: :ana, action: :check_in(draw_record(edit dice)) }
  }

  (offers, planned) = books.planned()
  on_bench = pick(books, edit dice, it => it.is_on_bench())
  action: Action = match dice.below(30) {
    0..=2 => :check_in(draw_record(edit dice))
    3..=7 => :claim_repair(pick(books, edit dice, it => offers.any(offer => offer.id == it.id)))
    8 | 9 => draw_report(on_bench, edit dice)
    10 => :release(on_bench)
    11 | 12 => :finish(on_bench)
    13 | 14 => draw_correction(
      pick(books, edit dice, it => books.gives_parts(it) or it.job is not none),
      edit dice,
    )
    15 => draw_correction(pick(books, edit dice, _ => true), edit dice)
    16 => :wipe(pick(books, edit dice, it => not it.record.found.is_wiped))
    17 => :send_back(
      List.filled_by(1 + dice.below(2), _ => pick(books, edit dice, it => books.is_ready(it)))
    )
    18 => :remove(pick(books, edit dice, _ => true))
    19 | 20 => draw_hold(pick(books, edit dice, it => it.is_repaired()), edit dice)
    21 | 22 => draw_delivery(edit dice)
    23 if not books.bins.is_empty() =>
      :write_off(books.bins[dice.below(books.bins.size)], 1 + dice.below(2))
    24 | 25 =>
      :take_out(pick(books, edit dice, it => planned.is_for_parts(it)), Part.all[dice.below(4)])
    26 | 27 => :report(
      pick(books, edit dice, it => it.is_on_bench() and it.faults().has(:storage)),
      :storage,
      :not_wiped,
    )
    28 if not books.bins.is_empty() => :report_unwiped(books.bins[dice.below(books.bins.size)])
    else => :share_screens(not books.share_screens)
  }

  usual: Person? = match action {
    :report(_, :storage, :not_wiped) => none
    :report(item, _, _) | :release(item) | :finish(item) => item.job?.technician
    :remove(_) | :share_screens(_) | :write_off(_, _) => Person.elena
    else => none
  }

  anyone = [Person.ana, :bruno, :elena][dice.below(3)]
  Step { who: if dice.below(3) > 0 { usual else anyone } else { anyone }, action }
}

fn pick(books: Books, edit dice: Rng, suits: fn(Item) -> Bool) -> Item {
  suited = books.items.filter(suits)
  choices = if suited.is_empty() or dice.below(6) == 0 { copy books.items } else { suited }
  choices[dice.below(choices.size)]
}

fn draw_health(edit dice: Rng) -> Health {
  match dice.below(9) {
    0 | 1 => :faulty
    2 => :missing
    else => :working
  }
}

fn record_with(
  is_mg: Bool,
  parts: PerPart<Health>,
  is_wiped: Bool,
  is_beyond_repair: Bool,
) -> Record {
  found = Condition { parts, is_wiped: is_wiped and parts.storage != :missing, is_beyond_repair }
  Record { is_mg, found }
}

fn draw_record(edit dice: Rng) -> Record {
  parts = PerPart.by(_ => draw_health(edit dice))
  record_with(dice.below(3) == 0, parts, dice.below(3) > 0, dice.below(8) == 0)
}

fn draw_report(item: Item, edit dice: Rng) -> Action {
  parts = if item.faults().is_empty() or dice.below(8) == 0 {
    Part.all.filter(_ => true)
  } else {
    item.faults()
  }

  :report(item, parts[dice.below(parts.size)], Problem.all[dice.below(3)])
}

// They're small, so that they run out.
fn draw_delivery(edit dice: Rng) -> Action {
  part_type = if dice.below(3) == 0 { "Large" } else { "Small" }
  bin = Bin { id: 0, part: Part.all[dice.below(4)], part_type, count: 1 + dice.below(3) }
  :deliver(bin, dice.below(3) > 0)
}

// Often no part is found to be bad, so that the wipe alone decides.
fn draw_hold(item: Item, edit dice: Rng) -> Action {
  parts = if dice.below(2) == 0 {
    item.as_repaired().parts
  } else {
    PerPart.by(_ => draw_health(edit dice))
  }

  :hold_back(item, record_with(false, parts, dice.below(2) > 0, dice.below(8) == 0).found)
}

// It changes one thing in the record.
fn draw_correction(item: Item, edit dice: Rng) -> Action {
  var is_mg = item.record.is_mg, parts = item.record.found.parts
  var is_wiped = item.record.found.is_wiped, is_beyond_repair = item.record.found.is_beyond_repair
  match dice.below(6) {
    0 => is_mg = not is_mg
    1 => is_wiped = not is_wiped
    2 => is_beyond_repair = not is_beyond_repair
    else => parts.set(Part.all[dice.below(4)], Health.all[dice.below(3)])
  }

  :correct(item, record_with(is_mg, parts, is_wiped, is_beyond_repair))
}

// ## The server's side

// When the repair that this step is about was claimed, which its call has to say.
pub fn claimed_at(depot: Depot, step: Step) -> Moment {
  id = match step.action {
    :report(item, _, _) | :release(item) | :finish(item) | :hold_back(item, _) => item.id
    else => return Moment.epoch()
  }

  depot.ana.send(Server.tickets.for_laptop(id))?.claimed.claimed_at else Moment.epoch()
}

// Returns false if the step is refused. `serial` is for a check-in.
pub fn send(depot: Depot, step: Step, claimed_at: Moment, serial: Str) -> Bool {
  client = depot.client(step.who)
  reply = match step.action {
    :check_in(record) => client.post_call(Server.laptops.check_in(details(depot, serial, record)))
    :claim_repair(item) => client.post_call(claiming(item.id, item.faults()))
    :report(item, part, problem) =>
      client.post_call(Server.bad_parts.report(seen_claim(item, claimed_at), part, problem))
    :release(item) => client.post_call(Server.repairs.release(seen_claim(item, claimed_at)))
    :finish(item) => client.post_call(Server.repairs.finish(seen_claim(item, claimed_at)))
    :correct(item, record) => {
      change =
        Edit.of(details(depot, "L{item.id}", item.record), details(depot, "L{item.id}", record))
      client.post_call(Server.laptops.update(item.id, change))
    }
    :wipe(item) => client.post_call(Server.laptops.mark_wiped(seen_record(depot, item)))
    :hold_back(item, found) => client.post_call(
      Server.holds.hold_back(seen_claim(item, claimed_at), Edit.of(item.as_repaired(), found))
    )
    :send_back(lot) => client.post_call(Server.dispatch.send_back(lot.map(item => item.id)))
    :remove(item) => client.post_call(Server.laptops.remove(seen_record(depot, item)))
    :share_screens(do_share) =>
      client.post_call(Server.models.update(depot.mg, Edit.of(mg(not do_share), mg(do_share))))
    :deliver(Bin { part, part_type, count, .. }, is_wiped) => client.post_call(
      Server.deliveries.record(DeliveryDetails { part, part_type, count, crate: "S1", is_wiped })
    )
    :write_off(bin, count) => client.post_call(writing_off(bin.id, count, so_far: bin.written_off))
    :report_unwiped(bin) => client.post_call(reporting_unwiped(bin.id, so_far: bin.written_off))
    :take_out(item, part) => client.post_call(taking_out(item.id, part))
  }

  // A 500 would mean that the mutation had left it to `State.rules` to stop the change.
  expect reply.status() < 500
  reply.status() < 300
}

fn details(depot: Depot, serial: Str, record: Record) -> LaptopDetails {
  model_id = if record.is_mg { depot.mg } else { depot.xo }
  LaptopDetails { serial, model_id, crate: "C1", condition: record.found }
}

fn seen_record(depot: Depot, item: Item) -> Seen<LaptopRecord> {
  Seen.of(LaptopRecord { id: item.id, details: details(depot, "L{item.id}", item.record) })
}

fn seen_claim(item: Item, claimed_at: Moment) -> Seen<Claim> {
  sources = item.job?.sources else Sources.by(_ => none)
  Seen.of(Claim { laptop_id: item.id, claimed_at, sources, reports: item.job?.reports else 0 })
}

fn mg(shares_screen: Bool) -> ModelDetails {
  var larger = model("MG", "Large")
  if shares_screen { larger.types.screen = "Small" }
  larger
}

pub fn screens_of(depot: Depot) -> Screens {
  list = depot.ana.send(Server.bench.list("", 1))
  laptops = depot.ana.send(Server.inventory.list(Query { sort: "arrival", page_size: 100 }))
  open = depot.ana.send(Server.tickets.open()).sorted_by(it => it.laptop.id)
  Screens {
    totals: list.totals,
    offers: list.offers.map(it => Offer { id: it.laptop.id, sources: sources_of(it.moves) }),
    rows: laptops.rows.map(it => Row { id: it.id, status: it.status, parts: it.parts }),
    tickets: open.map(it => OpenTicket {
      id: it.laptop.id,
      technician: it.technician,
      sources: sources_of(it.moves),
      needs_wiping: it.needs_wiping,
      unwiped: it.unwiped.map(report => (report.who, report.drive)),
    }),
    cards: depot.ana.send(Server.shortages.list()).map(it => Card {
      part: it.part,
      part_type: it.part_type,
      short: it.short,
      spare: it.spare,
      waiting: it.waiting.map(tag => tag.id),
      to_wipe: it.to_wipe.map(tag => tag.id),
    }),
    bins: depot.ana.send(Server.deliveries.list(Query { page_size: 100 })).rows.map(it => BinRow {
      id: it.id,
      part: it.part,
      part_type: it.part_type,
      tally: it.tally,
      fits_a_model: it.fits_a_model,
    }),
  }
}

fn sources_of(moves: [Move]) -> Sources {
  Sources.by(part => moves.first_where(move => move.part == part)?.origin.source())
}
