// Several people act at the same moment, each from the same screen.
import calls { CallError, Edit, Seen }
import error
import random { Rng }
import system { FakeDisk }
import tasks
import server/backend { Tx, User, fake_user }
import server/http
import server/rules
import server/saved_state
import server/scenarios { wait }
import ../share/condition { Condition }
import ../share/parts { Part }
import ./bad_parts
import ./books { Books, Step }
import ./deliveries { DeliveryDetails }
import ./depot { open_depot }
import ./dispatch
import ./fixtures { put_model, with_faults, wrecked }
import ./holds
import ./laptops { LaptopDetails }
import ./main { play }
import ./repairs { Job }
import ./roles { Role }
import ./state { State, database, store_options }
import ./take_outs
import ./tickets { Claim, claim_of }
import ./workday { claimed_at, do_step, draw_step, screens_of, send }

// ## On the whole server
// A simulation of the whole server only gets a few orders. Here each seed has other orders, as well
// as other steps.

data Answered { step: Step, is_saved: Bool }

test "steps that race end as if they'd been taken one at a time" (seed: u32) with scenarios {
  set_time_limit(5m)
  play(() => {
    depot = open_depot()
    var books = Books {}, dice = random.new(seed)
    for _ in 0..6 {
      for _ in 0..8 { do_step(depot, edit books, draw_step(books, edit dice)) }
      steps = draw_rivals(books, edit dice)
      (times, serial) = (steps.map(step => claimed_at(depot, step)), "L{books.last_id + 1}")
      wait(1s)
      answers = simulate(only: [], () => tasks.map_index(steps.size, i => {
        Answered { step: steps[i], is_saved: send(depot, steps[i], times[i], serial) }
      }))

      shown = screens_of(depot)
      explained = endings(books, answers).filter(it => it.screens() == shown)
      expect not explained.is_empty()
      books = copy explained[0]
    }
  })
}

// The books after each order of these steps that would have given these answers.
fn endings(books: Books, answers: [Answered]) -> List<Books> {
  if answers.is_empty() { return [books] }
  var found = List<Books>()
  for i, first in answers {
    next = books.after(first.step)
    if (next is not none) != first.is_saved { continue }
    var rest: List<Answered> = answers
    _ = rest.remove(i)
    found.append(endings(next else books, rest))
  }

  found
}

// Returns up to three steps that would each be saved if it came first. It prefers those that get in
// the first one's way. A check-in is left out, since the books don't know about serial numbers.
fn draw_rivals(books: Books, edit dice: Rng) -> List<Step> {
  var possible = List.filled_by(30, _ => draw_step(books, edit dice))
  possible.retain(step => step.action is not :check_in(_) and books.after(step) is not none)
  first = possible.pop() else return []
  possible.sort_by(step => not order_matters(books, first, step))
  possible.truncate(2)
  possible.push(first)
  possible
}

fn order_matters(books: Books, a: Step, b: Step) -> Bool {
  a_first = books.after(a)?.after(b) else return true
  a_first.screens() != books.after(b)?.after(a)?.screens()
}

// ## On the store alone
// These are the races that other files run on the whole server. They call the same mutations, on
// the real store and under its rules, but with no HTTP or sign-in, so they get many more orders.

// The ids count from 1.
fn stock_store(conditions: [Condition]) {
  http.as_staff(Role.engineer.rank(), engineer => database.change(engineer, (db, _) => {
    put_model(edit db, "xo", "XO", "Small")
    for index, condition in conditions {
      _ = laptops.check_in(fake_user("ana"), edit db, details(index + 1, condition))
    }
  }))
}

fn details(id: Int, condition: Condition) -> LaptopDetails {
  LaptopDetails { serial: "L{id}", model_id: "xo", crate: "C1", condition }
}

// Returns false if the mutation refuses. A broken rule fails the test.
fn try_as(who: Str, mutate: fn(User, edit State, edit Tx) fails CallError | error.Error) -> Bool {
  database.change(rules.no_caller(), (db, tx) => {
    saved_state.act_as(edit tx, who)
    mutate(fake_user(who), edit db, edit tx)
  }) catch CallError(_) {
    return false
  }

  true
}

fn try_to_claim(who: Str, laptop_id: Int, part: Part) -> Bool {
  seen = Seen.of(Job { laptop_id, faults: [part] })
  try_as(who, (user, db, tx) => { _ = repairs.claim_repair(user, edit db, edit tx, seen) })
}

fn seen_claim(id: Int) -> Seen<Claim> {
  Seen.of(claim_of(id, database.state().repairs.get(id) else panic("it has been claimed")))
}

test "in any order of everyone's claims, two screens make two repairs"
    with Fs, Disk, FileInfo, FileControl = FakeDisk.new() {
  with saved_state.Store = database.open_in("data", store_options) {
    (patient, wreck) = (with_faults([:screen]), wrecked)
    stock_store([patient, patient, patient, wreck, wreck])
    people = ["ana", "bruno", "carla"]
    wins = simulate(only: [], () => {
      tasks.map_index(9, i => try_to_claim(people[i % 3], 3 - i / 3, :screen))
    })

    db = database.state()
    expect db.repairs.all().keys() == [1, 2]
    expect db.repairs.all().values().filter_map(it => it.sources.screen?.donor_id()).sorted()
      == [4, 5]
    for i, has_won in wins {
      expect has_won == (db.repairs.get(3 - i / 3)?.technician_id == people[i % 3])
    }
  }
}

test "in any order, storage is either claimed or recorded as unwiped"
    with Fs, Disk, FileInfo, FileControl = FakeDisk.new() {
  with saved_state.Store = database.open_in("data", store_options) {
    (wiped, unwiped) = (with_faults([:screen]), with_faults([:screen], is_wiped: false))
    stock_store([with_faults([:storage]), wiped])
    change = Edit.of(details(2, wiped), details(2, unwiped))
    (is_claimed, is_corrected) = simulate(
      only: [],
      () => tasks.all(
        () => try_to_claim("ana", 1, :storage),
        () => try_as("bruno", (user, db, _) => { _ = laptops.update(user, edit db, 2, change) }),
      ),
    )

    db = database.state()
    expect is_claimed != is_corrected
    expect db.repairs.has(1) == is_claimed
    expect db.laptops.get(2)?.condition.is_wiped == is_claimed
  }
}

test "in any order, a repaired laptop is either sent back or held back, and only once"
    with Fs, Disk, FileInfo, FileControl = FakeDisk.new() {
  with saved_state.Store = database.open_in("data", store_options) {
    stock_store([with_faults([:storage]), wrecked])
    expect try_to_claim("ana", 1, :storage)
    seen = seen_claim(1)
    expect try_as("ana", (user, db, tx) => repairs.finish(user, edit db, edit tx, seen))

    found = [with_faults([:storage]), with_faults([:screen]), with_faults([:battery])]
    wins = simulate(only: [], () => tasks.map_index(3, i => match i {
      0 => try_as("ana", (user, db, _) => dispatch.send_back(user, edit db, [1]))
      else => try_as(["bruno", "carla"][i - 1], (user, db, _) => {
        _ = holds.hold_back(user, edit db, seen, Edit.of(with_faults([]), found[i]))
      })
    }))

    db = database.state()
    expect wins.count(it => it) == 1
    expect db.laptops.get(1)?.has_left == wins[0]
    expect wins.find(true).map(i => found[i]) == db.laptops.get(1)?.condition
    expect db.recipient_of(2, :storage)?.id == 1
  }
}

test "in any order, the last loose part goes to a claim or to one of two reports"
    with Fs, Disk, FileInfo, FileControl = FakeDisk.new() {
  with saved_state.Store = database.open_in("data", store_options) {
    stock_store([with_faults([:screen]), with_faults([:screen])])
    delivered = DeliveryDetails { part: :screen, part_type: "Small", count: 2, crate: "S1" }
    expect try_as("ana", (user, db, _) => { _ = deliveries.record(user, edit db, delivered) })
    expect try_to_claim("ana", 1, :screen)
    seen = seen_claim(1)
    wins = simulate(only: [], () => tasks.map_index(3, i => match i {
      0 => try_to_claim("bruno", 2, :screen)
      else => try_as("ana", (user, db, tx) => {
        _ = bad_parts.report(user, edit db, edit tx, seen, :screen, :faulty)
      })
    }))

    db = database.state()
    expect wins[1] != wins[2]
    expect db.repairs.all().keys() == [if wins[0] { 2 } else { 1 }]
    expect db.tally(1, db.deliveries.get(1) else panic("it has been recorded"))
      == state.Tally { free: 0, promised: 1, fitted: 0, written_off: 1 }
  }
}

test "in any order, a screen is claimed in its laptop, or taken out once and then claimed"
    with Fs, Disk, FileInfo, FileControl = FakeDisk.new() {
  with saved_state.Store = database.open_in("data", store_options) {
    stock_store([with_faults([:screen]), wrecked])
    wins = simulate(only: [], () => tasks.map_index(3, i => match i {
      0 => try_to_claim("carla", 1, :screen)
      else => try_as(["ana", "bruno"][i - 1], (user, db, _) => {
        _ = take_outs.take_out(user, edit db, 2, :screen, "S1")
      })
    }))

    db = database.state()
    expect wins[0] and not (wins[1] and wins[2])
    (source, health) =
      (db.repairs.get(1)?.sources.screen, db.laptops.get(2)?.condition.parts.screen)
    if wins[1] or wins[2] {
      expect db.deliveries.size() == 1 and source == some(:loose(1)) and health == :missing
    } else {
      expect db.deliveries.size() == 0 and source == some(:donor(2)) and health == :working
    }
  }
}
