// Several people act at the same moment, each from the same screen.
import random { Rng }
import tasks
import server/scenarios { wait }
import ./books { Action, Books, Item, Step }
import ./depot { open_depot }
import ./main { play }
import ./workday { claimed_at, do_step, draw_step, screens_of, send }

// ## On the whole server
// A simulation of the whole server only gets a few orders. Here each seed has other orders, as well
// as other steps.

data Answered { step: Step, is_saved: Bool }

test "steps that race end as if they'd been taken one at a time" (seed: u32) with scenarios {
  set_time_limit(5m)
  play(() => {
    depot = open_depot()
    var books = Books {}, dice = random.new(seed)
    for _ in 0..6 {
      for _ in 0..8 { do_step(depot, edit books, draw_step(books, edit dice)) }
      steps = draw_rivals(books, edit dice)
      (times, serial) = (steps.map(step => claimed_at(depot, step)), "L{books.last_id + 1}")
      wait(1s)
      answers = simulate(only: [], () => tasks.map_index(steps.size, i => {
        Answered { step: steps[i], is_saved: send(depot, steps[i], times[i], serial) }
      }))

      shown = screens_of(depot)
      explained = endings(books, answers).filter(it => it.screens() == shown)
      expect not explained.is_empty()
      books = copy explained[0]
    }
  })
}

// The books after each order of these steps that would have given these answers.
fn endings(books: Books, answers: [Answered]) -> List<Books> {
  if answers.is_empty() { return [books] }
  var found = List<Books>()
  for i, first in answers {
    next = books.after(first.step)
    if (next is not none) != first.is_saved { continue }
    var rest: List<Answered> = answers
    _ = rest.remove(i)
    found.append(endings(next else books, rest))
  }

  found
}

// Returns up to three steps that would each be saved if it came first. It prefers those that get in
// the first one's way. A check-in is left out, since the books don't know about serial numbers.
fn draw_rivals(books: Books, edit dice: Rng) -> List<Step> {
  var possible = List.filled_by(30, _ => draw_step(books, edit dice))
  possible.retain(step => step.action is not :check_in(_) and books.after(step) is not none)
  first = possible.pop() else return []
  possible.sort_by(step => not order_matters(books, first, step))
  possible.truncate(2)
  possible.push(first)
  possible
}

fn order_matters(books: Books, a: Step, b: Step) -> Bool {
  a_first = books.after(a)?.after(b) else return true
  a_first.screens() != books.after(b)?.after(a)?.screens()
}
