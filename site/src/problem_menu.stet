// The menu for a promised part that turns out to be no good.
import calls
import widgets/dialog
import widgets/menus
import widgets/toasts
import ../../share/condition { Problem }
import ../../share/places { Move }
import ../../src/bad_parts
import ../../src/tickets { Claim, Ticket }

pub view ProblemMenu(ticket: Ticket, move: Move) {
  live decision = calls.deciding_on(ticket.claimed)
  live problems = ticket.may_report.filter(problem => problem.applies_to(move.part))

  fn ask(problem: Problem) {
    question = match move.origin {
      :laptop(donor) => "Record that the {move.part.name} of {donor.serial} {problem.words}?"
      :loose(_) => "Record that this loose {move.part.name} {problem.words}, and write it off?"
    }

    who = if is_for_technician(ticket, problem) { "{ticket.technician} will" } else { "You'll" }
    consequence = "{who} be given another if there is one. If not, the repair is released."
    if await dialog.confirm(question, detail: consequence, accept: "Record it") {
      await report(@decision.seen, ticket, move, problem)
    }
  }

  if @problems.is_empty() { return }
  <menus.Menu class="ghost small" aria-label="Problem with the {move.part.name}">
    view label() { "Problem?" }
    for problem in @problems {
      <menus.MenuItem on.click={await ask(problem)}>"It {problem.words}"</menus.MenuItem>
    }
  </menus.Menu>
}

// Whether the news has to reach someone other than the reporter. An engineer may change any repair,
// but it's still its technician who may have fitted the drive.
fn is_for_technician(ticket: Ticket, problem: Problem) -> Bool {
  problem == :not_wiped and not ticket.is_mine
}

fn report(take seen: calls.Seen<Claim>, take ticket: Ticket, take move: Move, problem: Problem) {
  substitute = await Server.bad_parts.report(seen, move.part, problem)
  match substitute {
    some(_) if is_for_technician(ticket, problem) =>
      toasts.show("{ticket.technician}'s ticket now says so.")
    none if is_for_technician(ticket, problem) => {
      news = "There's no other storage, so the repair is released. Tell {ticket.technician}, "
        + "who may have fitted it."
      toasts.show(news, kind: :warning, duration: 0s)
    }
    some(:laptop(donor)) => toasts.show("Take the {move.part.name} from {donor.serial} instead.")
    some(:loose(it)) =>
      toasts.show("Take the next loose {move.part.name} from crate {it.crate} instead.")
    none => {
      news =
        "There's no other {move.part.name}, so the repair is released. Put back any parts you took."
      toasts.show(news, kind: :warning, duration: 0s)
    }
  }
}
