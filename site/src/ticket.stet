// A claimed repair, as a list of steps for the bench.
import calls
import router
import widgets/dialog
import widgets/relative_time { RelativeTime }
import widgets/toasts
import ../../share/places { Move }
import ../../src/repairs
import ../../src/tickets { Ticket }
import ./labels { CrateLink, LaptopLink, PartIcon }
import ./problem_menu { ProblemMenu }

pub view TicketCard(ticket: Ticket) {
  <article class="card stack ticket">
    <hgroup>
      <h2>
        if ticket.is_mine { "Your repair" } else { "{ticket.technician}'s repair" }
      </h2>
      <p>"Claimed " <RelativeTime at={ticket.claimed.claimed_at} is_past={true}/></p>
    </hgroup>
    for report in ticket.unwiped {
      <p class="alert danger">
        "{report.who} reported that {report.drive.words()} isn't wiped. "
        "If it has been fitted, it must come out."
      </p>
    }
    <ol class="list">
      for move in ticket.moves { <MoveStep ticket={ticket} move={move}/> }
      if ticket.needs_wiping {
        <li>
          <span class="step-icon unwiped"><PartIcon part={:storage}/></span>
          <div>
            <span class="step">"Wipe this laptop's own storage"</span>
            <small>
              "It may still hold a child's files. Mark it as wiped, above, before you finish."
            </small>
          </div>
        </li>
      }
    </ol>
    if ticket.may_change { <TicketButtons ticket={ticket}/> }
  </article>
}

view MoveStep(ticket: Ticket, move: Move) {
  <li>
    <span class="step-icon promised"><PartIcon part={move.part}/></span>
    <div>
      match move.origin {
        :laptop(donor) => {
          <span class="step">
            "Take the {move.part.name} from " <LaptopLink id={donor.id} serial={donor.serial}/>
          </span>
          <small>"{donor.model} in crate {donor.crate}"</small>
        }
        :loose(loose) => {
          <span class="step">
            "Take the loose {move.part.name} from " <CrateLink loose={loose}/>
          </span>
          <small>{loose.part_type}</small>
        }
      }
    </div>
    <ProblemMenu ticket={ticket} move={move}/>
  </li>
}

view TicketButtons(ticket: Ticket) {
  live decision = calls.deciding_on(ticket.claimed)

  fn finish() {
    serial = copy ticket.laptop.serial
    detail = "Check that every part is fitted and works. This can't be undone."
    if not await dialog.confirm("Is {serial} repaired?", detail: detail, accept: "It's repaired") {
      return
    }

    await Server.repairs.finish(@decision.seen)
    toasts.show("{serial} is ready to go back to school.", kind: :success)
    router.push("/")
  }

  fn release() {
    detail = "First put back any parts that you've taken, since they'll be offered to others."
    if not await dialog.confirm("Release this repair?", detail: detail, accept: "Release it") {
      return
    }

    await Server.repairs.release(@decision.seen)
    toasts.show("The repair has been released, and its parts are free.")
  }

  <div class="row">
    <button class="primary" disabled={ticket.needs_wiping} on.click={await finish()}>
      "Finish the repair"
    </button>
    <button class="ghost" on.click={await release()}>"Release"</button>
  </div>
}
