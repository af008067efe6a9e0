// A claimed repair, as a list of steps for the bench.
import widgets/relative_time { RelativeTime }
import ../../src/tags { Move }
import ../../src/tickets { Ticket }
import ./labels { LaptopLink, PartIcon }

pub view TicketCard(ticket: Ticket) {
  <article class="card stack ticket">
    <hgroup>
      <h2>
        if ticket.is_mine { "Your repair" } else { "{ticket.technician}'s repair" }
      </h2>
      <p>"Claimed " <RelativeTime at={ticket.claimed.claimed_at} is_past={true}/></p>
    </hgroup>
    <ol class="list">
      for move in ticket.moves { <MoveStep move={move}/> }
      if ticket.needs_wiping {
        <li>
          <span class="step-icon unwiped"><PartIcon part={:storage}/></span>
          <div>
            <span class="step">"Wipe this laptop's own storage"</span>
            <small>"It may still hold a child's files."</small>
          </div>
        </li>
      }
    </ol>
  </article>
}

view MoveStep(move: Move) {
  <li>
    <span class="step-icon promised"><PartIcon part={move.part}/></span>
    <div>
      <span class="step">
        "Take the {move.part.name} from "
        <LaptopLink id={move.donor.id} serial={move.donor.serial}/>
      </span>
      <small>"{move.donor.model} in crate {move.donor.crate}"</small>
    </div>
  </li>
}
