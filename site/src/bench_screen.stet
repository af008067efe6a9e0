// The first screen, which lists the repairs that can be claimed.
import avatar { Avatar }
import calls
import router
import extra/data_table/pagination { Pagination }
import widgets/toasts
import ../../src/bench { Offer, Totals }
import ../../src/repairs { Job }
import ../../src/tickets { Ticket }
import ./labels { LaptopCard, LaptopLink, MoveList }
import ./layout { Shell }

view BenchScreen(edit search: Text = "", edit page: Int = 1) at "/" in Shell {
  live list = await Server.bench.list(@search, @page)
  live claimed = await Server.tickets.open()

  <title>"Bench list"</title>
  <header>
    <hgroup>
      <h1>"Bench list"</h1>
      <p>
        "The fewest faults come first, and parts come from the most broken or from loose stock."
      </p>
    </hgroup>
  </header>
  <Figures totals={@list.totals}/>
  if not @claimed.is_empty() { <Benches claimed={@claimed}/> }
  <section>
    <header>
      <h2>"Proposed repairs"</h2>
      <input
        type="search"
        aria-label="Search"
        placeholder="Serial, model or crate"
        value={@search}
        on.input={(@search, @page) = (value, 1)}
      />
    </header>
    if @list.totals.proposed == 0 {
      <div class="empty">
        <p>"No laptop can be fixed with the parts in stock."</p>
        <a class="button" href="/check-in">"Check in a crate"</a>
      </div>
    } else if @list.offers.is_empty() {
      <p class="empty">"No proposed repair matches that search."</p>
    }
    <ol class="offers">
      for offer in @list.offers key offer.laptop.id { <OfferRow offer={offer}/> }
    </ol>
    if @list.page_count > 1 {
      <Pagination
        page={@page.clamp(1, @list.page_count)}
        page_count={@list.page_count}
        on.change={@page = value}
      />
    }
  </section>
}

view Figures(totals: Totals) {
  <dl class="stats">
    <div><dt>"Can be fixed now"</dt><dd>{totals.proposed.with_commas()}</dd></div>
    <div><dt>"On benches"</dt><dd>{totals.on_benches.with_commas()}</dd></div>
    <div><dt>"Waiting for parts"</dt><dd>{totals.waiting.with_commas()}</dd></div>
    <div><dt>"Repaired so far"</dt><dd>{totals.repaired.with_commas()}</dd></div>
  </dl>
}

view Benches(claimed: [Ticket]) {
  <section>
    <h2>"On the benches"</h2>
    for ticket in claimed if ticket.is_mine key ticket.laptop.id {
      <div class="card mine">
        <Avatar name={ticket.technician} class="wide-only"/>
        <LaptopCard laptop={ticket.laptop}><span class="badge primary">"Yours"</span></LaptopCard>
        <MoveList moves={ticket.moves}/>
        <a
          class="button primary"
          href="/laptops/{ticket.laptop.id}"
          aria-label="Open {ticket.laptop.serial}"
        >
          "Open"
        </a>
      </div>
    }
    <div class="row others">
      for ticket in claimed if not ticket.is_mine key ticket.laptop.id {
        <span class="row">
          <Avatar name={ticket.technician}/>
          <span>
            "{ticket.technician} has "
            <LaptopLink id={ticket.laptop.id} serial={ticket.laptop.serial}/>
          </span>
        </span>
      }
    </div>
  </section>
}

view OfferRow(offer: Offer) {
  live decision =
    calls.deciding_on(Job { laptop_id: offer.laptop.id, faults: offer.laptop.condition.faults() })

  <li class="card offer">
    <span class="place wide-only">"{offer.place}"</span>
    <LaptopCard laptop={offer.laptop}>
      if offer.laptop.condition.state_of(:storage) is :unwiped {
        <span class="badge warning">"Needs wiping"</span>
      }
    </LaptopCard>
    <MoveList moves={offer.moves}/>
    <button
      aria-label="Claim {offer.laptop.serial}"
      on.click={await claim_repair(offer, copy @decision.seen)}
    >
      "Claim"
    </button>
  </li>
}

fn claim_repair(take offer: Offer, take seen: calls.Seen<Job>) {
  sources = await Server.repairs.claim_repair(seen)
  if offer.moves.any(move => sources.get(move.part) != move.origin.source()) {
    toasts.show(
      "The stock has changed, so check where this repair's parts now come from.",
      kind: :warning,
      duration: 0s,
    )
  }

  router.push("/laptops/{offer.laptop.id}")
}
