// The first screen, which lists the repairs that can be claimed.
import extra/data_table/pagination { Pagination }
import ../../src/bench { Offer, Totals }
import ./labels { LaptopCard, MoveList }
import ./layout { Shell }

view BenchScreen(edit search: Text = "", edit page: Int = 1) at "/" in Shell {
  live list = await Server.bench.list(@search, @page)

  <title>"Bench list"</title>
  <header>
    <hgroup>
      <h1>"Bench list"</h1>
      <p>"The fewest faults come first, and parts come from the most broken."</p>
    </hgroup>
  </header>
  <Figures totals={@list.totals}/>
  <section>
    <header>
      <h2>"Proposed repairs"</h2>
      <input
        type="search"
        aria-label="Search"
        placeholder="Serial, model or crate"
        value={@search}
        on.input={(@search, @page) = (value, 1)}
      />
    </header>
    if @list.totals.proposed == 0 {
      <div class="empty">
        <p>"No laptop can be fixed with the parts in stock."</p>
        <a class="button" href="/check-in">"Check in a crate"</a>
      </div>
    } else if @list.offers.is_empty() {
      <p class="empty">"No proposed repair matches that search."</p>
    }
    <ol class="offers">
      for offer in @list.offers key offer.laptop.id { <OfferRow offer={offer}/> }
    </ol>
    if @list.page_count > 1 {
      <Pagination
        page={@page.clamp(1, @list.page_count)}
        page_count={@list.page_count}
        on.change={@page = value}
      />
    }
  </section>
}

view Figures(totals: Totals) {
  <dl class="stats">
    <div><dt>"Can be fixed now"</dt><dd>{totals.proposed.with_commas()}</dd></div>
    <div><dt>"On benches"</dt><dd>{totals.on_benches.with_commas()}</dd></div>
    <div><dt>"Waiting for parts"</dt><dd>{totals.waiting.with_commas()}</dd></div>
    <div><dt>"Repaired so far"</dt><dd>{totals.repaired.with_commas()}</dd></div>
  </dl>
}

view OfferRow(offer: Offer) {
  <li class="card offer">
    <span class="place wide-only">"{offer.place}"</span>
    <LaptopCard laptop={offer.laptop}>
      if offer.laptop.condition.state_of(:storage) is :unwiped {
        <span class="badge warning">"Needs wiping"</span>
      }
    </LaptopCard>
    <MoveList moves={offer.moves}/>
  </li>
}
