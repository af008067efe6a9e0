// Helpers that set up a depot for a scene.
import calls { Edit, ExportCall, Seen }
import test_tabs { BrowserTab, css }
import extra/data_table { Query }
import server/scenarios { TestClient }
import ../share/condition { Condition }
import ../share/parts { Part, Sources }
import ../share/spelling { Crate }
import ../share/status { Status }
import ./account { joined, signed_in }
import ./bench
import ./deliveries { DeliveryDetails, DeliveryRow, WrittenOff }
import ./fixtures { model, with_faults }
import ./holds
import ./inventory { LaptopSheet }
import ./laptops { LaptopDetails }
import ./models
import ./people { invited }
import ./repairs { Job }
import ./shortages
import ./state { PartCount }
import ./take_outs
import ./tickets { Claim }

// Elena is an engineer, and Ana and Bruno are technicians. `xo` and `mg` are the ids of two models,
// which share no part, except perhaps their screens.
pub data Depot { elena: TestClient, ana: TestClient, bruno: TestClient, xo: Text, mg: Text }

pub fn open_depot(share_screens: Bool = true) -> Depot {
  (elena, _) = invited("elena", :engineer)
  var larger = model("MG", "Large")
  if share_screens { larger.types.screen = "Small" }
  xo = elena.send(Server.models.add(model("XO", "Small")))
  mg = elena.send(Server.models.add(larger))
  Depot { elena, ana: joined("ana"), bruno: joined("bruno"), xo, mg }
}

// The admin isn't signed in until a scene asks for them.
pub table Person | called: Str | is_engineer: Bool {
  ana            | "ana"       | false
  bruno          | "bruno"     | false
  elena          | "elena"     | true
  admin          | "Admin"     | true
}

pub fn Depot.client(self, person: Person) -> TestClient {
  match person {
    :ana => copy @ana
    :bruno => copy @bruno
    :elena => copy @elena
    :admin => signed_in("admin")
  }
}

// ## Stocking it

// Ana checks in a laptop, which is an XO unless a model is given. Returns its id.
pub fn Depot.add(
  self,
  serial: Str,
  condition: Condition,
  model_id: Str? = none,
  crate: Str = "C1",
) -> Int {
  details = LaptopDetails { serial, model_id: model_id else @xo, crate, condition }
  @ana.send(Server.laptops.check_in(details))
}

// Ana records a delivery that fits an XO. Returns its id.
pub fn Depot.deliver(self, part: Part, count: PartCount, crate: Str = "S1") -> Int {
  details = DeliveryDetails { part, part_type: "Small", count, crate, is_wiped: part == :storage }
  @ana.send(Server.deliveries.record(details))
}

// The ids of the laptops in a stocked depot.
pub const two = 1
pub const one = 2
pub const wreck = 3
pub const spare = 4
pub const stuck = 5
pub const fine = 6

// ONE can be fixed with the screen of WRECK, and TWO with the keyboard and battery of SPARE. STUCK
// has to wait for storage, and FINE works. Only TWO hasn't been wiped.
pub fn stocked_depot() -> Depot {
  depot = open_depot()
  _ = depot.add("TWO", with_faults([:keyboard, :battery], is_wiped: false))
  _ = depot.add("ONE", with_faults([:screen]), model_id: depot.mg)
  _ = depot.add("WRECK", with_faults([:keyboard, :battery, :storage]), crate: "C2")
  _ = depot.add("SPARE", with_faults([:screen, :storage]), crate: "C3")
  _ = depot.add("STUCK", with_faults([:storage]), model_id: depot.mg)
  _ = depot.add("FINE", with_faults([]), model_id: depot.mg)
  depot
}

// ## Calls that anyone can be made to send

pub fn claiming(laptop_id: Int, faults: [Part]) -> ExportCall<Sources> {
  Server.repairs.claim_repair(Seen.of(Job { laptop_id, faults }))
}

pub fn writing_off(delivery_id: Int, count: PartCount, so_far: Int = 0) -> ExportCall<()> {
  Server.deliveries.write_off(Seen.of(WrittenOff { delivery_id, so_far }), count, "Lost")
}

pub fn reporting_unwiped(delivery_id: Int, so_far: Int = 0) -> ExportCall<()> {
  Server.deliveries.report_unwiped(Seen.of(WrittenOff { delivery_id, so_far }))
}

pub fn taking_out(laptop_id: Int, part: Part, crate: Crate = "S1") -> ExportCall<Int> {
  Server.take_outs.take_out(laptop_id, part, crate)
}

// For a laptop whose repair left it ready to go.
pub fn holding(seen: Seen<Claim>, found: Condition) -> ExportCall<Condition> {
  Server.holds.hold_back(seen, Edit.of(with_faults([]), found))
}

// ## Everyday work

// Ana claims a repair and finishes it.
pub fn Depot.repair(self, id: Int, faults: [Part]) {
  _ = @ana.send(claiming(id, faults))
  @finish(id)
}

pub fn Depot.finish(self, id: Int) { @ana.send(Server.repairs.finish(@seen_claim(id))) }

// Bruno holds back a laptop that's ready to go.
pub fn Depot.hold_back(self, id: Int, found: Condition) {
  _ = @bruno.send(holding(@seen_claim(id), found))
}

// Bruno corrects a record.
pub fn correct(depot: Depot, id: Int, change: fn(edit LaptopDetails)) {
  saved = depot.bruno.send(Server.inventory.sheet(id)).record.details
  var corrected = copy saved
  change(edit corrected)
  _ = depot.bruno.send(Server.laptops.update(id, Edit.of(saved, corrected)))
}

// ## What Ana is shown

pub fn Depot.sheet(self, id: Int) -> LaptopSheet { @ana.send(Server.inventory.sheet(id)) }

pub fn Depot.status(self, id: Int) -> Status { @sheet(id).status }

pub fn Depot.details(self, id: Int) -> LaptopDetails { @sheet(id).record.details }

// A repair as it is now, to pass to a mutation.
pub fn Depot.seen_claim(self, id: Int) -> Seen<Claim> {
  ticket = @ana.send(Server.tickets.for_laptop(id)) else panic("nobody has claimed it")
  Seen.of(ticket.claimed)
}

// A line such as "A: screen from D, battery from crate S1" for each proposal.
pub fn Depot.proposed(self) -> List<Text> {
  @ana.send(Server.bench.list("", 1)).offers.map(offer => {
    moves = offer.moves.map(move => match move.origin {
      :laptop(donor) => "{move.part.name} from {donor.serial}"
      :loose(loose) => "{move.part.name} from crate {loose.crate}"
    })

    "{offer.laptop.serial}: {moves.join(", ")}"
  })
}

// The part, the number short and the number spare, of each card.
pub fn Depot.shortages(self) -> List<(Part, Int, Int)> {
  @ana.send(Server.shortages.list()).map(it => (it.part, it.short, it.spare))
}

// The first page of them, with the newest first.
pub fn Depot.deliveries(self) -> List<DeliveryRow> {
  @ana.send(Server.deliveries.list(Query {})).rows
}

// The numbers that are free, promised, fitted and written off.
pub fn Depot.tally(self, delivery_id: Int) -> List<Int> {
  it = @ana.send(Server.deliveries.sheet(delivery_id)).delivery.tally
  [it.free, it.promised, it.fitted, it.written_off]
}

// The look draws a field in red if the browser finds fault with it, as well as if it's refused.
pub const red = ":user-invalid, [aria-invalid=true]"

pub fn looks_right(tab: BrowserTab) -> Bool {
  tab.count(css("{red}, .field-error, .form-error")) == 0
}
