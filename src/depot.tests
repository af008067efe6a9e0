// Helpers that set up a depot for a scene.
import server/scenarios { TestClient }
import ../share/condition { Condition, Health }
import ../share/parts { Part, PerPart }
import ./account { joined }
import ./laptops { LaptopDetails }
import ./models { model }
import ./people { invited }

// Elena is an engineer, and Ana and Bruno are technicians. `xo` and `mg` are the ids of two models,
// which share their screens and nothing else.
pub data Depot { elena: TestClient, ana: TestClient, bruno: TestClient, xo: Text, mg: Text }

pub fn open_depot() -> Depot {
  (elena, _) = invited("elena", :engineer)
  var larger = model("MG", "Large")
  larger.types.screen = "Small"
  xo = elena.send(Server.models.add(model("XO", "Small")))
  mg = elena.send(Server.models.add(larger))
  Depot { elena, ana: joined("ana"), bruno: joined("bruno"), xo, mg }
}

pub fn with_faults(
  faults: [Part],
  is_wiped: Bool = true,
  is_beyond_repair: Bool = false,
) -> Condition {
  parts = PerPart<Health>.by(part => if faults.has(part) { :faulty } else { :working })
  Condition { parts, is_wiped, is_beyond_repair }
}

// Ana checks in a laptop, which is an XO unless a model is given. Returns its id.
pub fn Depot.add(
  self,
  serial: Str,
  condition: Condition,
  model_id: Str? = none,
  crate: Str = "C1",
) -> Int {
  details = LaptopDetails { serial, model_id: model_id else @xo, crate, condition }
  @ana.send(Server.laptops.check_in(details))
}
