import calls { Edit, Seen }
import server/access_test { Customer }
import server/scenarios { TestClient, anonymous }
import server/two_worlds
import ./account { joined, signed_in }
import ./depot { Depot, taking_out }
import ./fixtures { with_faults }
import ./inventory
import ./laptops { LaptopDetails }
import ./main { play }
import ./models
import ./people { invited }

// The whole depot works on the same stock, so every route is shared. This fails if a visitor or
// someone who has left can use one, or if a role can use what's above it. It finds each export by
// itself.
test "each route refuses those who may not use it" with scenarios {
  set_time_limit(5m)
  access_test.run(play, set_up_users, [:shared("/*")])
}

// The test above lets a `:shared` route send anything. This one plays a scene twice, changing only
// a secret, and fails if any route then sends an outsider something different.
test "only staff can tell what a member's email address is" with scenarios {
  set_time_limit(5m)
  two_worlds.run(play, worlds => {
    (admin, (bo, _)) = (signed_in("admin"), invited("bo"))
    _ = worlds.secretly_either(
      owner: admin,
      outsiders: [bo, anonymous()],
      () => admin.post_call(Server.people.invite("Ann", "ann@example.com", :technician)),
      () => admin.post_call(Server.people.invite("Ann", "amy@example.com", :technician)),
    )
    repair_and_hold_back(bo, admin)
  })
}

// The test above can't make up a hold, a take-out or a removal, which have to match what's saved.
fn repair_and_hold_back(user: TestClient, admin: TestClient) {
  xo = admin.send(Server.models.add(fixtures.model("XO", "Small")))
  depot = Depot { elena: admin, ana: user, bruno: user, xo, mg: xo }
  id = depot.add("A", with_faults([:screen]))
  donor_id = depot.add("D", with_faults([:battery]))
  depot.repair(id, [:screen])
  depot.hold_back(id, with_faults([:screen]))
  _ = user.send(taking_out(donor_id, :keyboard))
  record = depot.sheet(id).record
  expect user.post_call(Server.laptops.remove(Seen.of(record))).status() == 403
}

// List what a lower role may use after `except`, so that a route that's added later is refused too.
const only_for_admins = """
  /_calls/people/* except /_calls/people/list /_calls/people/invite /_calls/people/withdraw
  /_calls/people/set_disabled
  """

// Someone who has left may only use what a visitor may. `leavers` doesn't check that, since it lets
// them use any route that's shared.
const not_for_visitors = """
  /_calls/* except /_calls/account/join /_calls/account/sign_in /_calls/reset/* /_calls/sign_out
  """

// This is called for each of two users, on one server. If the test can't make an export work, it
// prints a line to add here, and a release waits for that.
fn set_up_users(name: Str) -> Customer {
  (user, signed_out, admin) = (joined(name), joined("old-{name}"), signed_in("admin"))
  expect signed_out.post("/_calls/sign_out", "").status() == 204
  ((clerk, _), (leaver, leaver_id)) =
    (invited("clerk-{name}", :engineer), invited("left-{name}", :engineer))
  (disabled, disabled_id) = invited("disabled-{name}", :engineer)
  admin.send(Server.people.set_disabled(disabled_id, true))
  stock_the_depot(name, user, admin)
  Customer {
    people: [user],
    staff: [copy admin, copy clerk],  // They may see every user's data.
    staff_only: [
      "/_calls/people/*",
      "/_calls/laptops/remove",
      "/_calls/deliveries/write_off",
      "/_calls/models/* except /_calls/models/list",
    ],
    refused: [
      (signed_out, "/_calls/account/my_name"),
      (clerk, only_for_admins),
      (disabled, not_for_visitors),
    ],
    leavers: [(leaver, admin.new_call(Server.people.set_disabled(leaver_id, true)))],
  }
}

// The test copies these calls, since it can't work out that missing storage is never wiped, or
// that a delivery of storage has to be.
fn stock_the_depot(name: Str, user: TestClient, admin: TestClient) {
  model_id = admin.send(Server.models.add(fixtures.model("XO {name}", "Small")))
  var condition = with_faults([], is_wiped: false)
  condition.parts.storage = :missing
  details = LaptopDetails { serial: "S-{name}", model_id, crate: "C1", condition }
  _ = user.send(Server.inventory.sheet(user.send(Server.laptops.check_in(details))))
  _ = Depot { elena: admin, ana: user, bruno: user, xo: model_id, mg: model_id }.deliver(
    :storage,
    9,
  )
}
