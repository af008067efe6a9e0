// The server's routes.
import server/backend
import server/http
import ./account
import ./account_mail
import ./bad_parts
import ./bench
import ./deliveries
import ./dispatch
import ./holds
import ./inventory
import ./laptops
import ./models
import ./people
import ./repairs
import ./reset
import ./shortages
import ./state { database }
import ./take_outs
import ./tickets

// To keep one user from filling the server, add `calls_per_tenant` (`stet doc OVERLOAD`).
pub fn config() -> http.Config {
  http.Config {
    max_body: 64 << 10,     // No screen sends that much, and a longer search takes seconds to read.
    logged_params: ["id"],  // The log shows each mutation's id, so it mustn't be a secret.
  }
}

// A file's add_routes serves its queries and mutations.
pub fn add(edit router: backend.Router) {
  account.add_routes(edit router)
  bad_parts.add_routes(edit router)
  bench.add_routes(edit router)
  deliveries.add_routes(edit router)
  dispatch.add_routes(edit router)
  holds.add_routes(edit router)
  inventory.add_routes(edit router)
  laptops.add_routes(edit router)
  models.add_routes(edit router)
  people.add_routes(edit router)
  repairs.add_routes(edit router)
  reset.add_routes(edit router)
  shortages.add_routes(edit router)
  take_outs.add_routes(edit router)
  tickets.add_routes(edit router)
  backend.add_sign_out(edit router, database)
  router.background(() => account_mail.send_codes(database))
  router.background(() => account_mail.send_links(database))
}

// Says who sent each request.
pub fn identify(request: backend.Credentials) -> backend.Identity {
  backend.identify(request, database.members())
}
