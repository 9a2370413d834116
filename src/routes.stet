// The server's routes.
import server/backend
import server/http
import ./account
import ./account_mail
import ./delays
import ./groups
import ./home
import ./notices
import ./people
import ./places
import ./plan
import ./reset
import ./sample
import ./state { database }
import ./stays
import ./stops
import ./suggestions
import ./walks

// To keep one user from filling the server, add `calls_per_tenant` (`stet doc OVERLOAD`).
pub fn config() -> http.Config {
  http.Config {
    logged_params: ["id"],  // The log shows each mutation's id, so it mustn't be a secret.
  }
}

// A file's add_routes serves its queries and mutations.
pub fn add(edit router: backend.Router) {
  account.add_routes(edit router)
  delays.add_routes(edit router)
  groups.add_routes(edit router)
  home.add_routes(edit router)
  notices.add_routes(edit router)
  people.add_routes(edit router)
  places.add_routes(edit router)
  plan.add_routes(edit router)
  reset.add_routes(edit router)
  sample.add_routes(edit router)
  stays.add_routes(edit router)
  stops.add_routes(edit router)
  suggestions.add_routes(edit router)
  walks.add_routes(edit router)
  backend.add_sign_out(edit router, database)
  router.background(() => account_mail.send_codes(database))
  router.background(() => account_mail.send_links(database))
}

// Says who sent each request.
pub fn identify(request: backend.Credentials) -> backend.Identity {
  backend.identify(request, database.members())
}
