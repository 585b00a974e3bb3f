// The server's routes.
import server/backend
import server/http
import ./account
import ./account_mail
import ./board
import ./holds
import ./loads
import ./machines
import ./notice_mail
import ./notices
import ./nudges
import ./people
import ./reports
import ./reset
import ./state { database }
import ./timers
import ./usage

// To keep one user from filling the server, add `calls_per_tenant` (`stet doc OVERLOAD`).
pub fn config() -> http.Config {
  http.Config {
    logged_params: ["id"],  // The log shows each mutation's id, so it mustn't be a secret.
  }
}

// A file's add_routes serves its queries and mutations.
pub fn add(edit router: backend.Router) {
  account.add_routes(edit router)
  board.add_routes(edit router)
  holds.add_routes(edit router)
  loads.add_routes(edit router)
  machines.add_routes(edit router)
  notices.add_routes(edit router)
  nudges.add_routes(edit router)
  people.add_routes(edit router)
  reports.add_routes(edit router)
  reset.add_routes(edit router)
  usage.add_routes(edit router)
  backend.add_sign_out(edit router, database)
  router.background(() => account_mail.send_codes(database))
  router.background(() => account_mail.send_links(database))
  router.background(() => timers.ring_when_due())
  router.background(() => holds.end_when_due())
  router.background(() => notice_mail.send_letters())
}

// Says who sent each request.
pub fn identify(request: backend.Credentials) -> backend.Identity {
  backend.identify(request, database.members())
}
