// The server's routes.
import server/backend
import server/http
import ./account
import ./account_mail
import ./board
import ./equipment
import ./handover
import ./limits
import ./nights
import ./people
import ./readings
import ./report
import ./reset
import ./state { database }
import ./ticks
import ./trial

// To keep one user from filling the server, add `calls_per_tenant` (`stet doc OVERLOAD`).
pub fn config() -> http.Config {
  http.Config {
    logged_params: ["id"],  // The log shows each mutation's id, so it mustn't be a secret.
  }
}

// The answers that the server may draw into a document. Only the page's script can withdraw one,
// and that may never arrive, so a query about the weather now mustn't be listed.
pub const drawn_queries: [http.DrawnQuery] = [
  "/_calls/account",
  "/_calls/equipment",
  "/_calls/limits",
  "/_calls/nights",
  "/_calls/report",
  "/_calls/ticks",
  "/_calls/trial/run",
]

// A file's add_routes serves its queries and mutations.
pub fn add(edit router: backend.Router) {
  account.add_routes(edit router)
  board.add_routes(edit router)
  equipment.add_routes(edit router)
  handover.add_routes(edit router)
  limits.add_routes(edit router)
  nights.add_routes(edit router)
  people.add_routes(edit router)
  readings.add_routes(edit router)
  report.add_routes(edit router)
  reset.add_routes(edit router)
  ticks.add_routes(edit router)
  trial.add_routes(edit router)
  backend.add_sign_out(edit router, database)
  router.background(() => account_mail.send_links(database))
}

// Says who sent each request.
pub fn identify(request: backend.Credentials) -> backend.Identity {
  backend.identify(request, database.members())
}
