// The server's routes.
import server/backend
import server/http
import ./account
import ./account_mail
import ./catalog
import ./companies
import ./desk
import ./managers
import ./notice_mail
import ./payouts
import ./people
import ./places
import ./receipts
import ./requests
import ./reset
import ./scores
import ./statement
import ./state { database }

// To keep one user from filling the server, add `calls_per_tenant` (`stet doc OVERLOAD`).
pub fn config() -> http.Config {
  http.Config {
    logged_params: ["id"],  // The log shows each mutation's id, so it mustn't be a secret.
  }
}

// A file's add_routes serves its queries and mutations.
pub fn add(edit router: backend.Router) {
  account.add_routes(edit router)
  catalog.add_routes(edit router)
  companies.add_routes(edit router)
  desk.add_routes(edit router)
  managers.add_routes(edit router)
  payouts.add_routes(edit router)
  people.add_routes(edit router)
  places.add_routes(edit router)
  receipts.add_routes(edit router)
  requests.add_routes(edit router)
  reset.add_routes(edit router)
  scores.add_routes(edit router)
  statement.add_routes(edit router)
  backend.add_sign_out(edit router, database)
  router.background(() => account_mail.send_codes(database))
  router.background(() => account_mail.send_links(database))
  router.background(() => notice_mail.send_notices())
}

// Says who sent each request.
pub fn identify(request: backend.Credentials) -> backend.Identity {
  backend.identify(request, database.members())
}
