// The server's routes.
import server/backend
import server/http
import ./account
import ./account_mail
import ./example
import ./formulas
import ./listing
import ./notebook
import ./people
import ./plaques
import ./publishing
import ./reports
import ./reset
import ./seekers
import ./seeking
import ./setting
import ./state { database }
import ./stops

// To keep one user from filling the server, add `calls_per_tenant` (`stet doc OVERLOAD`).
pub fn config() -> http.Config {
  http.Config {
    logged_params: ["id"],  // The log shows each mutation's id, so it mustn't be a secret.
  }
}

// A file's add_routes serves its queries and mutations.
pub fn add(edit router: backend.Router) {
  account.add_routes(edit router)
  example.add_routes(edit router)
  formulas.add_routes(edit router)
  listing.add_routes(edit router)
  notebook.add_routes(edit router)
  people.add_routes(edit router)
  plaques.add_routes(edit router)
  publishing.add_routes(edit router)
  reports.add_routes(edit router)
  reset.add_routes(edit router)
  seekers.add_routes(edit router)
  seeking.add_routes(edit router)
  setting.add_routes(edit router)
  stops.add_routes(edit router)
  backend.add_sign_out(edit router, database)
  router.background(() => account_mail.send_codes(database))
  router.background(() => account_mail.send_links(database))
}

// Says who sent each request.
pub fn identify(request: backend.Credentials) -> backend.Identity {
  backend.identify(request, database.members())
}
