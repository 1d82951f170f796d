// The server's routes.
import server/backend
import server/http
import server/verbs { Verbs }
import ./account
import ./account_mail
import ./claims
import ./downloads
import ./history
import ./leaves
import ./manuscripts
import ./people
import ./photos
import ./remarks
import ./reset
import ./review
import ./rulings
import ./sample
import ./state { database }
import ./workbench

// To keep one user from filling the server, add `calls_per_tenant` (`stet doc OVERLOAD`).
pub fn config() -> http.Config {
  http.Config {
    logged_params: ["id"],  // The log shows each mutation's id, so it mustn't be a secret.
  }
}

// A file's add_routes serves its queries and mutations.
pub fn add(edit router: backend.Router) {
  account.add_routes(edit router)
  claims.add_routes(edit router)
  history.add_routes(edit router)
  leaves.add_routes(edit router)
  manuscripts.add_routes(edit router)
  people.add_routes(edit router)
  photos.add_routes(edit router)
  remarks.add_routes(edit router)
  reset.add_routes(edit router)
  review.add_routes(edit router)
  rulings.add_routes(edit router)
  sample.add_routes(edit router)
  workbench.add_routes(edit router)
  router.read("GET /downloads/:id/leaves.csv", downloads.leaves)
  router.read("GET /downloads/:id/claims.csv", downloads.claims)
  router.stream("GET /photos/:leaf_id/:id", photos.send)
  backend.add_sign_out(edit router, database)
  router.background(() => account_mail.send_codes(database))
  router.background(() => account_mail.send_links(database))
}

// Says who sent each request.
pub fn identify(request: backend.Credentials) -> backend.Identity {
  backend.identify(request, database.members())
}
