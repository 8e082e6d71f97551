// The server's routes.
import server/backend
import server/http
import ./account
import ./account_mail
import ./declines
import ./history
import ./moisture
import ./news_mail
import ./people
import ./plans
import ./repairs
import ./reports
import ./reset
import ./review
import ./state { database }
import ./visits
import ./walls

pub fn config() -> http.Config {
  http.Config {
    logged_params: ["id"],  // The log shows each mutation's id, so it mustn't be a secret.
  }
}

// A file's add_routes serves its queries and mutations.
pub fn add(edit router: backend.Router) {
  account.add_routes(edit router)
  declines.add_routes(edit router)
  history.add_routes(edit router)
  moisture.add_routes(edit router)
  people.add_routes(edit router)
  plans.add_routes(edit router)
  repairs.add_routes(edit router)
  reports.add_routes(edit router)
  reset.add_routes(edit router)
  review.add_routes(edit router)
  visits.add_routes(edit router)
  walls.add_routes(edit router)
  backend.add_sign_out(edit router, database)
  router.background(() => account_mail.send_codes(database))
  router.background(() => account_mail.send_links(database))
  router.background(() => news_mail.send_queued())
}

// Says who sent each request.
pub fn identify(request: backend.Credentials) -> backend.Identity {
  backend.identify(request, database.members())
}
