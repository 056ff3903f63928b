// The server's routes.
import server/backend
import server/http
import ./account
import ./account_mail
import ./go_aheads
import ./handovers
import ./hazards
import ./history
import ./house
import ./job_page
import ./jobs
import ./log
import ./notes
import ./people
import ./reset
import ./state { database }
import ./walls

// To keep one user from filling the server, add `calls_per_tenant`.
pub fn config() -> http.Config {
  http.Config {
    logged_params: ["id"],  // The log shows each mutation's id, so it mustn't be a secret.
  }
}

// A file's add_routes serves its queries and mutations.
pub fn add(edit router: backend.Router) {
  account.add_routes(edit router)
  go_aheads.add_routes(edit router)
  handovers.add_routes(edit router)
  hazards.add_routes(edit router)
  history.add_routes(edit router)
  house.add_routes(edit router)
  job_page.add_routes(edit router)
  jobs.add_routes(edit router)
  log.add_routes(edit router)
  notes.add_routes(edit router)
  people.add_routes(edit router)
  reset.add_routes(edit router)
  walls.add_routes(edit router)
  backend.add_sign_out(edit router, database)
  router.background(() => account_mail.send_links(database))
}

// Says who sent each request.
pub fn identify(request: backend.Credentials) -> backend.Identity {
  backend.identify(request, database.members())
}
