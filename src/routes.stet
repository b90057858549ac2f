// The server's routes.
import server/backend
import server/http
import ./account
import ./account_mail
import ./causes
import ./checklists
import ./desk
import ./examples
import ./job_work
import ./lookalikes
import ./merges
import ./open_jobs
import ./people
import ./repair_log
import ./repairs
import ./reset
import ./retiring
import ./rulings
import ./similar_jobs
import ./state { database }
import ./symptoms

// To keep one user from filling the server, add `calls_per_tenant` (`stet doc OVERLOAD`).
pub fn config() -> http.Config {
  http.Config {
    logged_params: ["id"],  // The log shows each mutation's id, so it mustn't be a secret.
  }
}

// A file's add_routes serves its queries and mutations.
pub fn add(edit router: backend.Router) {
  account.add_routes(edit router)
  causes.add_routes(edit router)
  checklists.add_routes(edit router)
  desk.add_routes(edit router)
  examples.add_routes(edit router)
  job_work.add_routes(edit router)
  lookalikes.add_routes(edit router)
  merges.add_routes(edit router)
  open_jobs.add_routes(edit router)
  people.add_routes(edit router)
  repair_log.add_routes(edit router)
  repairs.add_routes(edit router)
  reset.add_routes(edit router)
  retiring.add_routes(edit router)
  rulings.add_routes(edit router)
  similar_jobs.add_routes(edit router)
  symptoms.add_routes(edit router)
  backend.add_sign_out(edit router, database)
  router.background(() => account_mail.send_links(database))
}

// Says who sent each request.
pub fn identify(request: backend.Credentials) -> backend.Identity {
  backend.identify(request, database.members())
}
