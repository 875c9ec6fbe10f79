// The server's routes.
import server/backend
import server/http
import server/jobs
import server/verbs { Verbs }
import ./account
import ./account_mail
import ./agreements
import ./deals
import ./deliveries
import ./editions
import ./forecasts
import ./ledger
import ./licenses
import ./owners
import ./people
import ./pictures
import ./previews
import ./printed_runs
import ./register
import ./requests
import ./reset
import ./run_reports
import ./runs
import ./state { database }
import ./verdicts

// To keep one user from filling the server, add `calls_per_tenant` (`stet doc OVERLOAD`).
pub fn config() -> http.Config {
  http.Config {
    logged_params: ["id"],  // The log shows each mutation's id, so it mustn't be a secret.
  }
}

// A file's add_routes serves its queries and mutations.
pub fn add(edit router: backend.Router) {
  account.add_routes(edit router)
  agreements.add_routes(edit router)
  deals.add_routes(edit router)
  deliveries.add_routes(edit router)
  editions.add_routes(edit router)
  forecasts.add_routes(edit router)
  ledger.add_routes(edit router)
  licenses.add_routes(edit router)
  owners.add_routes(edit router)
  people.add_routes(edit router)
  pictures.add_routes(edit router)
  previews.add_routes(edit router)
  printed_runs.add_routes(edit router)
  register.add_routes(edit router)
  requests.add_routes(edit router)
  reset.add_routes(edit router)
  run_reports.add_routes(edit router)
  runs.add_routes(edit router)
  verdicts.add_routes(edit router)
  router.read("GET /licenses.csv", register.download)
  router.stream("GET /previews/:id", previews.send)
  backend.add_sign_out(edit router, database)
  router.background(() => account_mail.send_links(database))
  router.background(
    () => jobs.every(database, "keep warnings", 1h, printed_runs.keep_for_every_run)
  )
}

// Says who sent each request.
pub fn identify(request: backend.Credentials) -> backend.Identity {
  backend.identify(request, database.members())
}
