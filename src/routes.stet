// The server's routes.
import server/backend
import server/http
import server/jobs
import ./account
import ./account_mail
import ./answers
import ./cleanouts
import ./containers
import ./days
import ./flags
import ./offers
import ./office
import ./people
import ./reminders
import ./reports
import ./reset
import ./state { database }

// To keep one user from filling the server, add `calls_per_tenant` (`stet doc OVERLOAD`).
pub fn config() -> http.Config {
  http.Config {
    logged_params: ["id"],  // The log shows each mutation's id, so it mustn't be a secret.
  }
}

// A file's add_routes serves its queries and mutations.
pub fn add(edit router: backend.Router) {
  account.add_routes(edit router)
  answers.add_routes(edit router)
  cleanouts.add_routes(edit router)
  containers.add_routes(edit router)
  days.add_routes(edit router)
  flags.add_routes(edit router)
  offers.add_routes(edit router)
  office.add_routes(edit router)
  people.add_routes(edit router)
  reports.add_routes(edit router)
  reset.add_routes(edit router)
  backend.add_sign_out(edit router, database)
  add_jobs(edit router)
}

fn add_jobs(edit router: backend.Router) {
  router.background(() => account_mail.send_codes(database))
  router.background(() => account_mail.send_links(database))
  router.background(
    () => jobs.when_due(database, db => db.containers.times(it => it.forget_at), containers.forget)
  )
  router.background(() => reminders.send_queued())

  // Each run is a change, so this also brings open pages up to date when the office's day ends.
  router.background(() => jobs.every(database, "queue reminders", 15m, reminders.queue_if_due))
}

// Says who sent each request.
pub fn identify(request: backend.Credentials) -> backend.Identity {
  backend.identify(request, database.members())
}
