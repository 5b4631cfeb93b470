// The server's routes.
import server/backend
import server/http
import ./account
import ./account_mail
import ./books
import ./checklist
import ./closing
import ./costs
import ./fills
import ./history
import ./labs
import ./logbook
import ./meters
import ./people
import ./readings
import ./reminders
import ./reports
import ./reset
import ./run_outs
import ./sample
import ./state { database }

// To keep one user from filling the server, add `calls_per_tenant` (`stet doc http.Config`).
pub fn config() -> http.Config {
  http.Config {
    logged_params: ["id"],  // The log shows each mutation's id, so it mustn't be a secret.
  }
}

// A file's add_routes serves its queries and mutations.
pub fn add(edit router: backend.Router) {
  account.add_routes(edit router)
  books.add_routes(edit router)
  checklist.add_routes(edit router)
  closing.add_routes(edit router)
  costs.add_routes(edit router)
  fills.add_routes(edit router)
  history.add_routes(edit router)
  labs.add_routes(edit router)
  logbook.add_routes(edit router)
  meters.add_routes(edit router)
  people.add_routes(edit router)
  readings.add_routes(edit router)
  reminders.add_routes(edit router)
  reports.add_routes(edit router)
  reset.add_routes(edit router)
  run_outs.add_routes(edit router)
  sample.add_routes(edit router)
  backend.add_sign_out(edit router, database)
  router.background(() => account_mail.send_links(database))
}

// Says who sent each request.
pub fn identify(request: backend.Credentials) -> backend.Identity {
  backend.identify(request, database.members())
}
