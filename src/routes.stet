// The server's routes.
import server/backend
import server/http
import ./account
import ./account_mail
import ./accounts
import ./bookings
import ./institute_year
import ./institutes
import ./outlook
import ./posts
import ./reset
import ./review
import ./roster
import ./rota
import ./sample
import ./schedule
import ./shifts
import ./standings
import ./state { database }

// To keep one user from filling the server, add `calls_per_tenant` (`stet doc OVERLOAD`).
pub fn config() -> http.Config {
  http.Config {
    logged_params: ["id"],  // The log shows each mutation's id, so it mustn't be a secret.
  }
}

// A file's add_routes serves its queries and mutations.
pub fn add(edit router: backend.Router) {
  account.add_routes(edit router)
  accounts.add_routes(edit router)
  bookings.add_routes(edit router)
  institute_year.add_routes(edit router)
  institutes.add_routes(edit router)
  outlook.add_routes(edit router)
  posts.add_routes(edit router)
  reset.add_routes(edit router)
  review.add_routes(edit router)
  roster.add_routes(edit router)
  rota.add_routes(edit router)
  sample.add_routes(edit router)
  schedule.add_routes(edit router)
  shifts.add_routes(edit router)
  standings.add_routes(edit router)
  backend.add_sign_out(edit router, database)
  router.background(() => account_mail.send_codes(database))
  router.background(() => account_mail.send_links(database))
}

// Says who sent each request.
pub fn identify(request: backend.Credentials) -> backend.Identity {
  backend.identify(request, database.members())
}
