// The server's routes.
import server/backend
import server/http
import ./absence_mail
import ./absence_steps
import ./absences
import ./account
import ./account_mail
import ./calendar
import ./leave
import ./leave_mail
import ./people
import ./posts
import ./requests
import ./reset
import ./review
import ./staffing
import ./state { database }
import ./workplace

// To keep one user from filling the server, add `calls_per_tenant` (`stet doc OVERLOAD`).
pub fn config() -> http.Config {
  http.Config {
    logged_params: ["id"],  // The log shows each mutation's id, so it mustn't be a secret.
  }
}

// A file's add_routes serves its queries and mutations.
pub fn add(edit router: backend.Router) {
  absence_steps.add_routes(edit router)
  absences.add_routes(edit router)
  account.add_routes(edit router)
  calendar.add_routes(edit router)
  leave.add_routes(edit router)
  people.add_routes(edit router)
  posts.add_routes(edit router)
  requests.add_routes(edit router)
  reset.add_routes(edit router)
  review.add_routes(edit router)
  staffing.add_routes(edit router)
  workplace.add_routes(edit router)
  backend.add_sign_out(edit router, database)
  router.background(() => account_mail.send_links(database))
  router.background(() => leave_mail.send_notices())
  router.background(() => absence_mail.send_notices())
}

// Says who sent each request.
pub fn identify(request: backend.Credentials) -> backend.Identity {
  backend.identify(request, database.members())
}
