// The server's routes.
import server/backend
import server/http
import ./account
import ./account_mail
import ./claims
import ./credits
import ./decisions
import ./desk
import ./musicians
import ./notices
import ./people
import ./reminders
import ./reset
import ./review
import ./sessions
import ./songs
import ./state { database }
import ./statements

// To keep one user from filling the server, add `calls_per_tenant` (`stet doc OVERLOAD`).
pub fn config() -> http.Config {
  http.Config {
    logged_params: ["id"],  // The log shows each mutation's id, so it mustn't be a secret.
  }
}

// A file's add_routes serves its queries and mutations.
pub fn add(edit router: backend.Router) {
  account.add_routes(edit router)
  claims.add_routes(edit router)
  credits.add_routes(edit router)
  decisions.add_routes(edit router)
  desk.add_routes(edit router)
  musicians.add_routes(edit router)
  people.add_routes(edit router)
  reminders.add_routes(edit router)
  reset.add_routes(edit router)
  review.add_routes(edit router)
  sessions.add_routes(edit router)
  songs.add_routes(edit router)
  statements.add_routes(edit router)
  backend.add_sign_out(edit router, database)
  router.background(() => account_mail.send_codes(database))
  router.background(() => account_mail.send_links(database))
  router.background(() => notices.send_witness_mail())
  router.background(() => notices.send_outcomes())
}

// Says who sent each request.
pub fn identify(request: backend.Credentials) -> backend.Identity {
  backend.identify(request, database.members())
}
