// The server's routes.
import server/backend
import server/http
import ./account
import ./account_mail
import ./answers
import ./checklist
import ./comparison
import ./delays
import ./downloads
import ./expressions
import ./interview_mail
import ./interviews
import ./invitations
import ./pairs
import ./people
import ./planning
import ./reset
import ./rounds
import ./sending
import ./state { database }
import ./volunteering

// To keep one user from filling the server, add `calls_per_tenant` (`stet doc OVERLOAD`).
pub fn config() -> http.Config {
  http.Config {
    logged_params: ["id"],  // The log shows each mutation's id, so it mustn't be a secret.
  }
}

// A file's add_routes serves its queries and mutations.
pub fn add(edit router: backend.Router) {
  account.add_routes(edit router)
  answers.add_routes(edit router)
  checklist.add_routes(edit router)
  comparison.add_routes(edit router)
  delays.add_routes(edit router)
  downloads.add_routes(edit router)
  expressions.add_routes(edit router)
  interviews.add_routes(edit router)
  invitations.add_routes(edit router)
  pairs.add_routes(edit router)
  people.add_routes(edit router)
  planning.add_routes(edit router)
  reset.add_routes(edit router)
  rounds.add_routes(edit router)
  sending.add_routes(edit router)
  volunteering.add_routes(edit router)
  backend.add_sign_out(edit router, database)
  router.background(() => account_mail.send_codes(database))
  router.background(() => account_mail.send_links(database))
  router.background(() => interview_mail.send_queued())
}

// Says who sent each request.
pub fn identify(request: backend.Credentials) -> backend.Identity {
  backend.identify(request, database.members())
}
