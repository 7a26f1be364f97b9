// The server's routes.
import server/backend
import server/http
import server/verbs { Verbs }
import ./account
import ./account_mail
import ./board
import ./cases
import ./conflicts
import ./delegations
import ./directory
import ./docket
import ./documents
import ./dossier
import ./endings
import ./hearings
import ./hiring
import ./minutes
import ./news_mail
import ./papers
import ./people
import ./profiles
import ./quotes
import ./rescheduling
import ./reset
import ./settling
import ./state { database }
import ./updates

// To keep one user from filling the server, add `calls_per_tenant` (`stet doc OVERLOAD`).
pub fn config() -> http.Config {
  http.Config {
    logged_params: ["id"],  // The log shows each mutation's id, so it mustn't be a secret.
  }
}

// A file's add_routes serves its queries and mutations.
pub fn add(edit router: backend.Router) {
  account.add_routes(edit router)
  board.add_routes(edit router)
  cases.add_routes(edit router)
  conflicts.add_routes(edit router)
  delegations.add_routes(edit router)
  directory.add_routes(edit router)
  docket.add_routes(edit router)
  dossier.add_routes(edit router)
  endings.add_routes(edit router)
  hearings.add_routes(edit router)
  hiring.add_routes(edit router)
  minutes.add_routes(edit router)
  papers.add_routes(edit router)
  people.add_routes(edit router)
  profiles.add_routes(edit router)
  quotes.add_routes(edit router)
  rescheduling.add_routes(edit router)
  reset.add_routes(edit router)
  settling.add_routes(edit router)
  updates.add_routes(edit router)
  router.stream("GET /files/:hearing_id/:id", documents.download)
  backend.add_sign_out(edit router, database)
  router.background(() => account_mail.send_codes(database))
  router.background(() => account_mail.send_links(database))
  router.background(() => news_mail.send_queued())
}

// Says who sent each request.
pub fn identify(request: backend.Credentials) -> backend.Identity {
  backend.identify(request, database.members())
}
