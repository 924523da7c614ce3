// The server's routes.
import server/backend
import server/http
import server/verbs { Verbs }
import ./account
import ./account_mail
import ./acknowledgments
import ./answers
import ./bidders
import ./colleagues
import ./delivery
import ./documents
import ./people
import ./questions
import ./record
import ./reset
import ./state { database }
import ./suppliers
import ./tenders

pub fn config() -> http.Config {
  http.Config {
    logged_params: ["id"],  // The log shows each mutation's id, so it mustn't be a secret.
  }
}

// A file's add_routes serves its queries and mutations.
pub fn add(edit router: backend.Router) {
  account.add_routes(edit router)
  acknowledgments.add_routes(edit router)
  answers.add_routes(edit router)
  bidders.add_routes(edit router)
  colleagues.add_routes(edit router)
  documents.add_routes(edit router)
  people.add_routes(edit router)
  questions.add_routes(edit router)
  record.add_routes(edit router)
  reset.add_routes(edit router)
  suppliers.add_routes(edit router)
  tenders.add_routes(edit router)
  router.stream("GET /files/:tender_id/:id", documents.send)
  backend.add_sign_out(edit router, database)
  router.background(() => account_mail.send_links(database))
  router.background(() => delivery.send_queued())
}

// Says who sent each request.
pub fn identify(request: backend.Credentials) -> backend.Identity {
  backend.identify(request, database.members())
}
