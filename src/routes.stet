// The server's routes.
import server/backend
import server/http
import ./account
import ./account_mail
import ./board
import ./breaks
import ./follow_ups
import ./inbox
import ./knowledge
import ./notices
import ./people
import ./questions
import ./reminders
import ./replies
import ./reset
import ./reviews
import ./state { database }
import ./subjects
import ./threads
import ./turns

pub fn config() -> http.Config {
  http.Config {
    logged_params: ["id"],  // The log shows each mutation's id, so it mustn't be a secret.
  }
}

// A file's add_routes serves its queries and mutations.
pub fn add(edit router: backend.Router) {
  account.add_routes(edit router)
  board.add_routes(edit router)
  breaks.add_routes(edit router)
  follow_ups.add_routes(edit router)
  inbox.add_routes(edit router)
  knowledge.add_routes(edit router)
  people.add_routes(edit router)
  questions.add_routes(edit router)
  replies.add_routes(edit router)
  reset.add_routes(edit router)
  reviews.add_routes(edit router)
  subjects.add_routes(edit router)
  threads.add_routes(edit router)
  turns.add_routes(edit router)
  backend.add_sign_out(edit router, database)
  router.background(() => account_mail.send_codes(database))
  router.background(() => account_mail.send_links(database))
  router.background(() => breaks.remove_when_over())
  router.background(() => notices.send_queued())
  router.background(() => notices.send_warnings())
  router.background(() => reminders.send_when_due())
  router.background(() => turns.time_out_when_due())
}

// Says who sent each request.
pub fn identify(request: backend.Credentials) -> backend.Identity {
  backend.identify(request, database.members())
}
