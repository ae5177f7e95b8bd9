// The server's routes.
import server/backend
import server/http
import ./account
import ./account_mail
import ./closing
import ./conversation
import ./correcting
import ./moving
import ./people
import ./posting
import ./questions
import ./removed_list
import ./removing
import ./reset
import ./rounds
import ./spam
import ./starter_set
import ./state { database }
import ./tally
import ./thread_page
import ./threads
import ./topics

pub fn config() -> http.Config {
  http.Config {
    logged_params: ["id"],  // The log shows each mutation's id, so it mustn't be a secret.
  }
}

// A file's add_routes serves its queries and mutations.
pub fn add(edit router: backend.Router) {
  account.add_routes(edit router)
  closing.add_routes(edit router)
  conversation.add_routes(edit router)
  correcting.add_routes(edit router)
  moving.add_routes(edit router)
  people.add_routes(edit router)
  posting.add_routes(edit router)
  questions.add_routes(edit router)
  removed_list.add_routes(edit router)
  removing.add_routes(edit router)
  reset.add_routes(edit router)
  rounds.add_routes(edit router)
  spam.add_routes(edit router)
  starter_set.add_routes(edit router)
  tally.add_routes(edit router)
  thread_page.add_routes(edit router)
  threads.add_routes(edit router)
  topics.add_routes(edit router)
  backend.add_sign_out(edit router, database)
  router.background(() => account_mail.send_codes(database))
  router.background(() => account_mail.send_links(database))
}

// Says who sent each request.
pub fn identify(request: backend.Credentials) -> backend.Identity {
  backend.identify(request, database.members())
}
