// The server's routes.
import server/backend
import server/http
import ./account
import ./account_mail
import ./answers
import ./complaints
import ./edits
import ./following
import ./helpers
import ./listings
import ./moderation
import ./news
import ./news_mail
import ./people
import ./questions
import ./reset
import ./state { database }
import ./threads
import ./workbench

pub fn config() -> http.Config {
  http.Config {
    logged_params: ["id"],  // The log shows each mutation's id, so it mustn't be a secret.

    // Publishing or discarding a draft sends it back as it was shown. Each of its 60 steps can show
    // 7,400 characters, with its warning, its note and their names, and JSON takes up to six bytes
    // for one. That's 2.7 MB. Giving just those routes the limit, in a group, would make an open
    // workbench poll for changes, and show a retraction late.
    max_body: 3_000_000,
  }
}

// A file's add_routes serves its queries and mutations.
pub fn add(edit router: backend.Router) {
  account.add_routes(edit router)
  answers.add_routes(edit router)
  complaints.add_routes(edit router)
  edits.add_routes(edit router)
  following.add_routes(edit router)
  helpers.add_routes(edit router)
  listings.add_routes(edit router)
  moderation.add_routes(edit router)
  news.add_routes(edit router)
  news_mail.add_routes(edit router)
  people.add_routes(edit router)
  questions.add_routes(edit router)
  reset.add_routes(edit router)
  threads.add_routes(edit router)
  workbench.add_routes(edit router)
  backend.add_sign_out(edit router, database)
  router.background(() => account_mail.send_codes(database))
  router.background(() => account_mail.send_links(database))
  router.background(() => news_mail.send_queued())
}

// Says who sent each request.
pub fn identify(request: backend.Credentials) -> backend.Identity {
  backend.identify(request, database.members())
}
