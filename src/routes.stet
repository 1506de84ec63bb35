// The server's routes.
import server/backend
import server/http
import ./account
import ./account_mail
import ./asking
import ./desk
import ./disclosure
import ./organization
import ./people
import ./profile
import ./queue
import ./reset
import ./state { database }

// By default, each mutation is logged with its caller, and so is each request that the server turns
// away unless it's `quiet`. Either would show who was asking a question.
pub fn config() -> http.Config { http.Config { audit_before_write: false, quiet: true } }

// A file's add_routes serves its queries and mutations.
pub fn add(edit router: backend.Router) {
  account.add_routes(edit router)
  asking.add_routes(edit router)
  desk.add_routes(edit router)
  disclosure.add_routes(edit router)
  organization.add_routes(edit router)
  people.add_routes(edit router)
  profile.add_routes(edit router)
  queue.add_routes(edit router)
  reset.add_routes(edit router)
  backend.add_sign_out(edit router, database)
  router.background(() => account_mail.send_links(database))
}

// Says who sent each request.
pub fn identify(request: backend.Credentials) -> backend.Identity {
  backend.identify(request, database.members())
}
