// The server's routes.
import server/backend
import server/http
import ./account
import ./account_mail
import ./crosses
import ./history
import ./kinds
import ./moves
import ./news
import ./people
import ./plants
import ./pollen
import ./reset
import ./society
import ./state { database }
import ./suggestions

// This sets no limit on one member's calls. allowance.stet limits what they can save.
pub fn config() -> http.Config {
  http.Config {
    logged_params: ["id"],  // The log shows each mutation's id, so it mustn't be a secret.
  }
}

// A file's add_routes serves its queries and mutations.
pub fn add(edit router: backend.Router) {
  account.add_routes(edit router)
  crosses.add_routes(edit router)
  history.add_routes(edit router)
  kinds.add_routes(edit router)
  moves.add_routes(edit router)
  news.add_routes(edit router)
  people.add_routes(edit router)
  plants.add_routes(edit router)
  pollen.add_routes(edit router)
  reset.add_routes(edit router)
  society.add_routes(edit router)
  suggestions.add_routes(edit router)
  backend.add_sign_out(edit router, database)
  router.background(() => account_mail.send_codes(database))
  router.background(() => account_mail.send_links(database))
  router.background(() => news.write_letters())
  router.background(() => news.send_letters())
}

// Says who sent each request.
pub fn identify(request: backend.Credentials) -> backend.Identity {
  backend.identify(request, database.members())
}
