// The server's routes.
import server/backend
import server/http
import ./account
import ./account_mail
import ./chains
import ./comparison
import ./counts
import ./my_chain
import ./people
import ./quarters
import ./reset
import ./results_mail
import ./state { database }

pub fn config() -> http.Config {
  http.Config {
    logged_params: ["id"],  // The log shows each mutation's id, so it mustn't be a secret.
  }
}

// A file's add_routes serves its queries and mutations.
pub fn add(edit router: backend.Router) {
  account.add_routes(edit router)
  chains.add_routes(edit router)
  comparison.add_routes(edit router)
  counts.add_routes(edit router)
  my_chain.add_routes(edit router)
  people.add_routes(edit router)
  quarters.add_routes(edit router)
  reset.add_routes(edit router)
  backend.add_sign_out(edit router, database)
  router.background(() => account_mail.send_links(database))
  router.background(() => results_mail.send_queued())
}

// Says who sent each request.
pub fn identify(request: backend.Credentials) -> backend.Identity {
  backend.identify(request, database.members())
}
