// The server's routes.
import server/backend
import server/http
import ./account
import ./account_mail
import ./board
import ./outings
import ./people
import ./playing
import ./reset
import ./rides
import ./state { database }
import ./tour_cards
import ./tours

// This sets no limit on how fast one user makes calls. `calls_per_tenant` would
// (`stet doc OVERLOAD`).
pub fn config() -> http.Config {
  http.Config {
    logged_params: ["id"],  // The log shows each mutation's id, so it mustn't be a secret.
  }
}

// A file's add_routes serves its queries and mutations.
pub fn add(edit router: backend.Router) {
  account.add_routes(edit router)
  board.add_routes(edit router)
  outings.add_routes(edit router)
  people.add_routes(edit router)
  playing.add_routes(edit router)
  reset.add_routes(edit router)
  rides.add_routes(edit router)
  tour_cards.add_routes(edit router)
  tours.add_routes(edit router)
  backend.add_sign_out(edit router, database)
  router.background(() => account_mail.send_codes(database))
  router.background(() => account_mail.send_links(database))
}

// Says who sent each request.
pub fn identify(request: backend.Credentials) -> backend.Identity {
  backend.identify(request, database.members())
}
