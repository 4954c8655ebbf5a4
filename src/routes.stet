// The server's routes.
import server/backend
import server/http
import ./account
import ./account_mail
import ./attention
import ./board
import ./city_settings
import ./confirmations
import ./hotels
import ./ledger
import ./offers
import ./overflow
import ./parties
import ./people
import ./placements
import ./plans
import ./reset
import ./slips
import ./state { database }

pub fn config() -> http.Config {
  http.Config {
    logged_params: ["id"],  // The log shows each mutation's id, so it mustn't be a secret.
  }
}

// A file's add_routes serves its queries and mutations.
pub fn add(edit router: backend.Router) {
  account.add_routes(edit router)
  attention.add_routes(edit router)
  board.add_routes(edit router)
  city_settings.add_routes(edit router)
  confirmations.add_routes(edit router)
  hotels.add_routes(edit router)
  ledger.add_routes(edit router)
  offers.add_routes(edit router)
  overflow.add_routes(edit router)
  parties.add_routes(edit router)
  people.add_routes(edit router)
  placements.add_routes(edit router)
  plans.add_routes(edit router)
  reset.add_routes(edit router)
  slips.add_routes(edit router)
  backend.add_sign_out(edit router, database)
  router.background(() => account_mail.send_codes(database))
  router.background(() => account_mail.send_links(database))
}

// Says who sent each request.
pub fn identify(request: backend.Credentials) -> backend.Identity {
  backend.identify(request, database.members())
}
