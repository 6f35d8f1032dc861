// The server's routes.
import settings
import server/backend
import server/http
import ./account
import ./account_mail
import ./driving
import ./garage
import ./lobby
import ./next_race
import ./people
import ./reset
import ./starting
import ./state { database }
import ./towing
import ./watching

pub fn config() -> http.Config {
  http.Config {
    // A tenant is one account.
    calls_per_tenant_per_second: settings.int("CALLS_PER_SECOND", 1, max: 1_000_000) else 25,
    logged_params: ["id"],  // The log shows each mutation's id, so it mustn't be a secret.
  }
}

// A file's add_routes serves its queries and mutations.
pub fn add(edit router: backend.Router) {
  account.add_routes(edit router)
  driving.add_routes(edit router)
  garage.add_routes(edit router)
  lobby.add_routes(edit router)
  next_race.add_routes(edit router)
  people.add_routes(edit router)
  reset.add_routes(edit router)
  starting.add_routes(edit router)
  towing.add_routes(edit router)
  watching.add_routes(edit router)
  backend.add_sign_out(edit router, database)
  router.background(() => account_mail.send_codes(database))
  router.background(() => account_mail.send_links(database))
}

// Says who sent each request.
pub fn identify(request: backend.Credentials) -> backend.Identity {
  backend.identify(request, database.members())
}
