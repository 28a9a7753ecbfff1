// The server's routes.
import server/backend
import server/http
import ./account
import ./account_mail
import ./choices
import ./coming_lifts
import ./fitting
import ./harbor_clock
import ./inspection
import ./inventory
import ./lift_records
import ./lifts
import ./logbook
import ./moorings
import ./overview
import ./part_record
import ./parts
import ./people
import ./positions
import ./readings
import ./reset
import ./spreadsheet
import ./state { database }
import ./work

pub fn config() -> http.Config {
  http.Config {
    logged_params: ["id"],  // The log shows each mutation's id, so it mustn't be a secret.
  }
}

// A file's add_routes serves its queries and mutations.
pub fn add(edit router: backend.Router) {
  account.add_routes(edit router)
  choices.add_routes(edit router)
  coming_lifts.add_routes(edit router)
  fitting.add_routes(edit router)
  harbor_clock.add_routes(edit router)
  inspection.add_routes(edit router)
  inventory.add_routes(edit router)
  lift_records.add_routes(edit router)
  lifts.add_routes(edit router)
  logbook.add_routes(edit router)
  moorings.add_routes(edit router)
  overview.add_routes(edit router)
  part_record.add_routes(edit router)
  parts.add_routes(edit router)
  people.add_routes(edit router)
  positions.add_routes(edit router)
  readings.add_routes(edit router)
  reset.add_routes(edit router)
  spreadsheet.add_routes(edit router)
  work.add_routes(edit router)
  backend.add_sign_out(edit router, database)
  router.background(() => account_mail.send_links(database))
}

// Says who sent each request.
pub fn identify(request: backend.Credentials) -> backend.Identity {
  backend.identify(request, database.members())
}
