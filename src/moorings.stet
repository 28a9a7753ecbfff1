// The harbormaster's list of moorings.
import calls
import time
import unicode
import server/backend { ServerZone, Tx, User }
import ../share/wording { BoatName, MooringName, Note }
import ./access
import ./state { Mooring, State }

pub data Details { name: MooringName, boat: BoatName, note: Note, next_lift: time.Date }
pub data Listed { key id: Text, details: Details }

// A lift that's further from today than this is taken for a mistyped year.
const max_months_to_lift = 120

fn Details.new(mooring: Mooring) -> Details {
  Mooring { name, boat, note, next_lift } = mooring
  Details { name, boat, note, next_lift }
}

fn Details.to_save(self) -> Mooring {
  Mooring { name: @name, boat: @boat, note: @note, next_lift: @next_lift }
}

export query list(_user: User, db: State) -> List<Listed> {
  db.moorings.all().map(row => Listed { id: row.key(), details: Details(row.value()) })
}

export mutation add(
  _user: User,
  edit db: State,
  edit tx: Tx,
  zone: ServerZone,
  details: Details,
) -> Text {
  access.check_harbormaster(tx, "add a mooring")
  id = tx.new_id()
  check_name_is_free(db, id, details.name)
  check_lift(details.next_lift, zone.to_local(tx.now).date)
  db.moorings.insert(id, details.to_save())
  id
}

fn check_name_is_free(db: State, id: Str, name: Str) {
  (other_id, other) = db.moorings.find(it => it.name, unicode.name_key(name)) else return
  if other_id != id {
    fail calls.invalid("There's already a mooring called {other.name}.", field: "name")
  }
}

// A date that has passed is allowed, since a harbor may have overdue moorings to list.
fn check_lift(lift: time.Date, today: time.Date) {
  if today.months_until(lift).abs() >= max_months_to_lift {
    fail calls.invalid("That's over ten years from today. Check the year.", field: "next_lift")
  }
}
