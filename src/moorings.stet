// The harbormaster's list of moorings.
import calls { Edit }
import time { Date }
import unicode
import server/backend { Now, ServerZone, Tx, User }
import ../share/dates
import ../share/wording { BoatName, MooringName, Note }
import ./access
import ./logbook
import ./state { Mooring, State }
import ./survey { MooringSurvey }

pub data Details { name: MooringName, boat: BoatName, note: Note, next_lift: Date }

pub fn Details.new(mooring: Mooring) -> Details {
  Mooring { name, boat, note, next_lift } = mooring
  Details { name, boat, note, next_lift }
}

fn Details.to_save(self) -> Mooring {
  Mooring { name: @name, boat: @boat, note: @note, next_lift: @next_lift }
}

// A lift that's further from today than this is taken for a mistyped year.
const max_months_to_lift = 120

export query one(_user: User, db: State, now: Now, zone: ServerZone, id: Text) -> MooringSurvey {
  survey.of_mooring(db, id, zone.to_local(now).date)
}

export mutation add(edit db: State, edit tx: Tx, zone: ServerZone, mooring: Details) -> Text {
  access.check_harbormaster(tx, "add a mooring")
  id = tx.new_id()
  check_name_is_free(db, id, mooring.name)
  check_lift(mooring.next_lift, zone.to_local(tx.now).date)
  db.moorings.insert(id, mooring.to_save())
  lift = dates.spelled(mooring.next_lift)
  logbook.write(
    edit db,
    edit tx,
    :plan,
    [id],
    "added mooring {mooring.name}, to be lifted on {lift}",
  )
  id
}

export mutation update(
  edit db: State,
  edit tx: Tx,
  zone: ServerZone,
  id: Text,
  change: Edit<Details>,
) -> Details {
  access.check_harbormaster(tx, "change a mooring")
  saved = Details(db.mooring(id))
  mooring = change.over(saved)
  check_name_is_free(db, id, mooring.name)
  if mooring.next_lift != saved.next_lift {
    check_lift(mooring.next_lift, zone.to_local(tx.now).date)
  }

  db.moorings.put(id, mooring.to_save())
  for text in changes(saved, mooring) { logbook.write(edit db, edit tx, :plan, [id], text) }
  mooring
}

fn changes(was: Details, now: Details) -> List<Text> {
  var found = List<Text>()
  if now.name != was.name { found.push("renamed mooring {was.name} to {now.name}") }
  if (now.boat, now.note) != (was.boat, was.note) {
    found.push("changed the details of {now.name}")
  }

  if now.next_lift != was.next_lift {
    (from, to) = (dates.spelled(was.next_lift), dates.spelled(now.next_lift))
    found.push("changed the next lift of {now.name} from {from} to {to}")
  }

  found
}

fn check_name_is_free(db: State, id: Str, name: Str) {
  (other_id, other) = db.moorings.find(it => it.name, unicode.name_key(name)) else return
  if other_id != id {
    fail calls.invalid("There's already a mooring called {other.name}.", field: "name")
  }
}

// A date that has passed is allowed, since a harbor may have overdue moorings to list.
fn check_lift(lift: Date, today: Date) {
  if today.months_until(lift).abs() >= max_months_to_lift {
    fail calls.invalid("That's over ten years from today. Check the year.", field: "next_lift")
  }
}
