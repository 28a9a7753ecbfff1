// A lift, from raising the mooring until it's signed off or called off. Changes take effect one at
// a time, so what each of these checks is still so when it's saved.
import calls
import time { Date }
import server/backend { ServerZone, Tx, User }
import ../share/dates
import ../share/schedule
import ./access
import ./account
import ./logbook
import ./state { Mooring, Raising, State }

pub data UnderWay { id: Text, raised_by: Text, raised_on: Date, may_call_off: Bool }

// It's none unless the mooring is on deck.
export query under_way(user: User, db: State, mooring_id: Text) -> UnderWay? {
  raising = try db.mooring(mooring_id).raising
  UnderWay {
    id: raising.id,
    raised_by: account.name_of(db, raising.author_id),
    raised_on: raising.day,
    may_call_off: access.may_call_off(user.id, user.role, raising),
  }
}

// Returns the lift's id.
export mutation raise(edit db: State, edit tx: Tx, zone: ServerZone, mooring_id: Text) -> Text {
  mooring = db.mooring(mooring_id)
  if mooring.raising is some(raising) {
    raiser = account.name_of(db, raising.author_id)
    fail calls.invalid("{raiser} has already raised {mooring.name}.")
  }

  if db.positions_on(mooring_id).is_empty() {
    fail calls.invalid("The harbormaster has to list this mooring's parts first.")
  }

  (id, today) = (tx.new_id(), zone.to_local(tx.now).date)
  next_lift = schedule.lift_after(today, mooring.interval)
  raising = Raising { id, author_id: tx.user_id, day: today, was_due: mooring.next_lift }
  db.moorings.put(mooring_id, Mooring { ..mooring, next_lift, raising })
  text = "raised {mooring.name}, to be lifted next on {dates.spelled(next_lift)}"
  logbook.write(edit db, edit tx, :lift, [mooring_id], text)
  id
}

export mutation call_off(edit db: State, edit tx: Tx, mooring_id: Text, lift_id: Text) {
  mooring = db.mooring(mooring_id)
  raising = raising_to_end(mooring, lift_id)
  if not access.may_call_off(tx.user_id, tx.role, raising) {
    raiser = account.name_of(db, raising.author_id)
    fail calls.forbidden("Only {raiser} or the harbormaster can call off this lift.")
  }

  next_lift = raising.was_due else mooring.next_lift
  db.moorings.put(mooring_id, Mooring { ..mooring, next_lift, raising: none })
  text = "called off the lift of {mooring.name}, which is due on {dates.spelled(next_lift)}"
  logbook.write(edit db, edit tx, :lift, [mooring_id], text)
}

// `lift_id` is the lift that the caller's screen showed, so one that's out of date can't end
// another.
fn raising_to_end(mooring: Mooring, lift_id: Str) -> Raising {
  if mooring.raising is some(raising) and raising.id == lift_id { return raising }
  fail calls.invalid("That lift of {mooring.name} has already ended, so nothing was saved.")
}
