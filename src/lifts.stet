// A lift, from raising the mooring until it's signed off or called off. Changes take effect one at
// a time, so what each of these checks is still so when it's saved.
import calls
import time { Date }
import server/backend { Now, ServerZone, Tx, User }
import ../share/dates
import ../share/schedule
import ../share/wear
import ./access
import ./account
import ./logbook
import ./outstanding { Fault, Outstanding }
import ./spelling
import ./state { Lift, LiftedPart, LiftedPosition, Mooring, Part, Raising, State }
import ./survey { PositionSurvey }

pub data UnderWay {
  id: Text,
  raised_by: Text,
  raised_on: Date,
  outstanding: List<Outstanding>,
  may_call_off: Bool,
}

// It's none unless the mooring is on deck.
export query under_way(
  user: User,
  db: State,
  now: Now,
  zone: ServerZone,
  mooring_id: Text,
) -> UnderWay? {
  raising = try db.mooring(mooring_id).raising
  mooring = survey.of_mooring(db, mooring_id, zone.to_local(now).date)
  UnderWay {
    id: raising.id,
    raised_by: account.name_of(db, raising.author_id),
    raised_on: raising.day,
    outstanding: outstanding.on(mooring, raising.day),
    may_call_off: access.may_call_off(user.id, user.role, raising),
  }
}

// Returns the lift's id.
export mutation raise(edit db: State, edit tx: Tx, zone: ServerZone, mooring_id: Text) -> Text {
  mooring = db.mooring(mooring_id)
  if mooring.raising is some(raising) {
    raiser = account.name_of(db, raising.author_id)
    fail calls.invalid("{raiser} has already raised {mooring.name}.")
  }

  if db.positions_on(mooring_id).is_empty() {
    fail calls.invalid("The harbormaster has to list this mooring's parts first.")
  }

  (id, today) = (tx.new_id(), zone.to_local(tx.now).date)
  next_lift = schedule.lift_after(today, mooring.interval)
  raising = Raising { id, author_id: tx.user_id, day: today, was_due: mooring.next_lift }
  db.moorings.put(mooring_id, Mooring { ..mooring, next_lift, raising })
  text = "raised {mooring.name}, to be lifted next on {dates.spelled(next_lift)}"
  logbook.write(edit db, edit tx, :lift, [mooring_id], text)
  id
}

// `shown` is what the caller's screen gave as outstanding. Only a harbormaster's `reason` counts.
export mutation sign_off(
  edit db: State,
  edit tx: Tx,
  zone: ServerZone,
  mooring_id: Text,
  lift_id: Text,
  shown: List<Fault>,
  reason: Text,
) {
  (mooring, today) = (db.mooring(mooring_id), zone.to_local(tx.now).date)
  raising = raising_to_end(mooring, lift_id)
  left = outstanding.on(survey.of_mooring(db, mooring_id, today), raising.day)
  has_reason = access.is_harbormaster(tx.role) and not spelling.look(reason).is_empty()
  if not left.is_empty() {
    if not has_reason { fail calls.invalid(refusal(tx, left)) }
    check_all_were_shown(left, shown)
  }

  db.moorings.put(mooring_id, Mooring { ..mooring, raising: none })
  require_readings(edit db, mooring_id, raising.day)
  db.lifts.insert((mooring_id, raising.id), Lift {
    raised_by: account.name_of(db, raising.author_id),
    raised_on: raising.day,
    signed_by: account.name_of(db, tx.user_id),
    signed_on: today,
    reason: if has_reason { reason } else { none },
    next_lift: mooring.next_lift,
    positions: survey.of_mooring(db, mooring_id, today).positions.map(for_the_record),
  })

  var text = "signed off the lift of {mooring.name}"
  if not left.is_empty() {
    text += ", with {left.size.with_noun("thing", "things")} outstanding"
  }

  if has_reason { text += ", giving the reason “{reason}”" }
  logbook.write(edit db, edit tx, :lift, [mooring_id], text)
}

fn refusal(tx: Tx, left: [Outstanding]) -> Text {
  if access.is_harbormaster(tx.role) {
    "Give a reason to sign it off anyway. {named(left)}"
  } else {
    "It can't be signed off yet. {named(left)}"
  }
}

fn check_all_were_shown(left: [Outstanding], shown: [Fault]) {
  unseen = left.filter(it => not shown.has(it.fault))
  if not unseen.is_empty() {
    fail calls.invalid(
      "More is outstanding than you were shown, so nothing was saved. {named(unseen)}"
    )
  }
}

fn named(things: [Outstanding]) -> Text { things.map(it => it.text).join(" ") }

// Each of the mooring's parts is now "Not measured" whenever it has no reading from this day on.
// One that came from a mooring which was raised later keeps that day.
fn require_readings(edit db: State, mooring_id: Str, raised_on: Date) {
  for (position_id, _) in db.positions_on(mooring_id) {
    (id, part) = db.part_at(position_id) else continue
    if part.measure_from is some(day) and day.day_number() >= raised_on.day_number() { continue }
    db.parts.put(id, Part { ..part, measure_from: raised_on })
  }
}

fn for_the_record(position: PositionSurvey) -> LiftedPosition {
  (some(part), some(verdict)) = (position.part, position.verdict)
    else return LiftedPosition { name: position.name, part: none }
  inspection = wear.last_inspection(part.inspections)
  LiftedPosition {
    name: position.name,
    part: LiftedPart { id: part.id, tag: part.details.tag, inspection, verdict },
  }
}

export mutation call_off(edit db: State, edit tx: Tx, mooring_id: Text, lift_id: Text) {
  mooring = db.mooring(mooring_id)
  raising = raising_to_end(mooring, lift_id)
  if not access.may_call_off(tx.user_id, tx.role, raising) {
    raiser = account.name_of(db, raising.author_id)
    fail calls.forbidden("Only {raiser} or the harbormaster can call off this lift.")
  }

  next_lift = raising.was_due else mooring.next_lift
  db.moorings.put(mooring_id, Mooring { ..mooring, next_lift, raising: none })
  text = "called off the lift of {mooring.name}, which is due on {dates.spelled(next_lift)}"
  logbook.write(edit db, edit tx, :lift, [mooring_id], text)
}

// `lift_id` is the lift that the caller's screen showed, so one that's out of date can't end
// another.
fn raising_to_end(mooring: Mooring, lift_id: Str) -> Raising {
  if mooring.raising is some(raising) and raising.id == lift_id { return raising }
  fail calls.invalid("That lift of {mooring.name} has already ended, so nothing was saved.")
}
