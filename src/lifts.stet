// A lift, from raising the mooring until it's signed off or called off. Changes take effect one at
// a time, so what each of these checks is still so when it's saved.
import calls
import time { Date }
import server/backend { Now, ServerZone, Tx, User }
import ../share/dates
import ../share/schedule
import ../share/spelling
import ../share/wear
import ../share/wording { Reason }
import ./access
import ./account
import ./logbook
import ./outstanding { Fault, Outstanding }
import ./state { Lift, LiftedPart, LiftedPosition, Mooring, Part, Raising, State }
import ./survey
import ./truth

pub data UnderWay {
  id: Text,
  raised_by: Text,
  raised_on: Date,
  outstanding: List<Outstanding>,
  may_call_off: Bool,
}

// It's none unless the mooring is on deck.
export query under_way(
  user: User,
  db: State,
  now: Now,
  zone: ServerZone,
  mooring_id: Text,
) -> UnderWay? {
  claim succeeds == (db.moorings.row(mooring_id) is not none)
  claim if succeeds { result?.id == db.moorings.row(mooring_id)?.raising?.id }
  claim if succeeds and result is some(lift) {
    lift.raised_on == db.moorings.row(mooring_id)?.raising?.day and every fault: Fault {
      outstanding.has(lift.outstanding, fault)
        == truth.is_outstanding(db, mooring_id, lift.raised_on, zone.to_local(now).date, fault)
    }
  }

  raising = try db.mooring(mooring_id).raising
  UnderWay {
    id: raising.id,
    raised_by: account.name_of(db, raising.author_id),
    raised_on: raising.day,
    outstanding: outstanding.on(db, mooring_id, raising.day, zone.to_local(now).date),
    may_call_off: access.may_call_off(user.id, user.role, raising),
  }
}

// Returns the lift's id.
export mutation raise(edit db: State, edit tx: Tx, zone: ServerZone, mooring_id: Text) -> Text {
  spec was = old db.moorings.row(mooring_id)
  spec day = zone.to_local(old tx.now).date
  spec is_listed = any id: Text { old db.positions.row(id)?.mooring_id == mooring_id }
  claim succeeds == (was is some(it) and it.raising is none and is_listed)
  claim if succeeds {
    db.moorings.differs_only_at(old db.moorings, mooring_id)
      and was is some(it)
      and db.moorings.row(mooring_id) is some(now)
      and now.next_lift == day.plus_months(it.interval)
      and now.raising
        == Raising { id: result, author_id: old tx.user_id, day, was_due: it.next_lift }
  }

  mooring = db.mooring(mooring_id)
  if mooring.raising is some(raising) {
    raiser = account.name_of(db, raising.author_id)
    fail calls.invalid("{raiser} has already raised {mooring.name}.")
  }

  if db.positions_on(mooring_id).is_empty() {
    fail calls.invalid("The harbormaster has to list this mooring's parts first.")
  }

  (id, today) = (tx.new_id(), zone.to_local(tx.now).date)
  next_lift = schedule.lift_after(today, mooring.interval)
  raising = Raising { id, author_id: tx.user_id, day: today, was_due: mooring.next_lift }
  db.moorings.put(mooring_id, Mooring { ..mooring, next_lift, raising })
  text = "raised {mooring.name}, to be lifted next on {dates.spelled(next_lift)}"
  logbook.write(edit db, edit tx, :lift, [mooring_id], text)
  id
}

// `shown` is what the caller's screen gave as outstanding. Only a harbormaster's `reason` counts.
export mutation sign_off(
  edit db: State,
  edit tx: Tx,
  zone: ServerZone,
  mooring_id: Text,
  lift_id: Text,
  shown: List<Fault>,
  reason: Reason,
) {
  spec was = old db.moorings.row(mooring_id)
  spec day = zone.to_local(old tx.now).date
  spec may_override = access.is_harbormaster(old tx.role) and not spelling.look(reason).is_empty()

  // It's accepted just if that lift is under way, and all that's outstanding has been overridden.
  claim succeeds
    == (was?.raising is some(lift) and lift.id == lift_id and every fault: Fault {
      if truth.is_outstanding(old db, mooring_id, lift.day, day, fault) {
        may_override and shown.has(fault)
      }
    })

  // No deckhand sends a part back down that's too thin, or that nobody has looked at.
  claim if succeeds and not access.is_harbormaster(old tx.role) {
    was?.raising is some(lift) and truth.has_only_checked_parts(old db, mooring_id, lift.day)
  }

  // It moves no date and clears no mark, and each of the mooring's parts now needs its reading.
  claim identical(db.readings, old db.readings) and identical(db.positions, old db.positions)
  claim if succeeds {
    db.moorings.differs_only_at(old db.moorings, mooring_id)
      and was is some(it)
      and db.moorings.row(mooring_id) == Mooring { ..it, raising: none }
      and it.raising is some(lift)
      and only_required_readings(old db, db, mooring_id, lift.day)
  }

  claim if succeeds {
    db.lifts.row((mooring_id, lift_id)) is some(record)
      and (record.raised_on == was?.raising?.day and record.signed_on == day)
      and record.next_lift == was?.next_lift
      and record.reason == (if may_override { some(reason) } else { none })
      and are_as_they_stand(db, mooring_id, day, record.positions)
  }

  (mooring, today) = (db.mooring(mooring_id), zone.to_local(tx.now).date)
  raising = raising_to_end(mooring, lift_id)
  left = outstanding.on(db, mooring_id, raising.day, today)
  has_reason = access.is_harbormaster(tx.role) and not spelling.look(reason).is_empty()
  if not left.is_empty() {
    prove every it in left {
      truth.is_outstanding(db, mooring_id, raising.day, today, it.fault)
    }

    if not has_reason { fail calls.invalid(refusal(tx, left)) }
    check_all_were_shown(left, shown)
  }

  db.moorings.put(mooring_id, Mooring { ..mooring, raising: none })
  require_readings(edit db, mooring_id, raising.day)
  db.lifts.insert((mooring_id, raising.id), Lift {
    raised_by: account.name_of(db, raising.author_id),
    raised_on: raising.day,
    signed_by: account.name_of(db, tx.user_id),
    signed_on: today,
    reason: if has_reason { reason } else { none },
    next_lift: mooring.next_lift,
    positions: db.positions_on(mooring_id)
      .map(((id, position)) => for_the_record(db, id, position.name, mooring.next_lift, today)),
  })

  var text = "signed off the lift of {mooring.name}"
  if not left.is_empty() {
    text += ", with {left.size.with_noun("thing", "things")} outstanding"
  }

  if has_reason { text += ", giving the reason “{reason}”" }
  logbook.write(edit db, edit tx, :lift, [mooring_id], text)
}

fn refusal(tx: Tx, left: [Outstanding]) -> Text {
  if access.is_harbormaster(tx.role) {
    "Give a reason to sign it off anyway. {named(left)}"
  } else {
    "It can't be signed off yet. {named(left)}"
  }
}

fn check_all_were_shown(left: [Outstanding], shown: [Fault]) {
  claim succeeds == every it in left { shown.has(it.fault) }

  unseen = left.filter(it => not shown.has(it.fault))
  if not unseen.is_empty() {
    fail calls.invalid(
      "More is outstanding than you were shown, so nothing was saved. {named(unseen)}"
    )
  }
}

fn named(things: [Outstanding]) -> Text { things.map(it => it.text).join(" ") }

// Each of the mooring's parts is now "Not measured" whenever it has no reading from this day on.
// One that came from a mooring which was raised later keeps that day.
fn require_readings(edit db: State, mooring_id: Str, raised_on: Date) {
  claim only_required_readings(old db, db, mooring_id, raised_on)

  part_ids = parts_on(db, mooring_id)
  for at, id in part_ids {
    invariant every key: Text {
      db.parts.row(key)
        == if part_ids[..at].has(key) {
          (old db).parts.row(key).map(it => needing_reading(it, raised_on))
        } else {
          (old db).parts.row(key)
        }
    }

    part = db.parts.get(id) else panic("it was just found")
    if part.measure_from is some(day) and day.day_number() >= raised_on.day_number() { continue }
    db.parts.put(id, Part { ..part, measure_from: raised_on })
  }
}

fn parts_on(db: State, mooring_id: Str) -> List<Text> {
  claim every id: Text { result.has(id) == truth.is_on(db, id, mooring_id) }

  db.positions_on(mooring_id).filter_map(((position_id, _)) => db.part_at(position_id)?.0)
}

fn for_the_record(
  db: State,
  position_id: Str,
  name: Str,
  next_lift: Date,
  today: Date,
) -> LiftedPosition {
  (id, part) = db.part_at(position_id) else return LiftedPosition { name, part: none }
  inspection = wear.last_inspection(db.measurements(id))
  verdict = survey.verdict_at(db, position_id, next_lift, today) else panic("this part is there")
  LiftedPosition { name, part: LiftedPart { id, tag: part.tag, inspection, verdict } }
}

export mutation call_off(edit db: State, edit tx: Tx, mooring_id: Text, lift_id: Text) {
  spec was = old db.moorings.row(mooring_id)
  claim succeeds
    == (was?.raising is some(lift)
      and lift.id == lift_id
      and (lift.author_id == old tx.user_id or access.is_harbormaster(old tx.role)))
  claim if succeeds {
    db.moorings.differs_only_at(old db.moorings, mooring_id)
      and was is some(it)
      and db.moorings.row(mooring_id)
        == Mooring { ..it, next_lift: it.raising?.was_due else it.next_lift, raising: none }
  }

  claim identical(db.readings, old db.readings)
    and identical(db.parts, old db.parts)
    and identical(db.lifts, old db.lifts)

  mooring = db.mooring(mooring_id)
  raising = raising_to_end(mooring, lift_id)
  if not access.may_call_off(tx.user_id, tx.role, raising) {
    raiser = account.name_of(db, raising.author_id)
    fail calls.forbidden("Only {raiser} or the harbormaster can call off this lift.")
  }

  next_lift = raising.was_due else mooring.next_lift
  db.moorings.put(mooring_id, Mooring { ..mooring, next_lift, raising: none })
  text = "called off the lift of {mooring.name}, which is due on {dates.spelled(next_lift)}"
  logbook.write(edit db, edit tx, :lift, [mooring_id], text)
}

// `lift_id` is the lift that the caller's screen showed, so one that's out of date can't end
// another.
fn raising_to_end(mooring: Mooring, lift_id: Str) -> Raising {
  if mooring.raising is some(raising) and raising.id == lift_id { return raising }
  fail calls.invalid("That lift of {mooring.name} has already ended, so nothing was saved.")
}

// The rest of this file is what the claims say.

// Whether each part on the mooring needs a reading from this day or a later one that it needed
// already, and no part has changed otherwise.
spec fn only_required_readings(before: State, after: State, mooring_id: Text, day: Date) -> Bool {
  every id: Text {
    after.parts.row(id)
      == if truth.is_on(before, id, mooring_id) {
        before.parts.row(id).map(it => needing_reading(it, day))
      } else {
        before.parts.row(id)
      }
  }
}

spec fn needing_reading(part: Part, day: Date) -> Part {
  is_later = part.measure_from is some(earlier) and earlier.day_number() >= day.day_number()
  if is_later { part } else { Part { ..part, measure_from: day } }
}

// Whether these are all the mooring's positions, each with its part, latest inspection and verdict.
spec fn are_as_they_stand(
  db: State,
  mooring_id: Text,
  today: Date,
  recorded: [LiftedPosition],
) -> Bool {
  positions = db.positions_on(mooring_id)
  recorded.size == positions.size and every i, it in recorded {
    it.name == positions[i].1.name
      and it.part?.id == db.part_at(positions[i].0)?.0
      and it.part?.verdict == truth.verdict_in(db, positions[i].0, today)
      and if it.part is some(part) {
        part.tag == db.parts.row(part.id)?.tag
          and part.inspection == wear.last_inspection(db.measurements(part.id))
      }
  }
}
