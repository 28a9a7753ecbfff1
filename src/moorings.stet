// The harbormaster's list of moorings.
import calls { Edit, Seen }
import time { Date }
import server/backend { Now, ServerZone, Tx, User }
import ../share/dates
import ../share/schedule { LiftInterval }
import ../share/sightings { Opening }
import ../share/spelling
import ../share/wording { BoatName, MooringName, Note }
import ./access
import ./logbook
import ./moves
import ./state { Mooring, Place, Raising, State }
import ./survey { MooringSurvey }
import ./truth

pub data Details {
  name: MooringName,
  boat: BoatName,
  note: Note,
  next_lift: Date,
  interval: LiftInterval = 12,
}

pub fn Details.new(mooring: Mooring) -> Details {
  Mooring { name, boat, note, next_lift, interval, raising: _ } = mooring
  Details { name, boat, note, next_lift, interval }
}

fn Details.to_save(self, raising: Raising?) -> Mooring {
  Mooring {
    name: @name,
    boat: @boat,
    note: @note,
    next_lift: @next_lift,
    interval: @interval,
    raising,
  }
}

// A lift that's further from today than this is taken for a mistyped year.
const max_months_to_lift = 120

// How the logbook's last entry about a mooring begins. That's all that's left of its name.
const removal = "removed mooring "

export query one(_user: User, db: State, now: Now, zone: ServerZone, id: Text) -> MooringSurvey {
  claim succeeds == (db.moorings.row(id) is not none)
  claim if succeeds {
    result.id == id and result.today == zone.to_local(now).date and result.is_true(db)
  }

  survey.of_mooring(db, id, zone.to_local(now).date)
}

export mutation add(edit db: State, edit tx: Tx, zone: ServerZone, mooring: Details) -> Text {
  claim if succeeds { db.moorings.row(result)?.next_lift == mooring.next_lift }

  access.check_harbormaster(tx, "add a mooring")
  id = tx.new_id()
  check_name_is_free(db, id, mooring.name)
  check_lift(mooring.next_lift, zone.to_local(tx.now).date)
  db.moorings.insert(id, mooring.to_save(none))
  lift = dates.spelled(mooring.next_lift)
  logbook.write(
    edit db,
    edit tx,
    :plan,
    [id],
    "added mooring {mooring.name}, to be lifted on {lift}",
  )
  id
}

export mutation update(
  edit db: State,
  edit tx: Tx,
  zone: ServerZone,
  id: Text,
  change: Edit<Details>,
) -> Details {
  claim if succeeds {
    db.moorings.differs_only_at(old db.moorings, id)
      and db.moorings.row(id)?.next_lift == result.next_lift
      and db.moorings.row(id)?.interval == result.interval
  }

  // A lift that's under way stays so, and calling it off won't undo a change of date.
  claim if succeeds and old db.moorings.row(id) is some(was) {
    db.moorings.row(id)?.raising
      == if result.next_lift == was.next_lift {
        was.raising
      } else {
        was.raising.map(it => Raising { ..it, was_due: none })
      }
  }

  access.check_harbormaster(tx, "change a mooring")
  saved = Details(db.mooring(id))
  mooring = change.over(saved)
  if mooring.name != saved.name { check_name_is_free(db, id, mooring.name) }
  var raising = db.mooring(id).raising
  if mooring.next_lift != saved.next_lift {
    check_lift(mooring.next_lift, zone.to_local(tx.now).date)
    raising = raising.map(it => Raising { ..it, was_due: none })
  }

  db.moorings.put(id, mooring.to_save(raising))
  for text in changes(saved, mooring) { logbook.write(edit db, edit tx, :plan, [id], text) }
  mooring
}

// Sends the mooring's parts to the store. `seen` has its positions, so none goes there unnoticed.
export mutation remove(
  edit db: State,
  edit tx: Tx,
  zone: ServerZone,
  id: Text,
  seen: Seen<List<Opening>>,
) {
  claim if succeeds {
    truth.dates_moves(old db, db, zone.to_local(old tx.now).date)
  }

  access.check_harbormaster(tx, "remove a mooring")
  Mooring { name, raising, .. } = db.mooring(id)
  if raising is not none {
    fail calls.invalid("{name} is on deck, so it can't be removed.")
  }

  position_ids = db.positions_on(id).map(((position_id, _)) => position_id)
  seen.check_unchanged(position_ids.map(it => db.opening(it)))
  clear_positions(edit db, edit tx, position_ids, zone.to_local(tx.now).date)
  db.moorings.remove(id)
  logbook.write(edit db, edit tx, :plan, [id], "{removal}{name}")
}

pub fn name_at_removal(db: State, id: Str) -> Text? {
  [entry] = db.log.all_with_key(it => it.subject, id).reversed().limit(1).values() else return none
  Text(try entry.text.strip_prefix(removal))
}

// Removes these positions, and sends their parts to the store.
fn clear_positions(edit db: State, edit tx: Tx, position_ids: [Text], today: Date) {
  claim if succeeds {
    only_added_to_log(old db, db, tx.user_id)
      and only_took_parts_off(old db, db, today)
      and only_removed_gaps(old db, db)
      and every id in position_ids { db.positions.row(id) is none }
  }

  for at, position_id in position_ids {
    invariant tx.user_id == old tx.user_id and tx.role == old tx.role
    invariant only_added_to_log(old db, db, tx.user_id)
    invariant only_took_parts_off(old db, db, today)
    invariant only_removed_gaps(old db, db)
    invariant every id in position_ids[..at] { db.positions.row(id) is none }

    if db.part_at(position_id) is some((part_id, _)) {
      moves.move(edit db, edit tx, part_id, :in_store, today)
    }

    db.positions.remove(position_id)
  }
}

// These say what `clear_positions` does, for the proofs of `State.rules`.
spec fn only_added_to_log(before: State, after: State, user_id: Str) -> Bool {
  every id: Text {
    after.log.row(id) == before.log.row(id)
      or (before.log.row(id) is none and after.log.row(id)?.author_id == user_id)
  }
}

spec fn only_removed_gaps(before: State, after: State) -> Bool {
  every id: Text {
    after.positions.row(id) == before.positions.row(id)
      or (after.positions.row(id) is none
        and every part_id: Text { after.parts.row(part_id)?.place != Place.fitted(id) })
  }
}

spec fn only_took_parts_off(before: State, after: State, today: Date) -> Bool {
  every id: Text {
    after.parts.row(id) == before.parts.row(id) or was_taken_off(before, after, id, today)
  }
}

spec fn was_taken_off(before: State, after: State, id: Text, today: Date) -> Bool {
  before.parts.row(id) is some(was)
    and was.place is :fitted(_)
    and after.parts.row(id) is some(part)
    and part.place is :in_store
    and part.ashore == was.ashore.after_move(false, today)
    and part.measure_from == was.measure_from
    and before.log.row(part.last_move) is none
    and after.log.row(part.last_move) is some(entry)
    and entry.subjects.has(id)
}

fn changes(was: Details, now: Details) -> List<Text> {
  var found = List<Text>()
  if now.name != was.name { found.push("renamed mooring {was.name} to {now.name}") }
  if (now.boat, now.note) != (was.boat, was.note) {
    found.push("changed the details of {now.name}")
  }

  if now.next_lift != was.next_lift {
    (from, to) = (dates.spelled(was.next_lift), dates.spelled(now.next_lift))
    found.push("changed the next lift of {now.name} from {from} to {to}")
  }

  if now.interval != was.interval {
    months = now.interval.with_noun("month", "months")
    found.push("changed the lift interval of {now.name} from {was.interval} to {months}")
  }

  found
}

fn check_name_is_free(db: State, id: Str, name: Str) {
  alike = db.moorings.all_with_key(it => it.look, spelling.look(name)).to_list()
  (_, other) = alike.first_where(it => it.0 != id) else return
  fail calls.invalid("There's already a mooring called {other.name}.", field: "name")
}

// A date that has passed is allowed, since a harbor may have overdue moorings to list.
fn check_lift(lift: Date, today: Date) {
  if today.months_until(lift).abs() >= max_months_to_lift {
    fail calls.invalid("That's over ten years from today. Check the year.", field: "next_lift")
  }
}
