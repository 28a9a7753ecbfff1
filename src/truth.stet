// What the screens have to be told, in terms of the saved rows. The queries' claims use these, and
// no code does, so a query that judges by the wrong readings, thickness or lift can't be proved.
import time { Date }
import ../share/afloat { TimeAshore }
import ../share/condition { Condition }
import ../share/gear { Thickness }
import ../share/wear { Measurement, Verdict }
import ./outstanding { Fault }
import ./state { Part, State }

// A part's verdict if it's on this mooring. That goes by its own readings, stays and discard
// thickness, whatever its position lists, and by this mooring's lift.
pub spec fn verdict_on(db: State, part_id: Text, mooring_id: Text, today: Date) -> Verdict? {
  (part, mooring) = (try db.parts.row(part_id), try db.moorings.row(mooring_id))
  stays = part.ashore.stays(today)
  wear.verdict(
    db.measurements(part_id),
    stays,
    part.spec,
    part.measure_from,
    mooring.next_lift,
    today,
  )
}

// The verdict of the part that's in a position now, or none for a gap.
pub spec fn verdict_in(db: State, position_id: Text, today: Date) -> Verdict? {
  (part_id, _) = try db.part_at(position_id)
  verdict_on(db, part_id, (try db.positions.row(position_id)).mooring_id, today)
}

// A part's verdict where it is now. One that's ashore has no lift to last until, so it has a
// verdict only if it's worn out.
pub spec fn verdict_of(db: State, part_id: Text, today: Date) -> Verdict? {
  part = try db.parts.row(part_id)
  if part.place is :fitted(position_id) {
    return verdict_on(db, part_id, (try db.positions.row(position_id)).mooring_id, today)
  }

  if is_worn_out(db, part_id) { :worn_out } else { none }
}

// Whether the part has a reading that isn't struck out, and is below its own discard thickness.
pub spec fn is_worn_out(db: State, part_id: Text) -> Bool {
  part = db.parts.row(part_id) else return false
  any it in db.measurements(part_id) { it.thickness < part.spec.discard }
}

// Whether the part is of the position's kind, has no lower a discard thickness, and is neither
// scrapped nor worn out.
pub spec fn may_go_in(db: State, part_id: Text, position_id: Text) -> Bool {
  db.parts.row(part_id) is some(part)
    and db.positions.row(position_id) is some(position)
    and part.spec.kind == position.spec.kind
    and part.spec.discard >= position.spec.discard
    and part.place is not :scrapped
    and not is_worn_out(db, part_id)
}

pub spec fn is_on_deck(db: State, mooring_id: Text) -> Bool {
  db.moorings.row(mooring_id)?.raising is not none
}

pub spec fn is_on(db: State, part_id: Text, mooring_id: Text) -> Bool {
  db.parts.row(part_id)?.place is some(:fitted(id))
    and db.positions.row(id)?.mooring_id == mooring_id
}

// Whether the part has a reading that isn't struck out, and is dated on or after this day.
pub spec fn is_read_since(db: State, part_id: Text, day: Date) -> Bool {
  any it in db.measurements(part_id) { it.day.day_number() >= day.day_number() }
}

// Whether none of the mooring's parts is worn out, and each has been read since this day.
pub spec fn has_only_checked_parts(db: State, mooring_id: Text, since: Date) -> Bool {
  every id: Text {
    if is_on(db, id, mooring_id) { is_checked(db, id, since) }
  }
}

pub spec fn is_checked(db: State, part_id: Text, since: Date) -> Bool {
  not is_worn_out(db, part_id) and is_read_since(db, part_id, since)
}

pub spec fn is_outstanding(
  db: State,
  mooring_id: Text,
  raised_on: Date,
  today: Date,
  fault: Fault,
) -> Bool {
  positions = db.positions_on(mooring_id)
  if positions.is_empty() { return fault is :no_positions }
  any it in positions { is_outstanding_at(db, it.0, raised_on, today, fault) }
}

pub spec fn is_outstanding_at(
  db: State,
  position_id: Text,
  raised_on: Date,
  today: Date,
  fault: Fault,
) -> Bool {
  match fault {
    :no_positions => false
    :gap(id) => id == position_id and db.part_at(position_id) is none
    :marked(part_id, verdict) => db.part_at(position_id)?.0 == part_id
      and verdict is not :sound | :unprojected | :unmeasured
      and verdict_in(db, position_id, today) == verdict
    :unread(part_id) =>
      db.part_at(position_id)?.0 == part_id and not is_read_since(db, part_id, raised_on)
  }
}

// Whether these are the verdicts of all of a mooring's positions, and the condition that they give.
pub spec fn sums_up(
  db: State,
  mooring_id: Text,
  today: Date,
  verdicts: [Verdict?],
  summary: Condition,
) -> Bool {
  mooring = db.moorings.row(mooring_id) else return false
  positions = db.positions_on(mooring_id)
  verdicts.size == positions.size
    and summary
      == condition.of_mooring(verdicts, mooring.raising is not none, mooring.next_lift, today)
    and every i, verdict in verdicts { verdict == verdict_in(db, positions[i].0, today) }
}

// The brief's rule, from the saved rows to what's said of the mooring. Wherever a part was
// measured, the mooring that it's on now is listed for replacement if the part is too thin or won't
// last.
pub proof fn no_worn_part_is_passed(
  db: State,
  part_id: Text,
  part: Part,
  position_id: Text,
  mooring_id: Text,
  next_lift: Date,
  today: Date,
  verdicts: [Verdict?],
  summary: Condition,
) {
  require db.parts.row(part_id) == part and part.place == :fitted(position_id)
  require db.positions.row(position_id)?.mooring_id == mooring_id
  require db.moorings.row(mooring_id)?.next_lift == next_lift
  require db.positions_on(mooring_id) returns _ and db.part_at(position_id) returns _
  require db.measurements(part_id) returns _ and part.ashore.stays(today) returns _
  require sums_up(db, mooring_id, today, verdicts, summary)

  claim if has_reading_below(db, part_id, part.spec.discard) { summary is :has_marked_parts }
  claim if wear.last_two_fall_below(db.measurements(part_id), part.spec.discard, next_lift) {
    summary is :has_marked_parts
  }

  claim if wear.steady_line_falls_below(
    db.measurements(part_id),
    part.ashore.stays(today),
    part.spec.discard,
    next_lift,
  ) {
    summary is :has_marked_parts
  }
}

spec fn has_reading_below(db: State, part_id: Text, discard: Thickness) -> Bool {
  any id: Text {
    db.readings.row((part_id, id)) is some(reading)
      and reading.struck_by is none
      and reading.thickness < discard
  }
}

// Whether each part that's been added or changed has that in its stays, as a move on this date.
pub spec fn dates_moves(before: State, after: State, today: Date) -> Bool {
  every id: Text {
    if after.parts.row(id) is some(part) and before.parts.row(id) != part {
      earlier = before.parts.row(id)?.ashore else TimeAshore {}
      part.ashore == earlier.after_move(part.place is :fitted(_), today)
    }
  }
}
