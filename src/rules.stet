// How the saved rows may change. Each function says whether one change keeps a rule, and
// `State.rules` gives the rule in words.
import time
import server/saved_state { Tx }
import ../share/afloat { TimeAshore }
import ../share/wear
import ./access { is_harbormaster }
import ./state { Lift, Mooring, Position, Raising, Reading, State }

pub fn names_are_own(before: State, after: State, tx: Tx) -> Bool {
  is_harbormaster(tx.role) or after.names.all_changes(before.names, (id, _, _) => id == tx.user_id)
}

pub fn moorings_are_harbormasters(before: State, after: State, tx: Tx) -> Bool {
  is_harbormaster(tx.role) or after.moorings.all_changes(before.moorings, (id, was, now) => {
    (some(earlier), some(later)) = (was, now) else return false
    if earlier.raising is some(raising)
        and after.lifts.has((id, raising.id))
        and not before.lifts.has((id, raising.id)) {
      return later == Mooring { ..earlier, raising: none }
    }

    is_raised(earlier, later, tx) or is_called_off(earlier, later, tx)
  })
}

// A rule can't know the harbor's date, so `lifts.raise` claims which day is saved.
fn is_raised(was: Mooring, now: Mooring, tx: Tx) -> Bool {
  raising = now.raising else return false
  was.raising is none
    and raising.author_id == tx.user_id
    and raising.was_due == was.next_lift
    and raising.day.plus_months(was.interval) is some(next_lift)
    and now == Mooring { ..was, next_lift, raising }
}

fn is_called_off(was: Mooring, now: Mooring, tx: Tx) -> Bool {
  raising = was.raising else return false
  raising.author_id == tx.user_id
    and now == Mooring { ..was, next_lift: raising.was_due else was.next_lift, raising: none }
}

// Until a lift ends, all that can happen to it is to lose the date that calling it off puts back.
pub fn raisings_last(before: State, after: State) -> Bool {
  after.moorings.all_changes(before.moorings, (_, was, now) => {
    earlier = was?.raising else return true
    mooring = now else return false
    later = mooring.raising else return true
    later == Raising { ..earlier, was_due: none }
      or (later == earlier and mooring.next_lift == was?.next_lift)
  })
}

pub fn lifts_are_final(before: State, after: State) -> Bool {
  after.lifts.all_changes(before.lifts, ((mooring_id, id), was, now) => {
    was is none
      and before.moorings.get(mooring_id)?.raising is some(raising)
      and (raising.id == id and now?.raised_on == raising.day)
      and after.moorings.get(mooring_id) is some(mooring)
      and (mooring.raising is none and now?.next_lift == mooring.next_lift)
  })
}

// This goes by the rows as they're saved, and not by the record or by outstanding.stet.
pub fn faulty_lifts_are_harbormasters(before: State, after: State, tx: Tx) -> Bool {
  is_harbormaster(tx.role) or after.lifts.all_changes(before.lifts, ((mooring_id, _), _, now) => {
    lift = now else return true
    positions = after.positions_on(mooring_id)
    not positions.is_empty() and positions.all(((id, _)) => has_passed(after, id, lift))
  })
}

fn has_passed(db: State, position_id: Str, lift: Lift) -> Bool {
  (id, part) = db.part_at(position_id) else return false
  (measurements, stays) = (db.measurements(id), part.ashore.stays(lift.signed_on))
  measurements.any(it => it.day >= lift.raised_on)
    and not wear.verdict(
      measurements, stays, part.spec, part.measure_from, lift.next_lift, lift.signed_on,
    ).is_marked()
}

pub fn log_is_faithful(before: State, after: State, tx: Tx) -> Bool {
  after.log.all_changes(before.log, (_, was, now) => was is none and now?.author_id == tx.user_id)
}

// A deckhand may add a position for an extra part, and put positions in order.
pub fn positions_are_harbormasters(before: State, after: State, tx: Tx) -> Bool {
  is_harbormaster(tx.role) or after.positions.all_changes(before.positions, (_, was, now) => {
    listed = was else return true
    now is some(position) and position == Position { ..listed, rank: position.rank }
  })
}

// A mooring is judged by its positions, so the first one takes it off the work list.
pub fn first_positions_are_harbormasters(before: State, after: State, tx: Tx) -> Bool {
  is_harbormaster(tx.role)
    or after.positions.all_new_values(
      before.positions,
      it => it.mooring_id,
      id => { before.positions.count_by(it => it.mooring, id) > 0 },
    )
}

// A deckhand may add a part only by fitting it, with the thicknesses that its position already had.
pub fn parts_are_harbormasters(before: State, after: State, tx: Tx) -> Bool {
  after.parts.all_changes(before.parts, (_, was, now) => {
    part = now else return false
    if is_harbormaster(tx.role) { return true }
    if was is some(listed) { return part.tag == listed.tag and part.spec == listed.spec }
    part.place is :fitted(id) and before.positions.get(id)?.spec == part.spec
  })
}

// A reading's key names its part, so one that's never removed can't be parted from it. All that can
// happen to it is to be struck out, once, by its author or a harbormaster.
pub fn readings_are_faithful(before: State, after: State, tx: Tx) -> Bool {
  after.readings.all_changes(before.readings, (_, was, now) => {
    reading = now else return false
    entered = was else return reading.author_id == tx.user_id and reading.struck_by is none
    entered.struck_by is none
      and reading == Reading { ..entered, struck_by: tx.user_id }
      and (entered.author_id == tx.user_id or is_harbormaster(tx.role))
  })
}

// A rule can't know the harbor's time zone, but none is over 14 hours ahead of UTC.
pub fn readings_are_past(before: State, after: State, tx: Tx) -> Bool {
  after.readings.all_new_values(
    before.readings,
    it => it.day,
    day => day <= time.date(tx.now + 14h),
  )
}

pub fn moves_are_logged(before: State, after: State) -> Bool {
  after.parts.all_changes(before.parts, (id, was, now) => {
    part = now else return true
    if was?.place == part.place { return true }
    not before.log.has(part.last_move)
      and after.log.get(part.last_move) is some(entry)
      and entry.subjects.has(id)
  })
}

// A rule can't know the harbor's date, so the mutations' own claims say which day is saved.
pub fn stays_follow_moves(before: State, after: State) -> Bool {
  after.parts.all_changes(before.parts, (_, was, now) => {
    part = now else return true
    earlier = was?.ashore else TimeAshore {}
    (is_fitted, had_stay) = (part.place is :fitted(_), earlier.since is not none)
    if part.ashore == earlier { return was?.place == part.place or had_stay != is_fitted }
    TimeAshore { past, since } = part.ashore
    if is_fitted {
      had_stay and since is none and earlier.past.all(stay => past.has(stay))
    } else {
      not had_stay and past == earlier.past
    }
  })
}

// Otherwise a part could become "Not measured" with no lift, or stop being so with no reading.
pub fn readings_stay_due(before: State, after: State) -> Bool {
  after.parts.all_changes(before.parts, (_, was, now) => {
    if was?.measure_from == now?.measure_from { return true }
    later = now?.measure_from else return false
    after.lifts.size() > before.lifts.size()
      and (was?.measure_from else later).day_number() <= later.day_number()
  })
}

// Otherwise its part would go too, with nothing in the logbook.
pub fn filled_positions_stay_put(before: State, after: State) -> Bool {
  after.positions.all_changes(before.positions, (id, was, now) => {
    was is none or now is none or was?.mooring_id == now?.mooring_id or after.part_at(id) is none
  })
}

pub fn scrap_stays_ashore(before: State, after: State, tx: Tx) -> Bool {
  after.parts.all_changes(before.parts, (_, was, now) => {
    was?.place != :scrapped
      or now?.place == :scrapped
      or (now?.place == :in_store and is_harbormaster(tx.role))
  })
}

pub fn worn_parts_stay_ashore(before: State, after: State) -> Bool {
  after.parts.all_changes(before.parts, (id, was, now) => {
    part = now else return true
    is_being_fitted = part.place is :fitted(_) and was?.place != part.place
    not (is_being_fitted and wear.is_worn_out(after.measurements(id), part.spec.discard))
  })
}
