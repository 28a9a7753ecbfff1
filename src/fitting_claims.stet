// What the claims of fitting.stet and swapping.stet say. No code calls these.
part of fitting

// Whether the part has gone in, any that was there has gone ashore, and no part has changed
// otherwise.
spec fn only_replaces(
  before: State,
  after: State,
  part_id: Text,
  into: Opening,
  fate: Fate,
) -> Bool {
  every id: Text {
    if before.parts.row(id) is some(was) {
      place = if id == part_id {
        Place.fitted(into.position_id)
      } else if was.place == :fitted(into.position_id) {
        if fate is :keep { Place.in_store } else { Place.scrapped }
      } else {
        was.place
      }

      after.parts.row(id) is some(now)
        and now == Part { ..was, place, last_move: now.last_move, ashore: now.ashore }
    } else {
      after.parts.row(id) is none
    }
  }
}

// Whether no part has a tag that looks like this one.
spec fn is_unused(db: State, tag: Str) -> Bool {
  every id: Text {
    if db.parts.row(id) is some(part) { spelling.look(part.tag) != spelling.look(tag) }
  }
}

// Whether the only change to the readings is that this part has gained this one.
spec fn only_measured(
  before: State,
  after: State,
  part_id: Text,
  day: Date,
  thickness: Thickness,
) -> Bool {
  any key: (Text, Text) {
    key.0 == part_id
      and before.readings.row(key) is none
      and after.readings.differs_only_at(before.readings, key)
      and after.readings.row(key) is some(reading)
      and reading.day == day
      and reading.thickness == thickness
      and reading.struck_by is none
  }
}

// Whether these are two fitted parts that haven't moved since they were seen, and each may go where
// the other is.
pub spec fn may_swap(db: State, part: Whereabouts, other: Whereabouts) -> Bool {
  is_unmoved(db, part)
    and is_unmoved(db, other)
    and db.parts.row(part.part_id)?.place is some(:fitted(here))
    and db.parts.row(other.part_id)?.place is some(:fitted(there))
    and here != there
    and truth.may_go_in(db, part.part_id, there)
    and truth.may_go_in(db, other.part_id, here)
}

// Whether each of the two parts is where the other was, and no part has changed otherwise.
spec fn only_trade_places(before: State, after: State, one: Text, other: Text) -> Bool {
  every id: Text {
    if id == one or id == other {
      before.parts.row(if id == one { other } else { one })?.place is some(place)
        and before.parts.row(id) is some(was)
        and after.parts.row(id) is some(now)
        and now == Part { ..was, place, last_move: now.last_move, ashore: now.ashore }
    } else {
      after.parts.row(id) == before.parts.row(id)
    }
  }
}

// Whether the entry is in the history of this part, and of the mooring that it's on.
spec fn is_about(db: State, entry: Entry, part_id: Text) -> Bool {
  entry.subjects.has(part_id) and every id: Text {
    if truth.is_on(db, part_id, id) { entry.subjects.has(id) }
  }
}
