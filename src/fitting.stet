// Replacing parts and moving them. Each call says what the deckhand saw, and conflicts.stet refuses
// it if that's out of date.
import calls { Seen }
import time { Date }
import server/backend { ServerZone, Tx }
import ../share/gear { Kind, Spec, Thickness }
import ../share/sightings { Opening, Whereabouts }
import ../share/spelling
import ../share/wear
import ../share/wording { PositionName, Tag }
import ./access
import ./conflicts { is_unchanged, is_unmoved }
import ./logbook
import ./parts { PartDetails }
import ./positions
import ./readings
import ./state { Entry, Part, Place, State }
import ./truth

// What becomes of a part that's taken off.
pub type Fate = scrap | keep

// Fits a part from the store or from another position, in place of any that's there.
export mutation fit(
  edit db: State,
  edit tx: Tx,
  zone: ServerZone,
  part: Seen<Whereabouts>,
  into: Seen<Opening>,
  fate: Fate = :scrap,
) {
  spec before = old db.parts.row(part.value.part_id)
  claim if succeeds {
    before?.last_move == part.value.last_move
      and db.parts.row(part.value.part_id)?.place == Place.fitted(into.value.position_id)
  }

  // Anyone's good fitting is accepted, and no other.
  claim if (old db).is_valid() {
    succeeds
      == (is_unmoved(old db, part.value)
        and is_unchanged(old db, into.value)
        and truth.may_go_in(old db, part.value.part_id, into.value.position_id)
        and before?.place != Place.fitted(into.value.position_id))
  }

  // The part keeps its readings, and whoever else was about to move it is now too late.
  claim identical(db.readings, old db.readings)
  claim if succeeds { not is_unmoved(db, part.value) }
  claim if succeeds {
    only_replaces(old db, db, part.value.part_id, into.value, fate)
  }

  claim if succeeds {
    truth.dates_moves(old db, db, zone.to_local(old tx.now).date)
  }

  (part_id, position_id) = (part.value.part_id, into.value.position_id)
  saved = part_to_fit(db, part)
  if saved.place == :fitted(position_id) { fail calls.invalid("{saved.tag} is already there.") }
  listed = db.position(position_id).spec
  if not saved.spec.suits(listed) {
    fail calls.invalid("That position needs {what_suits(listed)}.")
  }

  today = zone.to_local(tx.now).date
  make_room(edit db, edit tx, into, fate, today)
  move(edit db, edit tx, part_id, :fitted(position_id), today)
}

// Fits a part that's new to the harbor, like for like, and records its first reading.
export mutation fit_new(
  edit db: State,
  edit tx: Tx,
  zone: ServerZone,
  into: Seen<Opening>,
  tag: Tag,
  thickness: Thickness,
  fate: Fate = :scrap,
) {
  spec listed = into.value.spec
  claim if (old db).is_valid() {
    succeeds
      == (is_unchanged(old db, into.value)
        and is_unused(old db, tag)
        and listed.discard <= thickness
        and thickness.units <= listed.size.units + listed.size.units / 5)
  }

  // The part that's now there is new, has the position's thicknesses, and has just this reading.
  claim if succeeds {
    any id: Text {
      old db.parts.row(id) is none
        and db.parts.row(id) is some(part)
        and (part.tag, part.spec, part.place) == (tag, listed, Place.fitted(into.value.position_id))
        and only_measured(old db, db, id, zone.to_local(tx.now).date, thickness)
    }
  }

  // The old part is where the deckhand sent it, and no other has moved.
  claim if succeeds {
    every id: Text {
      if old db.parts.row(id) is some(was) {
        is_replaced = was.place == :fitted(into.value.position_id)
        ashore = if fate is :keep { Place.in_store } else { Place.scrapped }
        db.parts.row(id)?.place == if is_replaced { ashore } else { was.place }
      }
    }
  }

  claim if succeeds {
    truth.dates_moves(old db, db, zone.to_local(old tx.now).date)
  }

  (position_id, today) = (into.value.position_id, zone.to_local(tx.now).date)

  // This comes first, so that a refusal says where the old part is, and not where it was going.
  parts.check_tag_is_free(db, tag)
  prove is_unused(old db, tag)
  make_room(edit db, edit tx, into, fate, today)
  spec = db.position(position_id).spec
  if thickness < spec.discard {
    fail calls.invalid(
      "That's already below the discard thickness of {spec.discard} mm.",
      field: "thickness",
    )
  }

  part_id = parts.add(edit db, edit tx, PartDetails { tag, spec }, :fitted(position_id), today)
  readings.add(edit db, edit tx, part_id, today, thickness, field: "thickness")
  prove only_measured(old db, db, part_id, today, thickness)
  prove if (old db).is_valid() {
    every key, reading in db.readings.contents() {
      if key.0 == part_id { reading.thickness == thickness }
    }
  }

  prove if (old db).is_valid() {
    every it in db.measurements(part_id) { it.thickness == thickness }
  }

  prove if (old db).is_valid() { not wear.is_worn_out(db.measurements(part_id), spec.discard) }
}

// Fits a part at the bottom of a mooring, without replacing any.
export mutation fit_as_extra(
  edit db: State,
  edit tx: Tx,
  zone: ServerZone,
  part: Seen<Whereabouts>,
  mooring_id: Text,
) {
  spec is_listed = any id: Text { old db.positions.row(id)?.mooring_id == mooring_id }
  claim if (old db).is_valid() {
    succeeds
      == (is_unmoved(old db, part.value)
        and old db.moorings.row(mooring_id) is not none
        and (is_listed or access.is_harbormaster(old tx.role))
        and old db.parts.row(part.value.part_id)?.place != Place.scrapped
        and not truth.is_worn_out(old db, part.value.part_id))
  }

  claim identical(db.readings, old db.readings)
  claim if succeeds { db.parts.differs_only_at(old db.parts, part.value.part_id) }
  claim if succeeds {
    not is_unmoved(db, part.value)
      and db.parts.row(part.value.part_id)?.place is some(:fitted(id))
      and db.positions.row(id)?.mooring_id == mooring_id
  }

  claim if succeeds {
    truth.dates_moves(old db, db, zone.to_local(old tx.now).date)
  }

  spec = part_to_fit(db, part).spec
  if db.moorings.has(mooring_id) and not access.may_fit_extra(db, tx.role, mooring_id) {
    fail calls.forbidden("The harbormaster has to list this mooring's parts first.")
  }

  position_id = positions.add(edit db, edit tx, mooring_id, extra_name(spec.kind), spec)
  move(edit db, edit tx, part.value.part_id, :fitted(position_id), zone.to_local(tx.now).date)
}

table extra_name(kind: Kind) -> PositionName {
  :chain   => "Extra chain"
  :shackle => "Extra shackle"
  :swivel  => "Extra swivel"
  :ring    => "Extra ring"
}

// Puts each of two fitted parts in the other's position.
export mutation swap(
  edit db: State,
  edit tx: Tx,
  zone: ServerZone,
  part: Seen<Whereabouts>,
  other: Seen<Whereabouts>,
) {
  spec day = zone.to_local(old tx.now).date

  // Anyone's good swap is accepted, and no other.
  claim if (old db).is_valid() { succeeds == may_swap(old db, part.value, other.value) }

  // Both parts move or neither does, and whoever else was about to move one is now too late.
  claim if succeeds {
    only_trade_places(old db, db, part.value.part_id, other.value.part_id)
      and not is_unmoved(db, part.value)
      and not is_unmoved(db, other.value)
  } else {
    identical(db.parts, old db.parts)
  }

  claim identical(db.readings, old db.readings) and identical(db.positions, old db.positions)

  // No position is emptied, and no part has a day ashore that it didn't have before.
  claim if succeeds {
    every id: Text {
      if old db.parts.row(id) is some(was) and was.place is :fitted(_) {
        any holder: Text { db.parts.row(holder)?.place == was.place }
      }
    }
  }

  claim if succeeds {
    every id: Text {
      if old db.parts.row(id) is some(was) and was.ashore.since is none {
        db.parts.row(id)?.ashore == was.ashore
      }
    }
  }

  claim if succeeds { truth.dates_moves(old db, db, day) }

  // One new entry, in the caller's name, is about both parts and both moorings.
  claim if succeeds {
    db.parts.row(part.value.part_id)?.last_move is some(entry_id)
      and old db.log.row(entry_id) is none
      and db.log.row(entry_id) is some(entry)
      and entry.author_id == old tx.user_id
      and is_about(old db, entry, part.value.part_id)
      and is_about(old db, entry, other.value.part_id)
  }

  (id, other_id) = (part.value.part_id, other.value.part_id)
  (here, there) = check_swap(db, part, other)
  (from, to) = (Place.fitted(here), Place.fitted(there))
  text = "swapped {db.part(id).tag} from {db.place_name(from)} with {db.part(other_id).tag} from {db.place_name(to)}"
  entry_id =
    logbook.write(edit db, edit tx, :move, [id, other_id] + db.moorings_at([from, to]), text)

  // The store lets two parts share a position until the change ends, so neither goes ashore.
  today = zone.to_local(tx.now).date
  db.parts.put(id, moved(db.part(id), to, entry_id, today))
  db.parts.put(other_id, moved(db.part(other_id), from, entry_id, today))
}

// Fails unless each part may go where the other is. Returns the positions that they're in.
pub fn check_swap(db: State, part: Seen<Whereabouts>, other: Seen<Whereabouts>) -> (Text, Text) {
  claim if db.is_valid() { succeeds == may_swap(db, part.value, other.value) }
  claim if succeeds {
    db.parts.row(part.value.part_id)?.place == Place.fitted(result.0)
      and db.parts.row(other.value.part_id)?.place == Place.fitted(result.1)
  }

  (one, two) = (part_to_fit(db, part), part_to_fit(db, other))
  (:fitted(here), :fitted(there)) = (one.place, two.place)
    else fail calls.invalid("Only parts that are on moorings can be swapped.")
  if here == there { fail calls.invalid("{one.tag} is already there.") }
  check_suits(db, one, there)
  check_suits(db, two, here)
  (here, there)
}

fn check_suits(db: State, part: Part, position_id: Str) {
  listed = db.position(position_id).spec
  if part.spec.suits(listed) { return }
  place = db.place_name(:fitted(position_id))
  fail calls.invalid("{part.tag} can't go in {place}, which needs {what_suits(listed)}.")
}

fn what_suits(listed: Spec) -> Text {
  "a {listed.kind.name} with a discard thickness of {listed.discard} mm or more"
}

// Sends a part to the store or the scrap heap, from wherever it is.
export mutation put_ashore(
  edit db: State,
  edit tx: Tx,
  zone: ServerZone,
  part: Seen<Whereabouts>,
  fate: Fate,
) {
  spec is_brought_back =
    old db.parts.row(part.value.part_id)?.place == Place.scrapped and fate is :keep
  claim if (old db).is_valid() {
    succeeds
      == (is_unmoved(old db, part.value)
        and (not is_brought_back or access.is_harbormaster(old tx.role)))
  }

  claim if succeeds {
    db.parts.differs_only_at(old db.parts, part.value.part_id)
      and db.parts.row(part.value.part_id)?.place
        == if fate is :keep { Place.in_store } else { Place.scrapped }
  }

  claim if succeeds {
    truth.dates_moves(old db, db, zone.to_local(old tx.now).date)
  }

  saved = conflicts.unmoved_part(db, part)
  if saved.place == fate.place() { return }
  if saved.place is :scrapped { access.check_harbormaster(tx, "bring back a scrapped part") }
  move(edit db, edit tx, part.value.part_id, fate.place(), zone.to_local(tx.now).date)
}

fn Fate.place(self) -> Place {
  if self is :scrap { :scrapped } else { :in_store }
}

pub fn move(edit db: State, edit tx: Tx, id: Str, to: Place, today: Date) {
  claim if (old db).is_valid() and old db.parts.row(id) is not none and to is not :fitted(_) {
    succeeds
  }

  claim if succeeds {
    db.parts.differs_only_at(old db.parts, id)
      and old db.parts.row(id) is some(was)
      and db.parts.row(id) is some(now)
      and now == Part { ..was, place: to, last_move: now.last_move, ashore: now.ashore }
      and now.ashore == was.ashore.after_move(to is :fitted(_), today)
      and old db.log.row(now.last_move) is none
  }

  saved = db.part(id)
  text = "moved {saved.tag} from {db.place_name(saved.place)} to {db.place_name(to)}"
  last_move =
    logbook.write(edit db, edit tx, :move, [Text(id)] + db.moorings_at([saved.place, to]), text)
  db.parts.put(id, moved(saved, to, last_move, today))
}

fn moved(part: Part, to: Place, last_move: Str, today: Date) -> Part {
  Part { ..part, place: to, last_move, ashore: part.ashore.after_move(to is :fitted(_), today) }
}

fn make_room(edit db: State, edit tx: Tx, seen: Seen<Opening>, fate: Fate, today: Date) {
  claim if (old db).is_valid() { succeeds == is_unchanged(old db, seen.value) }

  conflicts.check_opening(db, seen)
  if db.part_at(seen.value.position_id) is some((occupant_id, _)) {
    move(edit db, edit tx, occupant_id, fate.place(), today)
  }
}

fn part_to_fit(db: State, seen: Seen<Whereabouts>) -> Part {
  part = conflicts.unmoved_part(db, seen)
  if part.place is :scrapped { fail calls.invalid("{part.tag} has been scrapped.") }
  if wear.is_worn_out(db.measurements(seen.value.part_id), part.spec.discard) {
    fail calls.invalid("{part.tag} is below its discard thickness, so it can't be fitted.")
  }

  part
}

// The rest of this file is what the claims say.

// Whether these are two fitted parts that haven't moved since they were seen, and each may go where
// the other is.
pub spec fn may_swap(db: State, part: Whereabouts, other: Whereabouts) -> Bool {
  is_unmoved(db, part)
    and is_unmoved(db, other)
    and db.parts.row(part.part_id)?.place is some(:fitted(here))
    and db.parts.row(other.part_id)?.place is some(:fitted(there))
    and here != there
    and truth.may_go_in(db, part.part_id, there)
    and truth.may_go_in(db, other.part_id, here)
}

// Whether each of the two parts is where the other was, and no part has changed otherwise.
spec fn only_trade_places(before: State, after: State, one: Text, other: Text) -> Bool {
  every id: Text {
    if id == one or id == other {
      before.parts.row(if id == one { other } else { one })?.place is some(place)
        and before.parts.row(id) is some(was)
        and after.parts.row(id) is some(now)
        and now == Part { ..was, place, last_move: now.last_move, ashore: now.ashore }
    } else {
      after.parts.row(id) == before.parts.row(id)
    }
  }
}

// Whether the entry is in the history of this part, and of the mooring that it's on.
spec fn is_about(db: State, entry: Entry, part_id: Text) -> Bool {
  entry.subjects.has(part_id) and every id: Text {
    if truth.is_on(db, part_id, id) { entry.subjects.has(id) }
  }
}

// Whether no part has a tag that looks like this one.
spec fn is_unused(db: State, tag: Str) -> Bool {
  every id: Text {
    if db.parts.row(id) is some(part) { spelling.look(part.tag) != spelling.look(tag) }
  }
}

// Whether the part has gone in, any that was there has gone ashore, and no part has changed
// otherwise.
spec fn only_replaces(
  before: State,
  after: State,
  part_id: Text,
  into: Opening,
  fate: Fate,
) -> Bool {
  every id: Text {
    if before.parts.row(id) is some(was) {
      place = if id == part_id {
        Place.fitted(into.position_id)
      } else if was.place == :fitted(into.position_id) {
        if fate is :keep { Place.in_store } else { Place.scrapped }
      } else {
        was.place
      }

      after.parts.row(id) is some(now)
        and now == Part { ..was, place, last_move: now.last_move, ashore: now.ashore }
    } else {
      after.parts.row(id) is none
    }
  }
}

// Whether the only change to the readings is that this part has gained this one.
spec fn only_measured(
  before: State,
  after: State,
  part_id: Text,
  day: Date,
  thickness: Thickness,
) -> Bool {
  any key: (Text, Text) {
    key.0 == part_id
      and before.readings.row(key) is none
      and after.readings.differs_only_at(before.readings, key)
      and after.readings.row(key) is some(reading)
      and reading.day == day
      and reading.thickness == thickness
      and reading.struck_by is none
  }
}
