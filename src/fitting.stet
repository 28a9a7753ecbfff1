// Replacing parts and moving them. Each call says what the deckhand saw, and changes take effect
// one at a time, so of two who reach for the same part or position, the second is refused.
import calls { Seen }
import server/backend { ServerZone, Tx }
import ../share/gear { Kind, Spec, Thickness }
import ../share/wear
import ../share/wording { PositionName, Tag }
import ./access
import ./account
import ./logbook
import ./parts { PartDetails }
import ./positions
import ./readings
import ./state { Part, Place, State }

// A part, as it was when someone chose to move it. `last_move` differs once it has been moved, even
// if it has come back.
pub data Whereabouts { part_id: Text, last_move: Text }

// A position, as it was when someone chose to fill it.
pub data Opening { position_id: Text, spec: Spec, occupant_id: Text? }

// What becomes of a part that's taken off.
pub type Fate = scrap | keep

pub fn opening(db: State, position_id: Str) -> Opening {
  occupant_id = db.part_at(position_id).map(((id, _)) => id)
  Opening { position_id, spec: db.position(position_id).spec, occupant_id }
}

// Fits a part from the store or from another position, in place of any that's there.
export mutation fit(
  edit db: State,
  edit tx: Tx,
  part: Seen<Whereabouts>,
  into: Seen<Opening>,
  fate: Fate = :scrap,
) {
  spec before = old db.parts.row(part.value.part_id)
  claim if succeeds {
    before?.last_move == part.value.last_move
      and db.parts.row(part.value.part_id)?.place == Place.fitted(into.value.position_id)
  }

  (part_id, position_id) = (part.value.part_id, into.value.position_id)
  saved = part_to_fit(db, part)
  if saved.place == :fitted(position_id) { fail calls.invalid("{saved.tag} is already there.") }
  listed = db.position(position_id).spec
  if not saved.spec.suits(listed) {
    fail calls.invalid(
      "That position needs a {listed.kind.name} with a discard thickness of {listed.discard} mm or more."
    )
  }

  make_room(edit db, edit tx, into, fate)
  move(edit db, edit tx, part_id, :fitted(position_id))
}

// Fits a part that's new to the harbor, like for like, and records its first reading.
export mutation fit_new(
  edit db: State,
  edit tx: Tx,
  zone: ServerZone,
  into: Seen<Opening>,
  tag: Tag,
  thickness: Thickness,
  fate: Fate = :scrap,
) {
  position_id = into.value.position_id

  // This comes first, so that a refusal says where the old part is, and not where it was going.
  parts.check_tag_is_free(db, tag)
  make_room(edit db, edit tx, into, fate)
  spec = db.position(position_id).spec
  if thickness < spec.discard {
    fail calls.invalid(
      "That's already below the discard thickness of {spec.discard} mm.",
      field: "thickness",
    )
  }

  part_id = parts.add(edit db, edit tx, PartDetails { tag, spec }, :fitted(position_id))
  readings.add(edit db, edit tx, part_id, zone.to_local(tx.now).date, thickness, field: "thickness")
}

// Fits a part at the bottom of a mooring, without replacing any.
export mutation fit_as_extra(
  edit db: State,
  edit tx: Tx,
  part: Seen<Whereabouts>,
  mooring_id: Text,
) {
  spec = part_to_fit(db, part).spec
  position_id = positions.add(edit db, edit tx, mooring_id, extra_name(spec.kind), spec)
  move(edit db, edit tx, part.value.part_id, :fitted(position_id))
}

table extra_name(kind: Kind) -> PositionName {
  :chain   => "Extra chain"
  :shackle => "Extra shackle"
  :swivel  => "Extra swivel"
  :ring    => "Extra ring"
}

// Sends a part to the store or the scrap heap, from wherever it is.
export mutation put_ashore(edit db: State, edit tx: Tx, part: Seen<Whereabouts>, fate: Fate) {
  saved = unmoved_part(db, part)
  if saved.place == fate.place() { return }
  if saved.place is :scrapped { access.check_harbormaster(tx, "bring back a scrapped part") }
  move(edit db, edit tx, part.value.part_id, fate.place())
}

fn Fate.place(self) -> Place {
  if self is :scrap { :scrapped } else { :in_store }
}

pub fn move(edit db: State, edit tx: Tx, id: Str, to: Place) {
  saved = db.part(id)
  text = "moved {saved.tag} from {db.place_name(saved.place)} to {db.place_name(to)}"
  last_move =
    logbook.write(edit db, edit tx, :move, [Text(id)] + db.moorings_at([saved.place, to]), text)
  db.parts.put(id, Part { ..saved, place: to, last_move })
}

fn make_room(edit db: State, edit tx: Tx, seen: Seen<Opening>, fate: Fate) {
  check_opening(db, seen)
  if db.part_at(seen.value.position_id) is some((occupant_id, _)) {
    move(edit db, edit tx, occupant_id, fate.place())
  }
}

pub fn check_opening(db: State, seen: Seen<Opening>) {
  current = opening(db, seen.value.position_id)
  message = match db.part_at(current.position_id) {
    some((id, part)) if id != seen.value.occupant_id => too_late(db, part)
    else => "That position has changed since you saw it, so nothing was saved. Look at it again."
  }

  seen.check_unchanged(current, message: message)
}

fn unmoved_part(db: State, seen: Seen<Whereabouts>) -> Part {
  part_id = seen.value.part_id
  part = db.part(part_id)
  seen.check_unchanged(
    Whereabouts { part_id, last_move: part.last_move },
    message: too_late(db, part),
  )
  part
}

fn part_to_fit(db: State, seen: Seen<Whereabouts>) -> Part {
  part = unmoved_part(db, seen)
  if part.place is :scrapped { fail calls.invalid("{part.tag} has been scrapped.") }
  if wear.is_worn_out(db.measurements(seen.value.part_id), part.spec.discard) {
    fail calls.invalid("{part.tag} is below its discard thickness, so it can't be fitted.")
  }

  part
}

fn too_late(db: State, part: Part) -> Text {
  entry = db.log.get(part.last_move) else panic("every move is logged")
  "{account.name_of(db, entry.author_id)} has already {entry.text}, so nothing was saved."
}
