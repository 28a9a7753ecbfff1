// Refusing a change that was chosen on an out-of-date screen. Changes take effect one at a time, so
// of two who reach for the same part or position, the second is refused.
import calls { Seen }
import ../share/sightings { Opening, Whereabouts }
import ./account
import ./state { Part, State }

pub fn check_opening(db: State, seen: Seen<Opening>) {
  current = db.opening(seen.value.position_id)
  message = match db.part_at(current.position_id) {
    some((id, part)) if id != seen.value.occupant_id => too_late(db, part)
    else => "That position has changed since you saw it, so nothing was saved. Look at it again."
  }

  seen.check_unchanged(current, message: message)
}

pub fn unmoved_part(db: State, seen: Seen<Whereabouts>) -> Part {
  part_id = seen.value.part_id
  part = db.part(part_id)
  seen.check_unchanged(
    Whereabouts { part_id, last_move: part.last_move },
    message: too_late(db, part),
  )
  part
}

fn too_late(db: State, part: Part) -> Text {
  entry = db.log.get(part.last_move) else panic("every move is logged")
  "{account.name_of(db, entry.author_id)} has already {entry.text}, so nothing was saved."
}

// The rest of this file is what the claims say.

// Whether the part hasn't moved since it was seen.
pub spec fn is_unmoved(db: State, seen: Whereabouts) -> Bool {
  db.parts.row(seen.part_id)?.last_move == seen.last_move
}

// Whether the position lists and holds what it did when it was seen.
pub spec fn is_unchanged(db: State, seen: Opening) -> Bool {
  db.positions.row(seen.position_id)?.spec == seen.spec
    and db.part_at(seen.position_id)?.0 == seen.occupant_id
}
