// The positions on a mooring, each of which holds one part.
import calls { Edit, Seen }
import server/backend { ServerZone, Tx }
import ../share/gear { Spec }
import ../share/part_survey { PartDetails }
import ../share/sightings { Opening }
import ../share/wording { PositionName }
import ./access
import ./conflicts
import ./logbook
import ./parts
import ./state { Position, State }

pub data Listing { name: PositionName, part: PartDetails }

// Adds a position at the bottom of a mooring, with the part that's there. Returns the part's id.
export mutation list_part(
  edit db: State,
  edit tx: Tx,
  zone: ServerZone,
  mooring_id: Text,
  listing: Listing,
) -> Text {
  claim if succeeds {
    db.parts.row(result) is some(part)
      and part.spec == listing.part.spec
      and part.place is :fitted(id)
      and db.positions.row(id) is some(position)
      and (position.mooring_id, position.spec) == (mooring_id, listing.part.spec)
  }

  access.check_harbormaster(tx, "list a mooring's parts")
  today = zone.to_local(tx.now).date
  position_id = add(edit db, edit tx, mooring_id, listing.name, listing.part.spec)
  part_id = parts.add(edit db, edit tx, listing.part, :fitted(position_id), today)

  // A new part has no readings, so it isn't worn out.
  prove if (old db).is_valid() {
    every key, _ in db.readings.contents() { key.0 != part_id }
  }

  prove if (old db).is_valid() { db.measurements(part_id).is_empty() }
  part_id
}

export mutation rename(
  edit db: State,
  edit tx: Tx,
  id: Text,
  change: Edit<PositionName>,
) -> PositionName {
  access.check_harbormaster(tx, "rename a position")
  saved = db.position(id)
  name = change.over(saved.name)
  if name == saved.name { return name }
  logbook.write(
    edit db,
    edit tx,
    :plan,
    [saved.mooring_id],
    "renamed {db.place_name(:fitted(id))} to {name}",
  )
  db.positions.put(id, Position { ..saved, name })
  name
}

// Closes a gap, for a mooring that no longer needs the part.
export mutation remove(edit db: State, edit tx: Tx, seen: Seen<Opening>) {
  access.check_harbormaster(tx, "remove a position")
  conflicts.check_opening(db, seen)
  id = seen.value.position_id
  if db.part_at(id) is some((_, part)) { fail calls.invalid("Take {part.tag} off first.") }
  text = "removed the position {db.place_name(:fitted(id))}"
  logbook.write(edit db, edit tx, :plan, [db.position(id).mooring_id], text)
  db.positions.remove(id)
}

// `seen` and `order` are the ids of all the mooring's positions, from the buoy down.
export mutation reorder(
  edit db: State,
  edit tx: Tx,
  mooring_id: Text,
  seen: Seen<List<Text>>,
  order: List<Text>,
) {
  name = db.mooring(mooring_id).name
  current = db.positions_on(mooring_id).map(((id, _)) => id)
  seen.check_unchanged(current, message: "Someone has changed this list. Cancel, and start again.")
  if order.sorted() != current.sorted() { fail calls.invalid("List each position once.") }
  if order == current { return }
  logbook.write(edit db, edit tx, :move, [mooring_id], "reordered the parts of {name}")
  for rank, id in order {
    invariant every key: Text {
      unranked(db.positions.row(key)) == unranked((old db).positions.row(key))
    }

    db.positions.put(id, Position { ..db.position(id), rank })
  }
}

spec fn unranked(row: Position?) -> Position? { row.map(it => Position { ..it, rank: 0 }) }

// Adds an empty position at the bottom of a mooring, and returns its id.
pub fn add(edit db: State, edit tx: Tx, mooring_id: Str, name: PositionName, spec: Spec) -> Text {
  _ = db.mooring(mooring_id)
  rank = db.positions_on(mooring_id).last().map(((_, lowest)) => lowest.rank + 1) else 0
  id = tx.new_id()
  db.positions.insert(id, Position { mooring_id, name, rank, spec })
  id
}
