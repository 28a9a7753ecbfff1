// The positions on a mooring, each of which holds one part.
import server/backend { Tx }
import ../share/gear { Spec }
import ../share/wording { PositionName }
import ./access
import ./parts { PartDetails }
import ./state { Position, State }

pub data Listing { name: PositionName, part: PartDetails }

// Adds a position at the bottom of a mooring, with the part that's there. Returns the part's id.
export mutation list_part(edit db: State, edit tx: Tx, mooring_id: Text, listing: Listing) -> Text {
  access.check_harbormaster(tx, "list a mooring's parts")
  position_id = add(edit db, edit tx, mooring_id, listing.name, listing.part.spec)
  parts.add(edit db, edit tx, listing.part, :fitted(position_id))
}

// Adds an empty position at the bottom of a mooring, and returns its id.
pub fn add(edit db: State, edit tx: Tx, mooring_id: Str, name: PositionName, spec: Spec) -> Text {
  _ = db.mooring(mooring_id)
  rank = db.positions_on(mooring_id).last().map(((_, lowest)) => lowest.rank + 1) else 0
  id = tx.new_id()
  db.positions.insert(id, Position { mooring_id, name, rank, spec })
  id
}
