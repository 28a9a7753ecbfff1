// The lifts that have been signed off.
import fields
import time { Date }
import server/backend { User }
import ../share/wear { Verdict }
import ./state { Lift, LiftedPosition, State }

// `verdict` is none for a gap. `inspection` is as in "18.0 mm on Jan 1, 2027".
pub data RecordRow {
  key rank: Int,
  position: Text,
  tag: Text?,
  inspection: Text?,
  verdict: Verdict?,
}

pub RecordRow is fields.Fields

// `rows` runs from the buoy down.
pub data LiftRecord {
  key id: Text,
  raised_by: Text,
  raised_on: Date,
  signed_by: Text,
  signed_on: Date,
  reason: Text?,
  next_lift: Date,
  rows: List<RecordRow>,
}

// Gives the newest first.
export query list(_user: User, db: State, mooring_id: Text) -> List<LiftRecord> {
  db.lifts.all().under(mooring_id).reversed().map(it => record(it.key().1, it.value()))
}

// It's given no other rows, so nothing that's changed since the sign-off can get into it.
fn record(id: Str, lift: Lift) -> LiftRecord {
  Lift { raised_by, raised_on, signed_by, signed_on, reason, next_lift, positions } = lift
  rows = List.filled_by(positions.size, rank => row(rank, positions[rank]))
  LiftRecord { id, raised_by, raised_on, signed_by, signed_on, reason, next_lift, rows }
}

fn row(rank: Int, position: LiftedPosition) -> RecordRow {
  LiftedPosition { name, part } = position
  RecordRow {
    rank,
    position: name,
    tag: part?.tag,
    inspection: part?.inspection?.text(),
    verdict: part?.verdict,
  }
}
