// What the screens are told about a mooring and its parts, as they stand today.
import time { Date }
import ../share/gear { Spec }
import ../share/wording { PositionName }
import ./moorings { Details }
import ./parts { PartDetails }
import ./state { Part, Position, State }

pub data PartSurvey { key id: Text, details: PartDetails }

// `part` is none for a gap.
pub data PositionSurvey { key id: Text, name: PositionName, spec: Spec, part: PartSurvey? }

// `positions` runs from the buoy down.
pub data MooringSurvey {
  key id: Text,
  details: Details,
  today: Date,
  positions: List<PositionSurvey>,
}

pub fn of_mooring(db: State, id: Str, today: Date) -> MooringSurvey {
  details = Details(db.mooring(id))
  positions =
    db.positions_on(id).map(((position_id, position)) => of_position(db, position_id, position))
  MooringSurvey { id, details, today, positions }
}

fn of_position(db: State, id: Str, position: Position) -> PositionSurvey {
  part = db.part_at(id).map(((part_id, saved)) => of_part(part_id, saved))
  PositionSurvey { id, name: position.name, spec: position.spec, part }
}

pub fn of_part(id: Str, part: Part) -> PartSurvey {
  PartSurvey { id, details: PartDetails { tag: part.tag, spec: part.spec } }
}
