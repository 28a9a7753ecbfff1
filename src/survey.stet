// What the screens are told about a mooring, as it stands today.
import time { Date }
import ./moorings { Details }
import ./state { State }

pub data MooringSurvey { key id: Text, details: Details, today: Date }

pub fn of_mooring(db: State, id: Str, today: Date) -> MooringSurvey {
  MooringSurvey { id, details: Details(db.mooring(id)), today }
}
