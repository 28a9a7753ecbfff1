// What the screens are told about a mooring and its parts, as they stand today.
import time { Date }
import ../share/condition { Condition }
import ../share/wear { Measurement, Verdict }
import ../share/wording { PositionName }
import ./fitting { Opening, Whereabouts }
import ./moorings { Details }
import ./parts { PartDetails }
import ./state { Part, State }

// `inspections` has one measurement for each day, oldest first. `good_until` is the last day on
// which the part is projected not to be below its discard thickness, if there is one.
pub data PartSurvey {
  key id: Text,
  details: PartDetails,
  whereabouts: Whereabouts,
  inspections: List<Measurement>,
  good_until: Date?,
}

// `part` and `verdict` are none for a gap.
pub data PositionSurvey {
  key id: Text,
  name: PositionName,
  opening: Opening,
  part: PartSurvey?,
  verdict: Verdict?,
}

// `positions` runs from the buoy down.
pub data MooringSurvey {
  key id: Text,
  details: Details,
  today: Date,
  condition: Condition,
  positions: List<PositionSurvey>,
}

pub fn of_mooring(db: State, id: Str, today: Date) -> MooringSurvey {
  details = Details(db.mooring(id))
  var positions = List<PositionSurvey>()
  for (position_id, position) in db.positions_on(id) {
    positions.push(PositionSurvey {
      id: position_id,
      name: position.name,
      opening: fitting.opening(db, position_id),
      part: db.part_at(position_id).map(((part_id, part)) => of_part(db, part_id, part)),
      verdict: verdict_at(db, position_id, details.next_lift, today),
    })
  }

  summed_up = condition.of_mooring(positions.map(it => it.verdict), details.next_lift, today)
  MooringSurvey { id, details, today, condition: summed_up, positions }
}

pub fn verdict_at(db: State, position_id: Str, next_lift: Date, today: Date) -> Verdict? {
  (part_id, part) = try db.part_at(position_id)
  wear.verdict(db.measurements(part_id), part.spec.discard, next_lift, today)
}

pub fn of_part(db: State, id: Str, part: Part) -> PartSurvey {
  details = PartDetails { tag: part.tag, spec: part.spec }
  whereabouts = Whereabouts { part_id: id, last_move: part.last_move }
  measurements = db.measurements(id)
  good_until = wear.trend(measurements)?.good_until(part.spec.discard)
  PartSurvey { id, details, whereabouts, inspections: wear.inspections(measurements), good_until }
}
