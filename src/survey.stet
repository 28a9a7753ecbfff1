// What the screens are told about a mooring and its parts, as they stand today.
import time { Date }
import ../share/condition { Condition }
import ../share/part_survey { PartDetails, PartSurvey }
import ../share/sightings { Opening, Whereabouts }
import ../share/wear { Verdict }
import ../share/wording { PositionName }
import ./moorings { Details }
import ./state { Part, Position, State }
import ./truth

// `part` and `verdict` are none for a gap.
pub data PositionSurvey {
  key id: Text,
  name: PositionName,
  opening: Opening,
  part: PartSurvey?,
  verdict: Verdict?,
}

// `positions` runs from the buoy down.
pub data MooringSurvey {
  key id: Text,
  details: Details,
  today: Date,
  is_on_deck: Bool,
  condition: Condition,
  positions: List<PositionSurvey>,
}

// Whether it has this part's own tag, thicknesses, readings and stays.
pub spec fn is_accurate(db: State, it: PartSurvey, today: Date) -> Bool {
  part = db.parts.row(it.id) else return false
  it.details == PartDetails { tag: part.tag, spec: part.spec }
    and it.whereabouts == Whereabouts { part_id: it.id, last_move: part.last_move }
    and it.inspections == wear.inspections(db.measurements(it.id))
    and it.stays == part.ashore.stays(today)
    and it.measure_from == part.measure_from
    and it.good_until
      == wear.projection(db.measurements(it.id), it.stays, part.spec.discard)
        ?.good_until(part.spec.discard)
}

// Whether it has the part that's in the position now, and that part's verdict.
pub spec fn PositionSurvey.is_true(self, db: State, today: Date) -> Bool {
  @verdict == truth.verdict_in(db, @id, today)
    and @opening.spec == db.positions.row(@id)?.spec
    and @part?.id == db.part_at(@id)?.0
    and if @part is some(part) { is_accurate(db, part, today) }
}

// Whether it has the mooring's own lift and interval, just its own positions, and its condition.
pub spec fn MooringSurvey.is_true(self, db: State) -> Bool {
  positions = db.positions_on(@id)
  @details.next_lift == db.moorings.row(@id)?.next_lift
    and @details.interval == db.moorings.row(@id)?.interval
    and @is_on_deck == truth.is_on_deck(db, @id)
    and truth.sums_up(db, @id, @today, @positions.map(it => it.verdict), @condition)
    and every i, position in @positions {
      position.id == positions[i].0 and position.is_true(db, @today)
    }
}

pub fn of_mooring(db: State, id: Str, today: Date) -> MooringSurvey {
  claim succeeds == (db.moorings.row(id) is not none)
  claim if succeeds {
    result.id == id and result.today == today and result.is_true(db)
  }

  mooring = db.mooring(id)
  (details, is_on_deck) = (Details(mooring), mooring.raising is not none)
  positions = db.positions_on(id).map(
    ((position_id, position)) => of_position(db, position_id, position, details.next_lift, today)
  )
  summed_up =
    condition.of_mooring(positions.map(it => it.verdict), is_on_deck, details.next_lift, today)
  MooringSurvey { id, details, today, is_on_deck, condition: summed_up, positions }
}

fn of_position(
  db: State,
  id: Str,
  position: Position,
  next_lift: Date,
  today: Date,
) -> PositionSurvey {
  proved require db.positions.row(id) == position
  proved require db.moorings.row(position.mooring_id)?.next_lift == next_lift
  claim succeeds and result.id == id and result.is_true(db, today)

  PositionSurvey {
    id,
    name: position.name,
    opening: db.opening(id),
    part: db.part_at(id).map(((part_id, part)) => of_part(db, part_id, part, today)),
    verdict: verdict_at(db, id, next_lift, today),
  }
}

pub fn verdict_at(db: State, position_id: Str, next_lift: Date, today: Date) -> Verdict? {
  claim if db.positions.row(position_id) is some(position)
      and db.moorings.row(position.mooring_id)?.next_lift == next_lift {
    result == truth.verdict_in(db, position_id, today)
  }

  (part_id, part) = try db.part_at(position_id)
  judge(db, part_id, part, next_lift, today)
}

// A saved part's verdict, if it has to last until this lift. To judge one part for many lifts, ask
// its survey, which only looks up its readings once.
pub fn judge(db: State, id: Str, part: Part, next_lift: Date, today: Date) -> Verdict {
  stays = part.ashore.stays(today)
  wear.verdict(db.measurements(id), stays, part.spec, part.measure_from, next_lift, today)
}

pub fn of_part(db: State, id: Str, part: Part, today: Date) -> PartSurvey {
  claim result.id == id and if db.parts.row(id) == part { is_accurate(db, result, today) }

  details = PartDetails { tag: part.tag, spec: part.spec }
  whereabouts = Whereabouts { part_id: id, last_move: part.last_move }
  PartSurvey(details, whereabouts, db.measurements(id), part.ashore.stays(today), part.measure_from)
}
