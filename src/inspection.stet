// What a mooring's inspection sheet is drawn from. A figure may be typed before its part is taken
// off or its mooring is removed, so this answers for those too.
import time { Date }
import server/backend { Now, ServerZone, User }
import ../share/part_survey { PartSurvey }
import ./moorings
import ./state { State }
import ./survey { MooringSurvey }

// `mooring` is none once it's been removed. `taken_off` has each part that was on it, and isn't
// now.
pub data Subject { name: Text, today: Date, mooring: MooringSurvey?, taken_off: List<PartSurvey> }

export query subject(_user: User, db: State, now: Now, zone: ServerZone, id: Text) -> Subject {
  claim if db.moorings.row(id) is not none { succeeds and result.mooring is not none }
  claim if succeeds and result.mooring is some(it) {
    it.id == id and it.today == zone.to_local(now).date and it.is_true(db)
  }

  today = zone.to_local(now).date
  taken_off = taken_off_from(db, id, today)
  if not db.moorings.has(id) and moorings.name_at_removal(db, id) is some(name) {
    return Subject { name, today, mooring: none, taken_off }
  }

  mooring = survey.of_mooring(db, id, today)
  Subject { name: mooring.details.name, today, mooring, taken_off }
}

// A move is logged under both its part and the moorings at either end.
fn taken_off_from(db: State, mooring_id: Str, today: Date) -> List<PartSurvey> {
  entries = db.log.all_with_key(it => it.subject, mooring_id).values()
  var found = List<PartSurvey>()
  for id in Set.of(entries.flat_map(it => it.subjects)) {
    part = db.parts.get(id) else continue
    if db.moorings_at([part.place]).has(mooring_id) { continue }
    found.push(survey.of_part(db, id, part, today))
  }

  found
}
