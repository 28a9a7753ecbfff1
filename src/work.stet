// The work list: what has to be done on each mooring, and which spare to take for it.
import server/backend { Now, ServerZone, User }
import ../share/gear { Spec }
import ../share/wear
import ./state { State }
import ./survey { MooringSurvey, PartSurvey, PositionSurvey }

// A position that needs a part. `spare` is the tag of one that would do, which no other job has.
pub data Job { key id: Text, position: PositionSurvey, spare: Text? }

// `jobs` is empty if all that's wrong is an overdue lift, or that no parts are listed.
pub data Visit { key id: Text, mooring: MooringSurvey, jobs: List<Job> }

// The most urgent visit comes first, and has first pick of the spares.
export query list(_user: User, db: State, now: Now, zone: ServerZone) -> List<Visit> {
  today = zone.to_local(now).date
  var moorings = db.moorings.all().keys().map(id => survey.of_mooring(db, id, today))
  moorings.retain(it => it.condition.needs_work)
  moorings.sort_by(deadline)

  // The lightest come first, so that a heavy spare is left for a position that needs it.
  var spares = db.parts_in_store().map(((id, part)) => survey.of_part(db, id, part))
  spares.sort_by(it => it.details.spec.discard)

  var visits = List<Visit>()
  for mooring in moorings {
    var jobs = List<Job>()
    for position in mooring.positions.filter(needs_part) {
      jobs.push(Job {
        id: position.id,
        position,
        spare: take_spare(edit spares, position.opening.spec, mooring),
      })
    }

    visits.push(Visit { id: mooring.id, mooring, jobs })
  }

  visits
}

fn needs_part(position: PositionSurvey) -> Bool { position.verdict?.is_marked() else true }

// The day by which the mooring should be seen to, as a number. It's lowest if a part is worn out or
// missing.
fn deadline(mooring: MooringSurvey) -> Int {
  if mooring.positions.any(it => it.verdict is none or it.verdict == :worn_out) {
    return Int.min_value()
  }

  limits = mooring.positions.filter_map(it => it.part?.good_until)
  (limits + [mooring.details.next_lift]).map(day => day.day_number()).min() else never
}

// Picks a spare that suits the position, and that wouldn't be marked as soon as it was fitted.
fn take_spare(edit spares: List<PartSurvey>, listed: Spec, mooring: MooringSurvey) -> Text? {
  at = try spares.find_where(spare => {
    spare.details.spec.suits(listed)
      and not wear.verdict(
        spare.inspections, spare.details.spec.discard, mooring.details.next_lift, mooring.today,
      ).is_marked()
  })

  spares.remove(at).details.tag
}
