// The lifts that are coming up, and the parts to order for them. This only looks ahead, and marks
// nothing.
import time { Date }
import server/backend { Now, ServerZone, User }
import ../share/gear { Spec }
import ../share/schedule
import ./state { Mooring, State }
import ./survey

const days_ahead = 60

// A part that would be marked. `id` is its position's.
pub data Need { key id: Text, position: Text, tag: Text, spec: Spec }

// `lift_after` is the day that its parts would have to last until.
pub data ComingLift {
  key id: Text,
  name: Text,
  boat: Text,
  due: Date,
  is_overdue: Bool,
  lift_after: Date,
  needs: List<Need>,
}

// Gives the soonest first.
export query list(_user: User, db: State, now: Now, zone: ServerZone) -> List<ComingLift> {
  today = zone.to_local(now).date
  moorings = db.moorings.all().to_list().filter(((_, it)) => {
    it.raising is none and time.days_between(today, it.next_lift) <= days_ahead
  })

  moorings
    .map(((id, mooring)) => look_ahead(db, id, mooring, today))
    .sorted_by(it => it.due.day_number())
}

fn look_ahead(db: State, id: Str, mooring: Mooring, today: Date) -> ComingLift {
  Mooring { name, boat, next_lift: due, interval, .. } = mooring
  is_overdue = due < today
  lift_after = schedule.lift_after(if is_overdue { today } else { due }, interval)
  needs = db.positions_on(id).filter_map(((position_id, position)) => {
    (_, part) = try db.part_at(position_id)
    if survey.verdict_at(db, position_id, lift_after, today)?.is_marked() != true { return none }
    Need { id: position_id, position: position.name, tag: part.tag, spec: part.spec }
  })

  ComingLift { id, name, boat, due, is_overdue, lift_after, needs }
}
