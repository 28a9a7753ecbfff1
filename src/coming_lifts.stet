// The lifts that are coming up, and the parts to order for them. This only looks ahead, and marks
// nothing.
import time { Date }
import server/backend { Now, ServerZone, User }
import ../share/gear { Spec }
import ../share/schedule { LiftInterval }
import ../share/wear
import ./state { Mooring, State }
import ./survey

const days_ahead = 60

// A part that would be marked. `id` is its position's.
pub data Need { key id: Text, position: Text, tag: Text, spec: Spec }

// `lift_after` is the day that its parts would have to last until.
pub data ComingLift {
  key id: Text,
  name: Text,
  boat: Text,
  due: Date,
  is_overdue: Bool,
  lift_after: Date,
  needs: List<Need>,
}

// Gives the soonest first.
export query list(_user: User, db: State, now: Now, zone: ServerZone) -> List<ComingLift> {
  spec day = zone.to_local(now).date
  claim succeeds
  claim if succeeds {
    every id: Text {
      is_coming(db, id, day) == any it in result { it.id == id }
    }
  }

  claim if succeeds {
    every it in result { it.is_true(db, day) }
  }

  claim if succeeds {
    every i in 1..result.size { result[i - 1].due.day_number() <= result[i].due.day_number() }
  }

  today = zone.to_local(now).date
  moorings = db.moorings.all().to_list().filter(((_, it)) => {
    it.raising is none and time.days_between(today, it.next_lift) <= days_ahead
  })

  lifts = moorings.map(((id, mooring)) => look_ahead(db, id, mooring, today))
  prove every id: Text {
    if is_coming(db, id, today) {
      any it in moorings { it.0 == id }
    }
  }

  prove every id: Text {
    if is_coming(db, id, today) {
      any it in lifts { it.id == id }
    }
  }

  lifts.sorted_by(it => it.due.day_number())
}

fn look_ahead(db: State, id: Str, mooring: Mooring, today: Date) -> ComingLift {
  proved require is_coming(db, id, today) and db.moorings.row(id) == mooring
  claim result.id == id and result.is_true(db, today)

  Mooring { name, boat, next_lift: due, interval, .. } = mooring
  lift_after = lift_once_raised(due, interval, today)
  needs = db.positions_on(id).filter_map(((position_id, position)) => {
    (_, part) = try db.part_at(position_id)
    if survey.verdict_at(db, position_id, lift_after, today)?.is_marked() != true { return none }
    Need { id: position_id, position: position.name, tag: part.tag, spec: part.spec }
  })

  ComingLift { id, name, boat, due, is_overdue: due < today, lift_after, needs }
}

// The next lift that raising a mooring would set. It's taken to be raised on its due day if that's
// coming up, and otherwise today.
pub fn lift_once_raised(due: Date, interval: LiftInterval, today: Date) -> Date {
  is_soon = 0 <= time.days_between(today, due) <= days_ahead
  schedule.lift_after(if is_soon { due } else { today }, interval)
}

// The rest of this file is what the claims say.

spec fn is_coming(db: State, id: Text, today: Date) -> Bool {
  db.moorings.row(id) is some(it)
    and it.raising is none
    and it.next_lift.day_number() <= today.day_number() + 60
}

// Whether it has the mooring's own dates, and just the parts that would be marked.
spec fn ComingLift.is_true(self, db: State, today: Date) -> Bool {
  mooring = db.moorings.row(@id) else return false
  @due == mooring.next_lift
    and @lift_after == (if @due < today { today } else { @due }).plus_months(mooring.interval)
    and (every need in @needs {
      db.part_at(need.id) is some((_, part)) and (need.tag, need.spec) == (part.tag, part.spec)
    })
    and every id: Text {
      (any need in @needs { need.id == id })
        == (db.positions.row(id)?.mooring_id == @id and would_be_marked(db, id, @lift_after, today))
    }
}

spec fn would_be_marked(db: State, position_id: Text, lift: Date, today: Date) -> Bool {
  (id, part) = db.part_at(position_id) else return false
  wear.verdict(
    db.measurements(id),
    part.ashore.stays(today),
    part.spec,
    part.measure_from,
    lift,
    today,
  ) is :worn_out | :wont_last | :near_discard
}
