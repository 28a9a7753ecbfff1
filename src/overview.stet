// The whole harbor at a glance.
import fields
import time { Date }
import server/backend { Now, ServerZone, User }
import ../share/condition { Condition }
import ../share/wear { Verdict }
import ./state { Mooring, State }
import ./survey
import ./truth

// `verdicts` runs from the buoy down, and has none for a gap.
pub data MooringRow {
  key id: Text,
  name: Text,
  boat: Text,
  next_lift: Date,
  is_on_deck: Bool,
  condition: Condition,
  verdicts: List<Verdict?>,
}

pub MooringRow is fields.Fields

pub data Harbor { today: Date, moorings: List<MooringRow> }

export query harbor(_user: User, db: State, now: Now, zone: ServerZone) -> Harbor {
  claim succeeds
  claim if succeeds {
    result.today == zone.to_local(now).date
      and result.moorings.map(it => it.id) == db.moorings.entries().map(it => it.0)
      and every it in result.moorings { it.is_true(db, result.today) }
  }

  today = zone.to_local(now).date
  Harbor { today, moorings: db.moorings.all().keys().map(id => row(db, id, today)) }
}

spec fn MooringRow.is_true(self, db: State, today: Date) -> Bool {
  @next_lift == db.moorings.row(@id)?.next_lift
    and @is_on_deck == truth.is_on_deck(db, @id)
    and truth.sums_up(db, @id, today, @verdicts, @condition)
}

fn row(db: State, id: Str, today: Date) -> MooringRow {
  claim succeeds == (db.moorings.row(id) is not none)
  claim if succeeds { result.id == id and result.is_true(db, today) }

  Mooring { name, boat, next_lift, raising, .. } = db.mooring(id)
  is_on_deck = raising is not none
  verdicts = db.positions_on(id)
    .map(((position_id, _)) => survey.verdict_at(db, position_id, next_lift, today))
  MooringRow {
    id,
    name,
    boat,
    next_lift,
    is_on_deck,
    condition: condition.of_mooring(verdicts, is_on_deck, next_lift, today),
    verdicts,
  }
}
