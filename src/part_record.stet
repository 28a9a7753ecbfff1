// All that's known about one part.
import fields
import time { Date }
import server/backend { Now, ServerZone, User }
import ../share/gear { Thickness }
import ../share/part_survey { PartSurvey }
import ../share/wear { Verdict }
import ./access
import ./account
import ./state { Part, Place, Position, Reading, State }
import ./survey
import ./truth

pub data Fitting {
  mooring_id: Text,
  mooring: Text,
  is_on_deck: Bool,
  position: Text,
  next_lift: Date,
  verdict: Verdict,
}

pub type Location = in_store | fitted(Fitting) | scrapped

// `struck_by` is the name of whoever struck it out.
pub data ReadingRow {
  key id: Text,
  day: Date,
  thickness: Thickness,
  author: Text,
  place: Text,
  struck_by: Text?,
  may_strike: Bool,
}

pub ReadingRow is fields.Fields

pub data PartRecord {
  part: PartSurvey,
  location: Location,
  today: Date,
  readings: List<ReadingRow>,
}

export query one(user: User, db: State, now: Now, zone: ServerZone, id: Text) -> PartRecord {
  claim if succeeds {
    result.today == zone.to_local(now).date
      and result.part.id == id
      and survey.is_accurate(db, result.part, result.today)
      and result.location.is_true(db, id, result.today)
  }

  (part, today) = (db.part(id), zone.to_local(now).date)
  PartRecord {
    part: survey.of_part(db, id, part, today),
    location: locate(db, part, today),
    today,
    readings: db.readings.all()
      .under(id)
      .map(row => reading_row(db, user, row.key().1, row.value())),
  }
}

// Whether it's where this part is now, with that mooring's lift and the part's verdict there.
pub spec fn Location.is_true(self, db: State, part_id: Text, today: Date) -> Bool {
  place = db.parts.row(part_id)?.place
  match self {
    :in_store => place == Place.in_store
    :scrapped => place == Place.scrapped
    :fitted(it) => place is some(:fitted(position_id))
      and it.mooring_id == db.positions.row(position_id)?.mooring_id
      and it.next_lift == db.moorings.row(it.mooring_id)?.next_lift
      and it.verdict == truth.verdict_of(db, part_id, today)
  }
}

pub fn locate(db: State, part: Part, today: Date) -> Location {
  claim if succeeds {
    every id: Text {
      if db.parts.row(id) == part { result.is_true(db, id, today) }
    }
  }

  :fitted(position_id) = part.place
    else return if part.place is :scrapped { :scrapped } else { :in_store }
  Position { mooring_id, name, .. } = db.position(position_id)
  mooring = db.mooring(mooring_id)
  verdict =
    survey.verdict_at(db, position_id, mooring.next_lift, today) else panic("this part is there")
  :fitted(Fitting {
    mooring_id,
    mooring: mooring.name,
    is_on_deck: mooring.raising is not none,
    position: name,
    next_lift: mooring.next_lift,
    verdict,
  })
}

fn reading_row(db: State, user: User, id: Str, reading: Reading) -> ReadingRow {
  ReadingRow {
    id,
    day: reading.day,
    thickness: reading.thickness,
    author: account.name_of(db, reading.author_id),
    place: reading.place,
    struck_by: reading.struck_by.map(user_id => account.name_of(db, user_id)),
    may_strike: reading.struck_by is none and access.may_strike(user.id, user.role, reading),
  }
}
