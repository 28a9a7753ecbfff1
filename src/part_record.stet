// All that's known about one part.
import fields
import time { Date }
import server/backend { Now, ServerZone, User }
import ../share/gear { Thickness }
import ../share/wear { Verdict }
import ./access
import ./account
import ./state { Part, Position, Reading, State }
import ./survey { PartSurvey }

pub data Fitting {
  mooring_id: Text,
  mooring: Text,
  position: Text,
  next_lift: Date,
  verdict: Verdict,
}

pub type Location = in_store | fitted(Fitting) | scrapped

// `struck_by` is the name of whoever struck it out.
pub data ReadingRow {
  key id: Text,
  day: Date,
  thickness: Thickness,
  author: Text,
  place: Text,
  struck_by: Text?,
  may_strike: Bool,
}

pub ReadingRow is fields.Fields

pub data PartRecord {
  part: PartSurvey,
  location: Location,
  today: Date,
  readings: List<ReadingRow>,
}

export query one(user: User, db: State, now: Now, zone: ServerZone, id: Text) -> PartRecord {
  (part, today) = (db.part(id), zone.to_local(now).date)
  PartRecord {
    part: survey.of_part(db, id, part),
    location: locate(db, part, today),
    today,
    readings: db.readings.all()
      .under(id)
      .map(row => reading_row(db, user, row.key().1, row.value())),
  }
}

pub fn locate(db: State, part: Part, today: Date) -> Location {
  :fitted(position_id) = part.place
    else return if part.place is :scrapped { :scrapped } else { :in_store }
  Position { mooring_id, name, .. } = db.position(position_id)
  mooring = db.mooring(mooring_id)
  verdict =
    survey.verdict_at(db, position_id, mooring.next_lift, today) else panic("this part is there")
  :fitted(Fitting {
    mooring_id,
    mooring: mooring.name,
    position: name,
    next_lift: mooring.next_lift,
    verdict,
  })
}

fn reading_row(db: State, user: User, id: Str, reading: Reading) -> ReadingRow {
  ReadingRow {
    id,
    day: reading.day,
    thickness: reading.thickness,
    author: account.name_of(db, reading.author_id),
    place: reading.place,
    struck_by: reading.struck_by.map(user_id => account.name_of(db, user_id)),
    may_strike: reading.struck_by is none and access.may_strike(user.id, user.role, reading),
  }
}
