// Every part that the harbor has had, and where each is now.
import fields
import time { Date }
import server/backend { Now, ServerZone, User }
import ../share/gear { Thickness }
import ../share/wear { Verdict }
import ./part_record
import ./state { Part, State }
import ./truth

pub type Keeping = fitted | in_store | scrapped

// A part that's ashore has no lift to last until, so it has a verdict only if it's worn out.
pub data PartRow {
  key id: Text,
  tag: Text,
  description: Text,
  keeping: Keeping,
  place: Text,
  last_reading: Thickness?,
  discard: Thickness,
  verdict: Verdict?,
}

pub PartRow is fields.Fields

export query list(_user: User, db: State, now: Now, zone: ServerZone) -> List<PartRow> {
  claim if succeeds {
    result.map(it => it.id) == db.parts.entries().map(it => it.0) and every it in result {
      it.verdict == truth.verdict_of(db, it.id, zone.to_local(now).date)
    }
  }

  today = zone.to_local(now).date
  db.parts.all().to_list().map(((id, part)) => row(db, id, part, today))
}

fn row(db: State, id: Str, part: Part, today: Date) -> PartRow {
  proved require db.parts.row(id) == part
  claim if succeeds {
    result.id == id and result.verdict == truth.verdict_of(db, id, today)
  }

  measurements = db.measurements(id)
  ashore: Verdict? = if wear.is_worn_out(measurements, part.spec.discard) {
    :worn_out
  } else {
    none
  }

  (keeping, place, verdict) = match part_record.locate(db, part, today) {
    :fitted(fitting) => {
      on_deck = if fitting.is_on_deck { ", on deck" } else { "" }
      (Keeping.fitted, "{fitting.mooring} ({fitting.position}){on_deck}", some(fitting.verdict))
    }
    :in_store => (Keeping.in_store, "In the store", ashore)
    :scrapped => (Keeping.scrapped, "Scrapped", ashore)
  }

  PartRow {
    id,
    tag: part.tag,
    description: part.spec.text(),
    keeping,
    place,
    last_reading: wear.last_inspection(measurements)?.thickness,
    discard: part.spec.discard,
    verdict,
  }
}
