// What a deckhand can choose from when they fit a part. Each choice comes with the verdict that the
// part would get there, so that they don't fit one which has to come straight off again.
import calls { Seen }
import time { Date }
import server/backend { Now, ServerZone, User }
import ../share/part_survey { PartSurvey }
import ../share/sightings { Whereabouts }
import ../share/slots { Occupant, Slot }
import ../share/wear { Verdict }
import ./access
import ./fitting
import ./state { Part, Place, State }
import ./survey
import ./truth

pub data Spare { key id: Text, part: PartSurvey, verdict: Verdict }

// The parts in the store that could go in a position.
export query spares(
  _user: User,
  db: State,
  now: Now,
  zone: ServerZone,
  position_id: Text,
) -> List<Spare> {
  // It has just the parts that could go there, each with the verdict that it would get.
  claim if succeeds {
    every it in result { it.is_true(db, position_id, zone.to_local(now).date) }
  }

  claim if succeeds {
    every id: Text {
      if is_spare_for(db, id, position_id) {
        any it in result { it.id == id }
      }
    }
  }

  position = db.positions.get(position_id) else return []
  (next_lift, today) = (db.mooring(position.mooring_id).next_lift, zone.to_local(now).date)
  var found = List<Spare>()
  stored = db.parts_in_store()
  for at, (id, part) in stored {
    invariant every it in found { it.is_true(db, position_id, today) }
    invariant every done in stored[..at] {
      if is_spare_for(db, done.0, position_id) {
        any it in found { it.id == done.0 }
      }
    }

    if not part.spec.suits(position.spec) { continue }
    verdict = survey.judge(db, id, part, next_lift, today)
    if verdict is not :worn_out {
      found.push(Spare { id, part: survey.of_part(db, id, part, today), verdict })
    }
  }

  found
}

spec fn is_spare_for(db: State, part_id: Text, position_id: Text) -> Bool {
  db.parts.row(part_id)?.place == Place.in_store and truth.may_go_in(db, part_id, position_id)
}

spec fn Spare.is_true(self, db: State, position_id: Text, today: Date) -> Bool {
  position = db.positions.row(position_id) else return false
  is_spare_for(db, @id, position_id)
    and @verdict == truth.verdict_on(db, @id, position.mooring_id, today)
    and @part.id == @id
    and survey.is_accurate(db, @part, today)
}

// `slots` has the mooring's positions that the part suits.
pub data Destination {
  key id: Text,
  name: Text,
  boat: Text,
  is_on_deck: Bool,
  verdict: Verdict,
  slots: List<Slot>,
  may_fit_extra: Bool,
}

// Every mooring, as somewhere to put this part.
export query destinations(
  user: User,
  db: State,
  now: Now,
  zone: ServerZone,
  part_id: Text,
) -> List<Destination> {
  claim if succeeds {
    result.map(it => it.id) == db.moorings.entries().map(it => it.0) and every it in result {
      it.verdict == truth.verdict_on(db, part_id, it.id, zone.to_local(now).date)
    }
  }

  (part, today) = (db.part(part_id), zone.to_local(now).date)
  surveyed = survey.of_part(db, part_id, part, today)
  prove every lift: Date {
    surveyed.verdict(lift, today) == survey.judge(db, part_id, part, lift, today)
  } by {
    part_survey.survey_is_enough(surveyed, db.measurements(part_id), lift, today)
  }

  db.moorings.all().to_list().map(((id, mooring)) => Destination {
    id,
    name: mooring.name,
    boat: mooring.boat,
    is_on_deck: mooring.raising is not none,
    verdict: surveyed.verdict(mooring.next_lift, today),
    slots: slots_for(db, part, id),
    may_fit_extra: access.may_fit_extra(db, user.role, id),
  })
}

fn slots_for(db: State, part: Part, mooring_id: Str) -> List<Slot> {
  var slots = List<Slot>()
  for (id, position) in db.positions_on(mooring_id) {
    if part.place == :fitted(id) or not part.spec.suits(position.spec) { continue }
    occupant = db.part_at(id).map(((part_id, there)) => Occupant {
      part_id,
      tag: there.tag,
      last_move: if part.place is :fitted(_) { there.last_move } else { none },
    })

    slots.push(Slot { id, name: position.name, spec: position.spec, occupant })
  }

  slots
}

// Where a swap would put one of its parts, and that part's verdict there.
pub data Arrival { tag: Text, place: Text, verdict: Verdict }

pub type SwapPreview = allowed(part: Arrival, other: Arrival) | refused(reason: Text)

// What `fitting.swap` would do with these two.
export query swap_preview(
  _user: User,
  db: State,
  now: Now,
  zone: ServerZone,
  part: Whereabouts,
  other: Whereabouts,
) -> SwapPreview {
  spec day = zone.to_local(now).date

  // It allows just the swaps that would be accepted, and judges each part by the other's mooring.
  claim if db.is_valid() {
    succeeds and (result is :allowed(_, _)) == fitting.may_swap(db, part, other)
  }

  claim if succeeds and result is :allowed(moved, displaced) {
    moved.is_true(db, part.part_id, other.part_id, day)
      and displaced.is_true(db, other.part_id, part.part_id, day)
  }

  (here, there) = fitting.check_swap(db, Seen.of(part), Seen.of(other)) catch e {
    return :refused(e.message)
  }

  today = zone.to_local(now).date
  :allowed(arrival(db, part.part_id, there, today), arrival(db, other.part_id, here, today))
}

fn arrival(db: State, part_id: Str, position_id: Str, today: Date) -> Arrival {
  (part, mooring) = (db.part(part_id), db.mooring(db.position(position_id).mooring_id))
  verdict = survey.judge(db, part_id, part, mooring.next_lift, today)
  Arrival { tag: part.tag, place: db.place_name(:fitted(position_id)), verdict }
}

// Whether it has this part's tag, and its verdict on the mooring that the other is on.
spec fn Arrival.is_true(self, db: State, part_id: Text, other_id: Text, today: Date) -> Bool {
  db.parts.row(part_id)?.tag == @tag
    and db.parts.row(other_id)?.place is some(:fitted(position_id))
    and db.positions.row(position_id) is some(position)
    and @verdict == truth.verdict_on(db, part_id, position.mooring_id, today)
}
