// The work list: what has to be done on each mooring, and which spare to take for it.
import time { Date }
import server/backend { Now, ServerZone, User }
import ../share/gear { Spec }
import ../share/part_survey { PartSurvey }
import ../share/wear
import ./coming_lifts
import ./state { Place, State }
import ./survey { MooringSurvey, PositionSurvey }
import ./truth

// A part in the store that would do for a job, and which no other job has.
pub data Offer { part_id: Text, tag: Text }

// A position that needs a part, or whose part needs measuring. The second kind has no spare.
pub data Job { key id: Text, position: PositionSurvey, spare: Offer? }

// `jobs` is empty if all that's wrong is an overdue or unfinished lift, or that no parts are
// listed.
pub data Visit { key id: Text, mooring: MooringSurvey, jobs: List<Job> }

// The most urgent visit comes first, and has first pick of the spares.
export query list(_user: User, db: State, now: Now, zone: ServerZone) -> List<Visit> {
  spec today = zone.to_local(now).date

  claim succeeds

  // Every marked, missing or unmeasured part has a job.
  claim if succeeds {
    every id: Text {
      if is_to_do(db, id, today) {
        any visit in result { has_job(visit.jobs, id) }
      }
    }
  }

  // Every mooring that's on deck, or whose lift has passed, has a visit.
  claim if succeeds {
    every id: Text {
      if is_overdue(db, id, today) or truth.is_on_deck(db, id) {
        any visit in result { visit.id == id }
      }
    }
  }

  // Nothing is listed without need, and each spare that's offered would do.
  claim if succeeds {
    every visit in result { visit.mooring.today == today and visit.is_true(db) }
  }

  // No spare is offered twice.
  claim if succeeds {
    every part_id: Text { result.sum(it => offers(it.jobs, part_id)) <= 1 }
  }

  moorings = needing_work(db, zone.to_local(now).date)
  var spares = lightest_first(db, zone.to_local(now).date)
  var visits = List<Visit>()
  for at, mooring in moorings {
    invariant visits.size == at
    invariant every i, visit in visits { visit.mooring == moorings[i] and visit.is_true(db) }
    invariant every spare in spares { is_in_store(db, spare, today) }
    invariant every id: Text {
      visits.sum(it => offers(it.jobs, id)) + on_hand(spares, id) <= 1
    }

    visits.push(Visit { id: mooring.id, mooring, jobs: jobs_on(db, mooring, edit spares) })
  }

  visits
}

fn needing_work(db: State, today: Date) -> List<MooringSurvey> {
  claim succeeds
  claim if succeeds {
    every id: Text {
      if is_overdue(db, id, today) or truth.is_on_deck(db, id) {
        any it in result { it.id == id }
      }
    }
  }

  claim if succeeds {
    every it in result {
      it.today == today and it.is_true(db) and it.condition.needs_work
    }
  }

  claim if succeeds {
    every id: Text {
      if is_to_do(db, id, today) {
        any it in result { has_position(it, id) }
      }
    }
  }

  var moorings = db.moorings.all().keys().map(id => survey.of_mooring(db, id, today))
  prove every id: Text {
    if db.moorings.row(id) is not none {
      any it in moorings { it.id == id }
    }
  }

  prove every it in moorings {
    every id: Text {
      if is_to_do(db, id, today) and db.positions.row(id)?.mooring_id == it.id {
        has_position(it, id) and it.condition.needs_work
      }
    }
  }

  moorings.retain(it => it.condition.needs_work)
  moorings.sort_by(it => (not it.is_on_deck, deadline(it)))
  moorings
}

// The day by which the mooring should be seen to, as a number. It's lowest if a part is worn out or
// missing.
fn deadline(mooring: MooringSurvey) -> Int {
  if mooring.positions.any(it => it.verdict is none or it.verdict == :worn_out) {
    return Int.min_value()
  }

  limits = mooring.positions.filter_map(it => it.part?.good_until)
  (limits + [mooring.details.next_lift]).map(day => day.day_number()).min() else never
}

// The store's parts. The lightest come first, so that a heavy one is left for where it's needed.
fn lightest_first(db: State, today: Date) -> List<PartSurvey> {
  claim every spare in result { is_in_store(db, spare, today) }
  claim every id: Text { on_hand(result, id) <= 1 }

  var spares = db.parts_in_store().map(((id, part)) => survey.of_part(db, id, part, today))
  spares.sort_by(it => it.details.spec.discard)
  spares
}

// Takes the spares that it offers out of `spares`.
fn jobs_on(db: State, mooring: MooringSurvey, edit spares: List<PartSurvey>) -> List<Job> {
  proved require mooring.is_true(db)
    and every spare in spares { is_in_store(db, spare, mooring.today) }
  claim are_jobs_on(db, mooring, result)
  claim every spare in spares { is_in_store(db, spare, mooring.today) }
  claim every id: Text {
    offers(result, id) + on_hand(spares, id) == on_hand(old spares, id)
  }

  var jobs = List<Job>()
  for at, position in mooring.positions {
    invariant every job in jobs { job.is_true(db, mooring) }
    invariant every done in mooring.positions[..at] {
      if is_to_do(db, done.id, mooring.today) { has_job(jobs, done.id) }
    }

    invariant every spare in spares { is_in_store(db, spare, mooring.today) }
    invariant every id: Text {
      offers(jobs, id) + on_hand(spares, id) == on_hand(old spares, id)
    }

    if not needs_part(position) and position.verdict != :unmeasured { continue }
    prove db.positions.row(position.id)?.mooring_id == mooring.id
    prove is_to_do(db, position.id, mooring.today)
    spare = if needs_part(position) { take_spare(db, edit spares, position, mooring) } else { none }
    jobs.push(Job { id: position.id, position, spare })
  }

  jobs
}

fn needs_part(position: PositionSurvey) -> Bool { position.verdict?.is_marked() else true }

// Picks a spare that suits the position, and that wouldn't be marked there, now or once the mooring
// is up. Only its claims read `_db`.
fn take_spare(
  _db: State,
  edit spares: List<PartSurvey>,
  position: PositionSurvey,
  mooring: MooringSurvey,
) -> Offer? {
  proved require position.opening.spec == _db.positions.row(position.id)?.spec
  proved require mooring.details.next_lift == _db.moorings.row(mooring.id)?.next_lift
  proved require mooring.details.interval == _db.moorings.row(mooring.id)?.interval
  proved require mooring.is_on_deck == truth.is_on_deck(_db, mooring.id)
  proved require every spare in spares { is_in_store(_db, spare, mooring.today) }
  claim if result is some(offer) { offer.would_do(_db, position.id, mooring) }
  claim every spare in spares { is_in_store(_db, spare, mooring.today) }
  claim every id: Text {
    on_hand(spares, id) == on_hand(old spares, id) - if result?.part_id == id { 1 } else { 0 }
  }

  (lift, today) = (mooring.details.next_lift, mooring.today)
  lift_once_up = if mooring.is_on_deck {
    lift
  } else {
    coming_lifts.lift_once_raised(lift, mooring.details.interval, today)
  }

  at = try spares.find_where(spare => {
    spare.details.spec.suits(position.opening.spec)
      and not spare.verdict(lift, today).is_marked()
      and not spare.verdict(lift_once_up, today).is_marked()
  })

  spare = spares.remove(at)
  proof part_survey.survey_is_enough(spare, _db.measurements(spare.id), lift, today)
  proof part_survey.survey_is_enough(spare, _db.measurements(spare.id), lift_once_up, today)
  Offer { part_id: spare.id, tag: spare.details.tag }
}

// The rest of this file is what the claims say.

// Whether this position is a gap, or its part is marked or not measured.
spec fn is_to_do(db: State, position_id: Text, today: Date) -> Bool {
  db.positions.row(position_id) is some(position)
    and db.moorings.row(position.mooring_id) is not none
    and truth.verdict_in(db, position_id, today) is not some(:sound | :unprojected)
}

spec fn is_overdue(db: State, mooring_id: Text, today: Date) -> Bool {
  db.moorings.row(mooring_id) is some(mooring) and mooring.next_lift < today
}

spec fn Visit.is_true(self, db: State) -> Bool {
  @id == @mooring.id
    and @mooring.is_true(db)
    and @mooring.condition.needs_work
    and are_jobs_on(db, @mooring, @jobs)
}

spec fn are_jobs_on(db: State, mooring: MooringSurvey, jobs: [Job]) -> Bool {
  (every job in jobs { job.is_true(db, mooring) }) and every position in mooring.positions {
    if is_to_do(db, position.id, mooring.today) { has_job(jobs, position.id) }
  }
}

spec fn Job.is_true(self, db: State, mooring: MooringSurvey) -> Bool {
  @id == @position.id
    and mooring.positions.has(@position)
    and is_to_do(db, @id, mooring.today)
    and if @spare is some(offer) {
      @position.verdict != :unmeasured and offer.would_do(db, @id, mooring)
    }
}

// Whether the part is in the store, may go in the position, and wouldn't be marked there, either
// now or once the mooring has been raised to fit it.
spec fn Offer.would_do(self, db: State, position_id: Text, mooring: MooringSurvey) -> Bool {
  db.parts.row(@part_id) is some(part)
    and part.tag == @tag
    and part.place is :in_store
    and truth.may_go_in(db, @part_id, position_id)
    and truth.verdict_on(db, @part_id, mooring.id, mooring.today)
      is some(:sound | :unprojected | :unmeasured)
    and (truth.is_on_deck(db, mooring.id)
      or lasts_once_raised(db, @part_id, mooring.id, mooring.today))
}

// A mooring is raised on its due day if that's in the next 60 days, and otherwise today.
spec fn lasts_once_raised(db: State, part_id: Text, mooring_id: Text, today: Date) -> Bool {
  part = db.parts.row(part_id) else return false
  mooring = db.moorings.row(mooring_id) else return false
  days_to_go = mooring.next_lift.day_number() - today.day_number()
  raised_on = if 0 <= days_to_go <= 60 { mooring.next_lift } else { today }
  raised_on.plus_months(mooring.interval) is some(lift)
    and wear.verdict(
      db.measurements(part_id),
      part.ashore.stays(today),
      part.spec,
      part.measure_from,
      lift,
      today,
    ) is :sound | :unprojected | :unmeasured
}

spec fn is_in_store(db: State, spare: PartSurvey, today: Date) -> Bool {
  survey.is_accurate(db, spare, today) and db.parts.row(spare.id)?.place == Place.in_store
}

spec fn has_position(mooring: MooringSurvey, id: Text) -> Bool {
  any it in mooring.positions { it.id == id }
}

spec fn has_job(jobs: [Job], position_id: Text) -> Bool {
  any it in jobs { it.id == position_id }
}

spec fn offers(jobs: [Job], part_id: Text) -> Int { jobs.count(it => it.spare?.part_id == part_id) }

spec fn on_hand(spares: [PartSurvey], part_id: Text) -> Int { spares.count(it => it.id == part_id) }
