// These tests break each rule on purpose. The mutations never do, so nothing else would notice if a
// rule were weakened or removed.
import ../share/afloat { Stay, TimeAshore }
import ../share/gear { Spec }
import ../share/wording
import ./roles { Role }
import ./state { Entry, Lift, Mooring, Part, Place, Raising, Reading }
import ./test_harbor { chain }

const day = time.Date { year: 2027, month: 3, day: 1 }

fn mooring(name: wording.MooringName) -> Mooring {
  Mooring { name, boat: "", note: "", next_lift: day }
}

fn entry(author_id: Str, subjects: List<Text> = []) -> Entry {
  Entry { at: Moment.epoch(), author_id, topic: :move, subjects, text: "did something" }
}

fn position(mooring_id: Str, spec: Spec = chain) -> Position {
  Position { mooring_id, name: "Riser", rank: 0, spec }
}

const last_year = Stay { from: time.Date { ..day, year: 2026 }, until: day }

fn part(tag: wording.Tag, place: Place, spec: Spec = chain) -> Part {
  Part { tag, spec, place, last_move: "old", ashore: TimeAshore { past: [last_year] } }
}

fn reading(author_id: Str) -> Reading { Reading { day, thickness: 15.0, author_id, place: "A1" } }

const light_chain = Spec { kind: :chain, size: 13.0, discard: 10.0 }

// A1 has a riser with the part C-1 in it, which Ann and Bo have measured, and a gap. B2 is bare.
fn harbor() -> State {
  var db = State {}
  db.moorings.insert("a1", mooring("A1"))
  db.moorings.insert("b2", mooring("B2"))
  for id in ["riser", "gap"] { db.positions.insert(id, position("a1")) }
  db.parts.insert("c1", part("C-1", :fitted("riser")))
  for author_id in ["ann", "bo"] { db.readings.insert(("c1", author_id), reading(author_id)) }
  db.readings.insert(("c1", "struck"), Reading { ..reading("ann"), struck_by: "hal" })
  db.parts.insert("junk", part("C-0", :scrapped))
  db.log.insert("old", entry("ann", ["c1"]))
  db
}

// Returns whether the rules let Ann make this edit to the harbor, if she has that role.
fn is_allowed(role: Role, make_edit: fn(edit State)) -> Bool {
  is_allowed_in(harbor(), role, make_edit)
}

fn is_allowed_in(before: State, role: Role, make_edit: fn(edit State)) -> Bool {
  var after = copy before, tx = saved_state.fake_tx("ann", day.start_of_day(), role.rank())
  make_edit(edit after)
  saved_state.run_rules(before, after, edit tx)
  tx.broken_rule is none
}

fn is_for_harbormasters(make_edit: fn(edit State)) -> Bool {
  is_allowed(:harbormaster, make_edit) and not is_allowed(:deckhand, make_edit)
}

test "only a harbormaster can set someone else's name" {
  expect is_allowed(:deckhand, db => db.names.put("ann", "Ann"))
  expect is_for_harbormasters(db => db.names.put("bo", "Bo"))
}

test "only a harbormaster can add, change or remove a mooring" {
  expect is_for_harbormasters(db => db.moorings.put(each("a1", "c3"), mooring("C3")))
  expect is_for_harbormasters(db => db.moorings.remove("b2"))
}

const next_year = time.Date { ..day, year: 2028 }

fn raised(author_id: Str, id: Str = "lift", was_due: time.Date? = day) -> Mooring {
  Mooring {
    ..mooring("A1"),
    next_lift: next_year,
    raising: Raising { id, author_id, day, was_due },
  }
}

fn harbor_with(a1: Mooring) -> State {
  var db = harbor()
  db.moorings.put("a1", a1)
  db
}

test "a deckhand raises a mooring in their own name, for one interval, and changes nothing else" {
  expect is_allowed(:deckhand, db => db.moorings.put("a1", raised("ann")))
  wrong = each(
    raised("bo"),
    raised("ann", was_due: none),
    Mooring { ..raised("ann"), next_lift: day },
    Mooring { ..raised("ann"), interval: 6 },
    Mooring { ..raised("ann"), raising: none },
  )
  expect not is_allowed(:deckhand, db => db.moorings.put("a1", wrong))
}

test "a deckhand only calls off their own lift, and can't choose the date that's left" {
  (raiser, was_due, next_lift) = (each("ann", "bo"), each(some(day), none), each(day, next_year))
  before = harbor_with(raised(raiser, was_due: was_due))
  expect is_allowed_in(before, :deckhand, db => db.moorings.put("a1", Mooring {
    ..mooring("A1"),
    next_lift,
  })) == (raiser == "ann" and next_lift == (was_due else next_year))
}

test "a mooring that's on deck isn't removed or raised again" {
  var before = harbor_with(raised("ann"))
  before.moorings.put("b2", Mooring { ..raised("ann"), name: "B2" })
  expect not is_allowed_in(before, :admin, db => db.moorings.remove("b2"))
  expect not is_allowed_in(before, :admin, db => db.moorings.put("a1", raised("ann", id: "later")))

  was_due = each(some(day), none)
  redated = Mooring { ..raised("ann", was_due: was_due), next_lift: day }
  expect is_allowed_in(before, :admin, db => db.moorings.put("a1", redated)) == (was_due is none)
}

const record = Lift {
  raised_by: "Bo",
  raised_on: day,
  signed_by: "Ann",
  signed_on: day,
  reason: none,
  next_lift: next_year,
  positions: [],
}

// A1 is on deck, and has only C-1, which has been read at 18 mm today.
fn harbor_to_sign_off() -> State {
  var db = harbor_with(raised("bo"))
  db.positions.remove("gap")
  db.readings.remove(("c1", "bo"))
  db.readings.put(("c1", "ann"), Reading { ..reading("ann"), thickness: 18.0 })
  db
}

fn save_sign_off(edit db: State, next_lift: time.Date = next_year) {
  db.moorings.put("a1", Mooring { ..mooring("A1"), next_lift })
  db.lifts.put(("a1", "lift"), Lift { ..record, next_lift })
}

test "a lift's record is added as the lift ends, and never changes" {
  before = harbor_to_sign_off()
  expect not is_allowed_in(before, :admin, db => db.lifts.put(("a1", "lift"), record))
  expect not is_allowed(:admin, db => save_sign_off(edit db))

  var signed = copy before
  save_sign_off(edit signed)
  expect not is_allowed_in(signed, :admin, db => db.lifts.remove(("a1", "lift")))
  expect not is_allowed_in(signed, :admin, db => db.lifts.put(("a1", "lift"), Lift {
    ..record,
    reason: "Fouled",
  }))
}

test "a deckhand's sign-off moves no date" {
  expect is_allowed_in(harbor_to_sign_off(), :deckhand, db => save_sign_off(edit db))
  expect not is_allowed_in(
    harbor_to_sign_off(),
    :deckhand,
    db => save_sign_off(edit db, next_lift: day),
  )
}

type Flaw = gap | marked | unread | no_positions

test "only a harbormaster can sign off a lift with something outstanding" {
  var before = harbor_to_sign_off()
  match each(Flaw.all) {
    :gap => before.positions.put("gap", position("a1"))
    :marked => before.readings.put(("c1", "ann"), reading("ann"))
    :unread => before.readings.put(("c1", "ann"), Reading {
      ..reading("ann"),
      day: last_year.from,
      thickness: 18.0,
    })
    :no_positions => before.positions.put("riser", position("b2"))
  }

  expect is_allowed_in(before, :harbormaster, db => save_sign_off(edit db))
  expect not is_allowed_in(before, :deckhand, db => save_sign_off(edit db))
}

test "the logbook is only added to, in one's own name" {
  expect is_allowed(:deckhand, db => db.log.put("new", entry("ann")))
  expect not is_allowed(:admin, db => db.log.put("new", entry("bo")))
  expect not is_allowed(:admin, db => db.log.put("old", entry("ann", ["a1"])))
  expect not is_allowed(:admin, db => db.log.remove("old"))
}

test "only a harbormaster can change or remove a position" {
  expect is_allowed(:deckhand, db => db.positions.put("extra", position("a1")))
  expect is_allowed(:deckhand, db => db.positions.put("gap", Position {
    ..position("a1"),
    rank: 1,
  }))

  expect is_for_harbormasters(db => db.positions.put("gap", position("a1", light_chain)))
  expect is_for_harbormasters(db => db.positions.put("gap", position("b2")))
  expect is_for_harbormasters(db => db.positions.remove("gap"))
}

test "only a harbormaster can give a mooring its first position" {
  expect is_for_harbormasters(db => db.positions.put("extra", position("b2")))
}

// Saves a part, with an entry in the logbook for its move.
fn put_logged(edit db: State, id: Str, moved: Part) {
  db.log.put("new", entry("ann", [id]))
  ashore = (db.parts.get(id)?.ashore else TimeAshore {}).after_move(moved.place is :fitted(_), day)
  db.parts.put(id, Part { ..moved, last_move: "new", ashore })
}

test "no part is deleted, and only a harbormaster chooses its discard thickness" {
  stricter = Spec { ..chain, discard: 15.0 }
  expect not is_allowed(:admin, db => db.parts.remove("c1"))
  expect is_for_harbormasters(db => db.parts.put("c1", part("C-1", :fitted("riser"), stricter)))
  expect is_for_harbormasters(db => db.parts.put("c1", part("C-9", :fitted("riser"))))
  expect is_allowed(:deckhand, db => put_logged(edit db, "c2", part("C-2", :fitted("gap"))))
  expect is_for_harbormasters(
    db => put_logged(edit db, "c2", part("C-2", :fitted("gap"), stricter))
  )
  expect is_for_harbormasters(db => put_logged(edit db, "c2", part("C-2", :in_store)))
}

test "a position's mooring exists" {
  expect not is_allowed(:admin, db => db.positions.put("extra", position("nowhere")))
  expect not is_allowed(:admin, db => db.moorings.remove("a1"))
}

test "a fitted part suits its position" {
  expect not is_allowed(
    :admin,
    db => put_logged(edit db, "c2", part("C-2", :fitted("gap"), light_chain)),
  )
  expect not is_allowed(:admin, db => put_logged(edit db, "c1", part("C-1", :fitted("nowhere"))))
  expect not is_allowed(:admin, db => db.positions.put("riser", position("a1", Spec {
    ..chain,
    kind: :ring,
  })))

  expect not is_allowed(:admin, db => db.positions.remove("riser"))
}

test "a reading stays with its part, as its author entered it" {
  expect is_allowed(:deckhand, db => db.readings.put(("c1", "new"), reading("ann")))
  expect not is_allowed(:admin, db => db.readings.put(("c1", "new"), reading("bo")))
  expect not is_allowed(:admin, db => db.readings.put(("c1", "ann"), Reading {
    ..reading("ann"),
    thickness: 18.0,
  }))

  expect not is_allowed(:admin, db => db.readings.remove(("c1", "ann")))
}

test "only its author or a harbormaster can strike out a reading, in their own name" {
  struck = Reading { ..reading("ann"), struck_by: "ann" }
  expect is_allowed(:deckhand, db => db.readings.put(("c1", "ann"), struck))
  expect is_for_harbormasters(db => db.readings.put(("c1", "bo"), Reading {
    ..struck,
    author_id: "bo",
  }))

  expect not is_allowed(:admin, db => db.readings.put(("c1", "ann"), Reading {
    ..struck,
    struck_by: "bo",
  }))
}

test "a reading can't be entered as already struck out by someone else" {
  struck = Reading { ..reading("ann"), struck_by: "hal" }
  expect not is_allowed(:admin, db => db.readings.put(("c1", "new"), struck))
}

test "a reading that's struck out stays so, under the name of whoever did it" {
  expect not is_allowed(:admin, db => db.readings.put(("c1", "struck"), reading("ann")))
  expect not is_allowed(:admin, db => db.readings.put(("c1", "struck"), Reading {
    ..reading("ann"),
    struck_by: "ann",
  }))
}

test "no reading is for a day that hasn't come" {
  tomorrows = Reading { ..reading("ann"), day: time.Date { ..day, day: 2 } }
  expect not is_allowed(:admin, db => db.readings.put(("c1", "new"), tomorrows))
}

test "every move is written in the logbook" {
  expect is_allowed(:deckhand, db => put_logged(edit db, "c1", part("C-1", :fitted("gap"))))
  expect not is_allowed(:admin, db => db.parts.put("c1", part("C-1", :fitted("gap"))))
  expect not is_allowed(:admin, db => {
    put_logged(edit db, "c1", part("C-1", :in_store))
    db.log.put("new", entry("ann", ["another part"]))
  })
}

test "every move ashore begins a stay, every fitting ends it, and no stay is forgotten" {
  (fitted, landed) =
    (TimeAshore { past: [last_year] }, TimeAshore { past: [last_year], since: day })
  place = each(Place.in_store, Place.scrapped, Place.fitted("gap"), Place.fitted("riser"))
  ashore = each(fitted, landed, TimeAshore {}, TimeAshore { since: day })
  is_right = ashore == if place is :fitted(_) { fitted } else { landed }
  expect is_right == is_allowed(:admin, db => {
    db.log.put("new", entry("ann", ["c1"]))
    db.parts.put("c1", Part { ..part("C-1", place), last_move: "new", ashore })
  })
}

test "only a sign-off sets the day from which a part needs a reading, and it never goes back" {
  (c1, is_signed_off) = (part("C-1", :fitted("riser")), each(true, false))
  measure_from = each(none, some(last_year.from), some(next_year))
  var before = harbor_to_sign_off()
  before.parts.put("c1", Part { ..c1, measure_from: day })
  expect (is_signed_off and measure_from == next_year) == is_allowed_in(before, :admin, db => {
    if is_signed_off { save_sign_off(edit db) }
    db.parts.put("c1", Part { ..c1, measure_from })
  })
}

test "a part can't get to another mooring unlogged, by having its position moved" {
  expect not is_allowed(:admin, db => db.positions.put("riser", position("b2")))
}

test "a scrapped part only goes back to the store, and only by a harbormaster" {
  expect is_for_harbormasters(db => put_logged(edit db, "junk", part("C-0", :in_store)))
  expect not is_allowed(:admin, db => put_logged(edit db, "junk", part("C-0", :fitted("gap"))))
}

test "a worn-out part isn't fitted" {
  too_thin = Reading { ..reading("ann"), thickness: 13.9 }
  expect is_allowed(:deckhand, db => db.readings.put(("c1", "new"), too_thin))
  expect not is_allowed(:admin, db => {
    db.readings.put(("c1", "new"), too_thin)
    put_logged(edit db, "c1", part("C-1", :fitted("gap")))
  })
}

test "a reading's part exists" {
  expect not is_allowed(:admin, db => db.readings.put(("nothing", "new"), reading("ann")))
}
