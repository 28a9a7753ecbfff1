// These tests break each rule on purpose. The mutations never do, so nothing else would notice if a
// rule were weakened or removed.
import time
import ../share/wording
import ./roles { Role }
import ./state { Entry, Mooring }

const day = time.Date { year: 2027, month: 3, day: 1 }

fn mooring(name: wording.MooringName) -> Mooring {
  Mooring { name, boat: "", note: "", next_lift: day }
}

fn entry(author_id: Str, subjects: List<Text> = []) -> Entry {
  Entry { at: Moment.epoch(), author_id, topic: :move, subjects, text: "did something" }
}

fn harbor() -> State {
  var db = State {}
  db.moorings.insert("a1", mooring("A1"))
  db.log.insert("old", entry("ann"))
  db
}

// Returns whether the rules let Ann make this edit to the harbor, if she has that role.
fn is_allowed(role: Role, make_edit: fn(edit State)) -> Bool {
  before = harbor()
  var after = copy before, tx = saved_state.fake_tx("ann", Moment.epoch(), role.rank())
  make_edit(edit after)
  saved_state.run_rules(before, after, edit tx)
  tx.broken_rule is none
}

fn is_for_harbormasters(make_edit: fn(edit State)) -> Bool {
  is_allowed(:harbormaster, make_edit) and not is_allowed(:deckhand, make_edit)
}

test "only a harbormaster can set someone else's name" {
  expect is_allowed(:deckhand, db => db.names.put("ann", "Ann"))
  expect is_for_harbormasters(db => db.names.put("bo", "Bo"))
}

test "only a harbormaster can add, change or remove a mooring" {
  expect is_for_harbormasters(db => db.moorings.put(each("a1", "c3"), mooring("C3")))
  expect is_for_harbormasters(db => db.moorings.remove("a1"))
}

test "the logbook is only added to, in one's own name" {
  expect is_allowed(:deckhand, db => db.log.put("new", entry("ann")))
  expect not is_allowed(:admin, db => db.log.put("new", entry("bo")))
  expect not is_allowed(:admin, db => db.log.put("old", entry("ann", ["a1"])))
  expect not is_allowed(:admin, db => db.log.remove("old"))
}
