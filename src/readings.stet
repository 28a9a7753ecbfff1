// Thickness readings. They're saved under their part, so they go wherever it does.
import calls
import time { Date }
import server/backend { ServerZone, Tx }
import ../share/dates
import ../share/gear { Thickness }
import ../share/slips
import ./access
import ./logbook
import ./state { Reading, State }

// One line of an inspection sheet. It's left blank for a part that wasn't measured.
pub data SheetLine { part_id: Text, thickness: Thickness? }

// Saves all of a sheet's readings or none, and returns how many there were.
export mutation record(
  edit db: State,
  edit tx: Tx,
  zone: ServerZone,
  day: Date,
  lines: List<SheetLine>,
) -> Int {
  spec today = zone.to_local(old tx.now).date
  spec is_good = day <= today
    and day.months_until(today) < 360
    and (any line in lines { line.thickness is not none })
    and has_each_part_once(lines)
    and every line in lines { line.is_good(old db) }

  // Anyone's good sheet is accepted, and no other.
  claim if (old db).is_valid() { succeeds == is_good }

  // Each figure is saved under its own part, and nothing else is.
  claim if succeeds {
    every line in lines { line.is_saved(old db, db, day) }
  }

  claim if succeeds { only_adds(old db, db, day, lines) }

  // No reading is ever deleted, so one call mustn't be able to bury a part in them.
  claim if succeeds { adds_one_each(old db, db) }

  check_day(day, zone.to_local(tx.now).date)
  check_each_part_once(db, lines)
  var count = 0
  for i, line in lines {
    invariant tx.user_id == old tx.user_id
    invariant every key: (Text, Text) {
      db.readings.row(key) == (old db).readings.row(key)
        or ((old db).readings.row(key) is none and db.readings.row(key)?.author_id == tx.user_id)
    }

    invariant every done in lines[..i] { done.is_good(old db) and done.is_saved(old db, db, day) }
    invariant only_adds(old db, db, day, lines[..i]) and adds_one_each(old db, db)
    invariant count >= 0 and (count > 0) == any done in lines[..i] { done.thickness is not none }

    thickness = line.thickness else continue
    add(edit db, edit tx, line.part_id, day, thickness, field: "lines[{i}].thickness")
    count += 1
  }

  if count == 0 { fail calls.invalid("Enter at least one thickness.") }
  log_sheet(edit db, edit tx, day, lines)
  count
}

spec fn has_each_part_once(lines: [SheetLine]) -> Bool {
  every i in 0..lines.size {
    every j in 0..i { lines[i].part_id != lines[j].part_id }
  }
}

// Whether it's blank, or is at most a fifth over its part's size, wherever that part is.
spec fn SheetLine.is_good(self, db: State) -> Bool {
  thickness = @thickness else return true
  db.parts.row(@part_id) is some(part)
    and thickness.units <= part.spec.size.units + part.spec.size.units / 5
}

spec fn SheetLine.is_saved(self, before: State, after: State, day: Date) -> Bool {
  @thickness is none
    or any key: (Text, Text) { before.readings.row(key) is none and @is_at(after, key, day) }
}

spec fn only_adds(before: State, after: State, day: Date, lines: [SheetLine]) -> Bool {
  every key: (Text, Text) {
    after.readings.row(key) == before.readings.row(key)
      or (before.readings.row(key) is none and any line in lines { line.is_at(after, key, day) })
  }
}

// Whether no part has gained more than one reading.
spec fn adds_one_each(before: State, after: State) -> Bool {
  every one: (Text, Text) {
    every other: (Text, Text) {
      if is_new(before, after, one) and is_new(before, after, other) and one.0 == other.0 {
        one == other
      }
    }
  }
}

spec fn is_new(before: State, after: State, key: (Text, Text)) -> Bool {
  before.readings.row(key) is none and after.readings.row(key) is not none
}

// Whether the reading with this key is the line's, and counts.
spec fn SheetLine.is_at(self, db: State, key: (Text, Text), day: Date) -> Bool {
  db.readings.row(key) is some(reading)
    and key.0 == @part_id
    and reading.thickness == @thickness
    and reading.day == day
    and reading.struck_by is none
}

// A reading is never edited, so a screen that's out of date can't strike out a different figure.
export mutation strike(edit db: State, edit tx: Tx, part_id: Text, id: Text) {
  spec was = old db.readings.row((part_id, id))
  claim if succeeds { db.readings.row((part_id, id))?.struck_by is not none }
  claim db.readings.differs_only_at(old db.readings, (part_id, id))
  claim if (old db).is_valid() {
    succeeds
      == (was is some(it)
        and (it.author_id == old tx.user_id or access.is_harbormaster(old tx.role)))
  }

  reading = db.readings.get((part_id, id)) else fail calls.not_found("There's no such reading.")
  if not access.may_strike(tx.user_id, tx.role, reading) {
    fail calls.forbidden("Only the harbormaster can strike out someone else's reading.")
  }

  if reading.struck_by is not none { return }
  db.readings.put((part_id, id), Reading { ..reading, struck_by: tx.user_id })
  part = db.part(part_id)
  text = "struck out {part.tag}'s reading of {reading.thickness} mm on {dates.spelled(reading.day)}"
  logbook.write(edit db, edit tx, :reading, [part_id] + db.moorings_at([part.place]), text)
}

// `field` is where the form shows a refusal.
pub fn add(edit db: State, edit tx: Tx, part_id: Str, day: Date, thickness: Thickness, field: Str) {
  part = db.part(part_id)
  if slips.is_too_thick(thickness, part.spec) {
    reason = "{part.tag} was only {part.spec.size} mm when new. Check the figure."
    fail calls.invalid(reason, field: field)
  }

  reading = Reading { day, thickness, author_id: tx.user_id, place: db.place_name(part.place) }
  db.readings.insert((part_id, tx.new_id()), reading)
}

fn check_day(day: Date, today: Date) {
  if slips.in_day(day, today) is some(reason) { fail calls.invalid(reason, field: "day") }
}

fn check_each_part_once(db: State, lines: [SheetLine]) {
  claim succeeds == has_each_part_once(lines)

  var part_ids = Set<Text>()
  for i, line in lines {
    invariant has_each_part_once(lines[..i])
    invariant every id: Text {
      part_ids.has(id) == any done in lines[..i] { done.part_id == id }
    }

    if not part_ids.add(line.part_id) {
      fail calls.invalid("{db.part(line.part_id).tag} is on this sheet twice.")
    }
  }
}

// The entry is filed under the mooring alone, since each part has its own list of readings.
fn log_sheet(edit db: State, edit tx: Tx, day: Date, lines: [SheetLine]) {
  var subjects = List<Text>(), figures = List<Text>()
  for line in lines {
    thickness = line.thickness else continue
    part = db.part(line.part_id)
    subjects += db.moorings_at([part.place])
    figures.push("{part.tag} at {thickness} mm")
  }

  logbook.write(
    edit db,
    edit tx,
    :reading,
    subjects,
    "measured {figures.join(", ")} on {dates.spelled(day)}",
  )
}
