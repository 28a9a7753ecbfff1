// Thickness readings. They're saved under their part, so they go wherever it does.
import calls
import time { Date }
import server/backend { ServerZone, Tx }
import ../share/dates
import ../share/gear { Thickness }
import ./access
import ./logbook
import ./state { Part, Reading, State }

// One line of an inspection sheet. It's left blank for a part that wasn't measured.
pub data SheetLine { part_id: Text, thickness: Thickness? }

// A reading that's older than this is taken for a mistyped year, which would make wear look slow.
const max_months_old = 360

// Saves all of a sheet's readings or none, and returns how many there were.
export mutation record(
  edit db: State,
  edit tx: Tx,
  zone: ServerZone,
  day: Date,
  lines: List<SheetLine>,
) -> Int {
  check_day(day, zone.to_local(tx.now).date)
  var count = 0
  for i, line in lines {
    invariant tx.user_id == old tx.user_id
    invariant every key: (Text, Text) {
      db.readings.row(key) == (old db).readings.row(key)
        or ((old db).readings.row(key) is none and db.readings.row(key)?.author_id == tx.user_id)
    }

    thickness = line.thickness else continue
    add(edit db, edit tx, line.part_id, day, thickness, field: "lines[{i}].thickness")
    count += 1
  }

  if count == 0 { fail calls.invalid("Enter at least one thickness.") }
  log_sheet(edit db, edit tx, day, lines)
  count
}

// A reading is never edited, so a screen that's out of date can't strike out a different figure.
export mutation strike(edit db: State, edit tx: Tx, part_id: Text, id: Text) {
  reading = db.readings.get((part_id, id)) else fail calls.not_found("There's no such reading.")
  if not access.may_strike(tx.user_id, tx.role, reading) {
    fail calls.forbidden("Only the harbormaster can strike out someone else's reading.")
  }

  if reading.struck_by is not none { return }
  db.readings.put((part_id, id), Reading { ..reading, struck_by: tx.user_id })
  part = db.part(part_id)
  text = "struck out {part.tag}'s reading of {reading.thickness} mm on {dates.spelled(reading.day)}"
  logbook.write(edit db, edit tx, :reading, [part_id] + db.moorings_at([part.place]), text)
}

// `field` is where the form shows a refusal.
pub fn add(edit db: State, edit tx: Tx, part_id: Str, day: Date, thickness: Thickness, field: Str) {
  part = db.part(part_id)
  if refusal(part, thickness) is some(reason) { fail calls.invalid(reason, field: field) }
  reading = Reading { day, thickness, author_id: tx.user_id, place: db.place_name(part.place) }
  db.readings.insert((part_id, tx.new_id()), reading)
}

fn refusal(part: Part, thickness: Thickness) -> Text? {
  if part.place is :scrapped { return "{part.tag} has been scrapped." }

  // Rust and loose tolerances can add a little. Any more is a slip, which would hide the part's
  // wear.
  if thickness.units * 5 > part.spec.size.units * 6 {
    return "{part.tag} was only {part.spec.size} mm when new. Check the figure."
  }

  none
}

fn check_day(day: Date, today: Date) {
  if day > today {
    fail calls.invalid("That day hasn't come yet.", field: "day")
  }

  if day.months_until(today) >= max_months_old {
    fail calls.invalid("That's over 30 years ago. Check the year.", field: "day")
  }
}

// The entry is filed under the mooring alone, since each part has its own list of readings.
fn log_sheet(edit db: State, edit tx: Tx, day: Date, lines: [SheetLine]) {
  var subjects = List<Text>(), figures = List<Text>()
  for line in lines {
    thickness = line.thickness else continue
    part = db.part(line.part_id)
    subjects += db.moorings_at([part.place])
    figures.push("{part.tag} at {thickness} mm")
  }

  logbook.write(
    edit db,
    edit tx,
    :reading,
    subjects,
    "measured {figures.join(", ")} on {dates.spelled(day)}",
  )
}
