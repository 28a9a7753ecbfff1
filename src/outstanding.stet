// What stands in the way of signing off a lift.
import time { Date }
import ../share/dates
import ../share/wear { Verdict }
import ./state { State }
import ./survey
import ./truth

// These go by id, so one is still the same after a part or a position has been renamed.
pub type Fault =
  | no_positions
  | gap(position_id: Text)
  | marked(part_id: Text, verdict: Verdict)
  | unread(part_id: Text)

// `text` is a sentence that names it.
pub data Outstanding { fault: Fault, text: Text }

// It runs from the buoy down.
pub fn on(db: State, mooring_id: Str, raised_on: Date, today: Date) -> List<Outstanding> {
  claim succeeds == (db.moorings.row(mooring_id) is not none)
  claim if succeeds {
    every fault: Fault {
      has(result, fault) == truth.is_outstanding(db, mooring_id, raised_on, today, fault)
    }
  }

  claim if succeeds and result.is_empty() {
    truth.has_only_checked_parts(db, mooring_id, raised_on)
  }

  (mooring, positions) = (db.mooring(mooring_id), db.positions_on(mooring_id))
  if positions.is_empty() {
    return [Outstanding { fault: :no_positions, text: "{mooring.name} has no positions." }]
  }

  var found = List<Outstanding>()
  for at, (id, position) in positions {
    invariant every fault: Fault {
      has(found, fault) == any done in positions[..at] {
        truth.is_outstanding_at(db, done.0, raised_on, today, fault)
      }
    }

    invariant if found.is_empty() {
      every done in positions[..at] {
        db.part_at(done.0) is some((part_id, _)) and truth.is_checked(db, part_id, raised_on)
      }
    }

    found += at_position(db, id, position.name, mooring.next_lift, raised_on, today)
  }

  found
}

fn at_position(
  db: State,
  id: Str,
  name: Str,
  next_lift: Date,
  raised_on: Date,
  today: Date,
) -> List<Outstanding> {
  proved require db.positions.row(id) is some(it)
    and db.moorings.row(it.mooring_id)?.next_lift == next_lift
  claim every fault: Fault {
    has(result, fault) == truth.is_outstanding_at(db, id, raised_on, today, fault)
  }

  claim if result.is_empty() {
    db.part_at(id) is some((part_id, _)) and truth.is_checked(db, part_id, raised_on)
  }

  (part_id, part) =
    db.part_at(id) else return [Outstanding { fault: :gap(id), text: "There's a gap at {name}." }]
  var found = List<Outstanding>()
  if survey.verdict_at(db, id, next_lift, today) is some(verdict) and verdict.is_marked() {
    found.push(Outstanding {
      fault: :marked(part_id, verdict),
      text: "{part.tag} {mark(verdict)}.",
    })
  }

  if not wear.is_measured_since(db.measurements(part_id), raised_on) {
    text = "{part.tag} has no reading from {dates.spelled(raised_on)} or later."
    found.push(Outstanding { fault: :unread(part_id), text })
  }

  found
}

table mark(verdict: Verdict) -> Str {
  :worn_out     => "is worn out"
  :near_discard => "is near discard"
  else          => "won't last until the next lift"
}

pub spec fn has(things: [Outstanding], fault: Fault) -> Bool {
  any it in things { it.fault == fault }
}
