// What stands in the way of signing off a lift.
import time { Date }
import ../share/dates
import ../share/wear { Verdict }
import ./survey { MooringSurvey, PositionSurvey }

// These go by id, so one is still the same after a part or a position has been renamed.
pub type Fault =
  | no_positions
  | gap(position_id: Text)
  | marked(part_id: Text, verdict: Verdict)
  | unread(part_id: Text)

// `text` is a sentence that names it.
pub data Outstanding { fault: Fault, text: Text }

// It runs from the buoy down.
pub fn on(mooring: MooringSurvey, raised_on: Date) -> List<Outstanding> {
  if mooring.positions.is_empty() {
    return [Outstanding { fault: :no_positions, text: "{mooring.details.name} has no positions." }]
  }

  mooring.positions.flat_map(it => at_position(it, raised_on))
}

fn at_position(position: PositionSurvey, raised_on: Date) -> List<Outstanding> {
  part = position.part else return [
    Outstanding { fault: :gap(position.id), text: "There's a gap at {position.name}." },
  ]
  var found = List<Outstanding>()
  if position.verdict is some(verdict) and verdict.is_marked() {
    found.push(Outstanding {
      fault: :marked(part.id, verdict),
      text: "{part.details.tag} {mark(verdict)}.",
    })
  }

  if not wear.is_measured_since(part.inspections, raised_on) {
    text = "{part.details.tag} has no reading from {dates.spelled(raised_on)} or later."
    found.push(Outstanding { fault: :unread(part.id), text })
  }

  found
}

table mark(verdict: Verdict) -> Str {
  :worn_out     => "is worn out"
  :near_discard => "is near discard"
  else          => "won't last until the next lift"
}
