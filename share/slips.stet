// Readings that are taken for slips of the finger. The server refuses these, and the sheet doesn't
// preview a verdict for them.
import time { Date }
import ./gear { Spec, Thickness }

// A reading that's this old is taken for a mistyped year, which would make wear look slow.
const max_months_old = 360

// Rust and loose tolerances can add a little. Any more is a slip, which would hide the part's wear.
pub fn is_too_thick(thickness: Thickness, spec: Spec) -> Bool {
  thickness.units * 5 > spec.size.units * 6
}

// Why a reading can't be for this day, if it can't.
pub fn in_day(day: Date, today: Date) -> Str? {
  if day > today { return "That day hasn't come yet." }
  if day.months_until(today) >= max_months_old {
    return "That's over 30 years ago. Check the year."
  }

  none
}
