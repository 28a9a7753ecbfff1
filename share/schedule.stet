// When a mooring is lifted.
import time { Date }

// The months from one lift to the next.
pub type LiftInterval = Int where 1 <= it <= 60, "Enter a whole number of months, from 1 to 60."

// It's the last day of its month if that's too short.
pub fn lift_after(day: Date, interval: LiftInterval) -> Date {
  claim result.year * 12 + result.month == day.year * 12 + day.month + interval
  claim result.day == min(day.day, time.month_length(result.year, result.month))

  day.plus_months(interval) else panic("lifts are within years of today")
}
