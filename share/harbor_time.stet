// What a page needs to tell the harbor's day by itself, while it has no signal.
import time { Date }

// The server gives its time in steps, so that it needn't send a new one to every page all the time.
pub const step = 10s

// `offset` is how far the harbor's clocks are then ahead of UTC.
pub data ClockChange { at: Moment, offset: time.Seconds }

// `now` is the start of the present step.
pub data HarborTime { now: Moment, offset: time.Seconds, next_change: ClockChange? }

pub fn HarborTime.day_at(self, moment: Moment) -> Date {
  offset = if @next_change is some(change) and change.at <= moment {
    change.offset
  } else {
    @offset
  }

  time.date(moment + offset)
}
