// When a part was out of the water, which is when it doesn't wear.
import time { Date }

// A stay in the store or as scrap. The part is ashore on `from`, and afloat on `until`.
pub data Stay { from: Date, until: Date } where from.day_number() < until.day_number()

// They're oldest first, and no day is in two of them.
pub type Stays = List<Stay>
  where every i in 1..it.size { it[i - 1].until.day_number() <= it[i].from.day_number() }

// What's saved with a part. `since` is the first day of a stay that hasn't ended.
pub data TimeAshore { past: Stays = [], since: Date? = none }

pub fn TimeAshore.after_move(self, is_fitted: Bool, today: Date) -> TimeAshore {
  if is_fitted { return TimeAshore { past: @ended_on(today) } }
  TimeAshore { ..self, since: @since else today }
}

// The stays as they stand today. Every day from today on is afloat, even if the server's clock or
// time zone has been set back since a move.
pub fn TimeAshore.stays(self, today: Date) -> Stays {
  begun = @ended_on(today).filter(it => it.from.day_number() < today.day_number())
  begun.map(it => if it.until.day_number() <= today.day_number() {
    it
  } else {
    Stay { ..it, until: today }
  })
}

fn TimeAshore.ended_on(self, until: Date) -> Stays {
  var from = @since else return @past
  if @past.last() is some(last) and from.day_number() < last.until.day_number() {
    from = last.until
  }

  if from.day_number() < until.day_number() { @past + [Stay { from, until }] } else { @past }
}

// It's 0 unless `to` is after `from`.
pub fn days_afloat(stays: Stays, from: Date, to: Date) -> Int {
  max(0, to.day_number() - from.day_number()) - days_ashore(stays, from, to)
}

pub fn days_ashore(stays: [Stay], from: Date, to: Date) -> Int {
  stays.sum(it => it.days_within(from, to))
}

fn Stay.days_within(self, from: Date, to: Date) -> Int {
  max(0, min(@until.day_number(), to.day_number()) - max(@from.day_number(), from.day_number()))
}

// The number of the last day that's no more than this many days afloat after `from`.
pub fn last_day_within(stays: Stays, from: Date, days: Int) -> Int {
  require days >= 0

  var last = from.day_number() + days
  for stay in stays {
    if stay.from.day_number() <= last { last += stay.days_within(from, stay.until) }
  }

  last
}
