// When a part was out of the water, which is when it doesn't wear.
import time { Date }

// A stay in the store or as scrap. The part is ashore on `from`, and afloat on `until`.
pub data Stay { from: Date, until: Date } where from.day_number() < until.day_number()

// They're oldest first, and no day is in two of them.
pub type Stays = List<Stay>
  where every i in 1..it.size { it[i - 1].until.day_number() <= it[i].from.day_number() }

// What's saved with a part. `since` is the first day of a stay that hasn't ended.
pub data TimeAshore { past: Stays = [], since: Date? = none }

pub fn TimeAshore.after_move(self, is_fitted: Bool, today: Date) -> TimeAshore {
  // A move changes no earlier day. From today on, the part is ashore just if it wasn't fitted.
  claim if @has_no_move_after(today) {
    result.has_no_move_after(today) and every day: Int {
      result.covers(day) == if day < today.day_number() { @covers(day) } else { not is_fitted }
    }
  }

  if is_fitted { return TimeAshore { past: @ended_on(today) } }
  TimeAshore { ..self, since: @since else today }
}

// The stays as they stand today. Every day from today on is afloat, even if the server's clock or
// time zone has been set back since a move.
pub fn TimeAshore.stays(self, today: Date) -> Stays {
  claim if @has_no_move_after(today) {
    every day: Int {
      is_ashore(result, day) == (day < today.day_number() and @covers(day))
    }
  }

  claim every stay in result { stay.until.day_number() <= today.day_number() }

  claim never panics

  ended = @ended_on(today)
  var stays = List<Stay>()
  for at, stay in ended {
    invariant stays.size == at
    invariant every i, it in stays {
      it.from == ended[i].from
        and it.until.day_number() == min(ended[i].until.day_number(), today.day_number())
    }

    if stay.from.day_number() >= today.day_number() { break }
    stays.push(
      if stay.until.day_number() <= today.day_number() {
        stay
      } else {
        Stay { ..stay, until: today }
      }
    )
  }

  stays
}

fn TimeAshore.ended_on(self, until: Date) -> Stays {
  var from = @since else return @past
  if @past.last() is some(last) and from.day_number() < last.until.day_number() {
    from = last.until
  }

  if from.day_number() < until.day_number() { @past + [Stay { from, until }] } else { @past }
}

// It's 0 unless `to` is after `from`.
pub fn days_afloat(stays: Stays, from: Date, to: Date) -> Int {
  claim result == count_afloat(stays, from.day_number(), to.day_number())
  claim never panics

  proof overlaps_add_up(stays, from.day_number(), to.day_number())
  max(0, to.day_number() - from.day_number()) - days_ashore(stays, from, to)
}

pub fn days_ashore(stays: Stays, from: Date, to: Date) -> Int {
  claim result == overlap(stays, from.day_number(), to.day_number())
  claim never panics

  var days = 0
  for at, stay in stays {
    invariant days == overlap(stays[..at], from.day_number(), to.day_number())
    invariant days == 0 or 0 < days <= stays[at - 1].until.day_number() - from.day_number()

    days += stay.days_within(from.day_number(), to.day_number())
  }

  days
}

fn Stay.days_within(self, from: Int, to: Int) -> Int {
  max(0, min(@until.day_number(), to) - max(@from.day_number(), from))
}

// The number of the last day that's no more than this many days afloat after `from`.
pub fn last_day_within(stays: Stays, from: Date, days: Int) -> Int {
  require days >= 0
  claim every day: Int {
    (count_afloat(stays, from.day_number(), day) <= days) == (day <= result)
  }

  first = from.day_number()
  var last: Int = first + days
  for at, stay in stays {
    invariant last >= first and last - first - overlap(stays[..at], first, last) == days
    invariant not is_ashore(stays[..at], last)

    proof earlier_stays_have_ended(stays, at)
    if stay.from.day_number() <= last { last += stay.days_within(first, stay.until.day_number()) }
  }

  proof overlaps_add_up(stays, first, last)
  prove count_afloat(stays, first, last + 1) == days + 1
  prove every day: Int { (count_afloat(stays, first, day) <= days) == (day <= last) } by {
    count_grows(stays, first, day, last)
    count_grows(stays, first, last + 1, day)
  }

  last
}

// The rest of this file is what the claims say, and their proofs. Days are given by their numbers.

spec fn is_ashore(stays: [Stay], day: Int) -> Bool {
  any it in stays { it.from.day_number() <= day < it.until.day_number() }
}

// Counts the days one by one.
pub spec fn count_afloat(stays: [Stay], from: Int, to: Int) -> Int {
  claim 0 <= result <= max(0, to - from)
  claim if stays.is_empty() { result == max(0, to - from) }
  decreases max(0, to - from)

  if to <= from { return 0 }
  count_afloat(stays, from, to - 1) + if is_ashore(stays, to - 1) { 0 } else { 1 }
}

// Whether the part is ashore on this day, if it isn't moved again.
spec fn TimeAshore.covers(self, day: Int) -> Bool {
  is_ashore(@past, day) or (@since is some(from) and from.day_number() <= day)
}

// This is only false if the server's date has been set back.
spec fn TimeAshore.has_no_move_after(self, today: Date) -> Bool {
  (@since else today).day_number() <= today.day_number()
    and every it in @past { it.until.day_number() <= (@since else today).day_number() }
}

spec fn overlap(stays: [Stay], from: Int, to: Int) -> Int {
  stays.sum(it => max(0, min(it.until.day_number(), to) - max(it.from.day_number(), from)))
}

proof fn overlaps_add_up(stays: Stays, from: Int, to: Int) {
  claim count_afloat(stays, from, to) == max(0, to - from) - overlap(stays, from, to)
  decreases max(0, to - from)

  if to > from {
    overlaps_add_up(stays, from, to - 1)
    one_more_day(stays, stays.size, from, to - 1)
  }
}

proof fn one_more_day(stays: Stays, count: Int, from: Int, day: Int) {
  require 0 <= count <= stays.size and from <= day
  claim overlap(stays[..count], from, day + 1)
    == overlap(stays[..count], from, day) + if is_ashore(stays[..count], day) { 1 } else { 0 }

  if count > 0 {
    one_more_day(stays, count - 1, from, day)
    earlier_stays_have_ended(stays, count - 1)
  }
}

proof fn earlier_stays_have_ended(stays: Stays, at: Int) {
  require 0 <= at < stays.size
  claim every i in 0..at { stays[i].until.day_number() <= stays[at].from.day_number() }

  if at > 0 { earlier_stays_have_ended(stays, at - 1) }
}

proof fn count_grows(stays: [Stay], from: Int, sooner: Int, later: Int) {
  claim if sooner <= later {
    count_afloat(stays, from, sooner) <= count_afloat(stays, from, later)
  }

  decreases max(0, later - sooner)

  if sooner < later { count_grows(stays, from, sooner, later - 1) }
}
