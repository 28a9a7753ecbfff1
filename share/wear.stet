// Projects a part's wear. The server judges parts with this, and the page draws their charts and
// previews a change with it, so the two agree. It's all in whole days and tenths of a millimeter,
// so no rounding can change a verdict.
import time { Date }
import ./afloat { Stays, count_afloat, days_afloat }
import ./dates
import ./gear { Millimeters, Spec, Thickness }

pub data Measurement { day: Date, thickness: Thickness }

pub fn Measurement.text(self) -> Text { "{@thickness} mm on {dates.spelled(@day)}" }

// A part has up to two lines. The last two inspections show a sudden turn for the worse, and the
// steady line keeps the wear that a repeated reading, a thicker one or time ashore would hide.
pub type Basis = last_two | steady

pub const days_for_a_steady_line = 90

// The line through two of a part's inspections. It leaves out the days of `stays`, which only a
// steady line has.
pub data Trend { basis: Basis, earlier: Measurement, latest: Measurement, stays: Stays = [] }
  where days_afloat(stays, earlier.day, latest.day) > 0

// Returns the last inspection before the day with this number. A day's measurements are one
// inspection, and the thinnest counts.
fn inspection_before(measurements: [Measurement], limit: Int) -> Measurement? {
  claim if result is some(found) {
    measurements.has(found) and found.day.day_number() < limit and every other in measurements {
      other.day.day_number() >= limit or counts_over(found, other)
    }
  } else {
    every other in measurements { other.day.day_number() >= limit }
  }

  measurements
    .filter(it => it.day.day_number() < limit)
    .min_by(it => (-it.day.day_number(), it.thickness.units))
}

spec fn counts_over(one: Measurement, other: Measurement) -> Bool {
  other.day.day_number() < one.day.day_number()
    or (other.day.day_number() == one.day.day_number() and one.thickness <= other.thickness)
}

pub fn last_inspection(measurements: [Measurement]) -> Measurement? {
  inspection_before(measurements, Int.max_value())
}

// Of several that are equally thin, it's the latest.
pub fn thinnest_inspection(measurements: [Measurement]) -> Measurement? {
  claim if result is some(found) {
    measurements.has(found) and is_thinnest(measurements, found)
  } else {
    measurements.is_empty()
  }

  measurements.min_by(it => (it.thickness.units, -it.day.day_number()))
}

// Every inspection, oldest first.
pub fn inspections(measurements: [Measurement]) -> List<Measurement> {
  claim are_inspections(result, measurements)
  claim every i in 1..result.size { result[i - 1].day.day_number() < result[i].day.day_number() }

  var found = List<Measurement>()
  in_order = measurements.sorted_by(it => (it.day.day_number(), it.thickness.units))
  for at, next in in_order {
    invariant every it in found { in_order[..at].has(it) }
    invariant every i in 0..at {
      any it in found { stands_for(it, in_order[i]) }
    }

    invariant every i in 1..found.size { found[i - 1].day.day_number() < found[i].day.day_number() }

    if found.last()?.day != next.day { found.push(next) }
    prove stands_for(found[found.size - 1], next)
  }

  found
}

// Whether `found` has the thinnest of each day's measurements, and none that wasn't taken.
spec fn are_inspections(found: [Measurement], measurements: [Measurement]) -> Bool {
  (every it in found { measurements.has(it) }) and every taken in measurements {
    any it in found { stands_for(it, taken) }
  }
}

spec fn stands_for(inspection: Measurement, taken: Measurement) -> Bool {
  inspection.day.day_number() == taken.day.day_number() and inspection.thickness <= taken.thickness
}

// The page and the work list are only given a part's inspections, and judge it by those.
pub proof fn inspections_are_enough(
  measurements: [Measurement],
  stays: Stays,
  spec: Spec,
  measure_from: Date?,
  next_lift: Date,
  today: Date,
) {
  claim verdict(inspections(measurements), stays, spec, measure_from, next_lift, today)
    == verdict(measurements, stays, spec, measure_from, next_lift, today)

  found = inspections(measurements)
  prove is_worn_out(found, spec.discard) == is_worn_out(measurements, spec.discard)
  same_inspection_before(found, measurements, Int.max_value())
  if last_inspection(measurements) is some(latest) {
    same_inspection_before(found, measurements, latest.day.day_number())
  }

  prove last_two_line(found) == last_two_line(measurements)
  same_steady_line(found, measurements, stays)
  prove is_near_discard(found, spec) == is_near_discard(measurements, spec)
  prove is_unmeasured(found, measure_from) == is_unmeasured(measurements, measure_from)
}

proof fn same_steady_line(found: [Measurement], measurements: [Measurement], stays: Stays) {
  require are_inspections(found, measurements)
  claim steady_line(found, stays) == steady_line(measurements, stays)

  prove thinnest_inspection(found) == thinnest_inspection(measurements)
}

proof fn same_inspection_before(found: [Measurement], measurements: [Measurement], limit: Int) {
  require are_inspections(found, measurements)
  claim inspection_before(found, limit) == inspection_before(measurements, limit)
}

// It's none until the part has been inspected on two days.
pub fn last_two_line(measurements: [Measurement]) -> Trend? {
  claim every earlier in measurements {
    every latest in measurements {
      if are_last_two(measurements, earlier, latest) {
        result is some(line) and is_same(line.earlier, earlier) and is_same(line.latest, latest)
      }
    }
  }

  latest = try last_inspection(measurements)
  earlier = try inspection_before(measurements, latest.day.day_number())
  Trend { basis: :last_two, earlier, latest }
}

// The line to the thinnest inspection, from the last one that's long enough before it.
pub fn steady_line(measurements: [Measurement], stays: Stays) -> Trend? {
  claim if result is some(line) {
    line.stays == stays
      and measurements.has(line.earlier)
      and measurements.has(line.latest)
      and are_steady_ends(measurements, stays, line.earlier, line.latest)
  }

  claim every earlier in measurements {
    every thinnest in measurements {
      if are_steady_ends(measurements, stays, earlier, thinnest) {
        result is some(line) and is_same(line.earlier, earlier) and is_same(line.latest, thinnest)
      }
    }
  }

  latest = try thinnest_inspection(measurements)
  earlier = try last_inspection(measurements.filter(it => {
    days_afloat(stays, it.day, latest.day) >= days_for_a_steady_line
  }))

  Trend { basis: :steady, earlier, latest, stays }
}

// The line that the screens show: whichever runs out first, or the last two inspections on a tie.
pub fn projection(measurements: [Measurement], stays: Stays, discard: Thickness) -> Trend? {
  last_two = try last_two_line(measurements)
  steady = steady_line(measurements, stays) else return last_two
  if steady.last_day(discard) < last_two.last_day(discard) { steady } else { last_two }
}

spec fn is_same(one: Measurement, other: Measurement) -> Bool {
  one.day.day_number() == other.day.day_number() and one.thickness == other.thickness
}

pub fn Trend.days(self) -> Int { days_afloat(@stays, @earlier.day, @latest.day) }

// Steel doesn't grow back, so a part that reads thicker than before has lost nothing.
pub fn Trend.loss(self) -> Millimeters {
  Millimeters.units(max(0, @earlier.thickness.units - @latest.thickness.units))
}

// The projected thickness, rounded down. For a day that isn't after `latest`, it's what was
// measured then.
pub fn Trend.thickness_on(self, day: Date) -> Millimeters {
  claim never panics

  days_ahead = days_afloat(@stays, @latest.day, day)
  worn = (@loss().units * days_ahead).ceil_div(@days())
  Millimeters.units(max(0, @latest.thickness.units - worn))
}

// The last day on which the part isn't below `discard`. It's none if the part is below it already,
// or won't be within the calendar's range, as when it isn't wearing.
pub fn Trend.good_until(self, discard: Thickness) -> Date? {
  if @latest.thickness < discard or @loss() == 0 { return none }
  @latest.day.plus_days(@last_day(discard) - @latest.day.day_number())
}

// The number of the last day on which the line isn't below `least`. One that's too thin at `latest`
// has run out by then.
fn Trend.last_day(self, least: Millimeters) -> Int {
  // The date that's shown for a part agrees with its projected thickness, to the day.
  claim if 0 < least <= @latest.thickness {
    every day: Date {
      (@thickness_on(day) >= least) == (day.day_number() <= result)
    }
  }

  if @latest.thickness < least { return @latest.day.day_number() - 1 }
  if @loss() == 0 { return Int.max_value() }
  days_left = (@latest.thickness.units - least.units) * @days() / @loss().units
  afloat.last_day_within(@stays, @latest.day, days_left)
}

// The days on which a chart's line starts, bends and ends. It's level during each stay, and it ends
// before `limit` if it reaches nothing, so that it has the right slope.
pub fn Trend.corners(self, limit: Date) -> List<Date> {
  end = Date.from_day_number(min(@last_day(0), limit.day_number()))
  bends = @stays.flat_map(it => [it.from, it.until]).filter(day => @latest.day < day < end)
  [@latest.day] + bends + [end]
}

// The day that a mooring's parts have to last until. If its lift is overdue, they're still wearing.
pub fn horizon(next_lift: Date, today: Date) -> Date {
  if next_lift.day_number() < today.day_number() { today } else { next_lift }
}

pub type Verdict =
  | worn_out      // It has been measured below its discard thickness.
  | wont_last     // It's projected to fall below that before the next lift.
  | near_discard  // It has no steady line, and a quarter or less of its allowance for wear is left.
  | unmeasured    // It isn't marked, but has no reading from a lift that it was signed off in.
  | unprojected   // It isn't marked, but has no steady line.
  | sound

// Whether the part is marked for replacement.
pub fn Verdict.is_marked(self) -> Bool { self is :worn_out | :wont_last | :near_discard }

pub fn is_worn_out(measurements: [Measurement], discard: Thickness) -> Bool {
  measurements.any(it => it.thickness < discard)
}

pub fn is_measured_since(measurements: [Measurement], day: Date) -> Bool {
  measurements.any(it => it.day.day_number() >= day.day_number())
}

// `measure_from` is the day of the latest raising that the part was signed off in, if there's been
// one.
pub fn is_unmeasured(measurements: [Measurement], measure_from: Date?) -> Bool {
  measure_from is some(day) and not is_measured_since(measurements, day)
}

fn is_near_discard(measurements: [Measurement], spec: Spec) -> Bool {
  allowance = spec.size.units - spec.discard.units
  measurements.any(it => (it.thickness.units - spec.discard.units) * 4 <= allowance)
}

pub fn verdict(
  measurements: [Measurement],
  stays: Stays,
  spec: Spec,
  measure_from: Date?,
  next_lift: Date,
  today: Date,
) -> Verdict {
  spec is_measured_thin = any it in measurements { it.thickness < spec.discard }
  spec falls = last_two_fall_below(measurements, spec.discard, next_lift)
    or last_two_fall_below(measurements, spec.discard, today)
    or steady_line_falls_below(measurements, stays, spec.discard, next_lift)
    or steady_line_falls_below(measurements, stays, spec.discard, today)
  spec has_steady_line = any earlier in measurements {
    any thinnest in measurements { are_steady_ends(measurements, stays, earlier, thinnest) }
  }

  spec is_in_last_quarter = any it in measurements {
    4 * it.thickness.units <= spec.size.units + 3 * spec.discard.units
  }

  spec was_missed = measure_from is some(raised_on)
    and every it in measurements { it.day.day_number() < raised_on.day_number() }

  claim (result is :worn_out) == is_measured_thin
  claim (result is :wont_last) == (not is_measured_thin and falls)
  claim if not is_measured_thin and not falls {
    result
      == if is_in_last_quarter and not has_steady_line {
        Verdict.near_discard
      } else if was_missed {
        Verdict.unmeasured
      } else if has_steady_line {
        Verdict.sound
      } else {
        Verdict.unprojected
      }
  }

  // No later reading or odd date can pass a part that's been measured too thin. None is projected
  // on less than two days' readings, or called sound before it's been watched for 90 days.
  claim if is_measured_thin { result.is_marked() }
  claim if result is :sound | :wont_last {
    any one in measurements {
      any other in measurements { one.day != other.day }
    }
  }

  claim if result is :sound {
    any one in measurements {
      any other in measurements { one.day.day_number() + 90 <= other.day.day_number() }
    }
  }

  discard = spec.discard
  if is_worn_out(measurements, discard) { return :worn_out }
  if last_two_line(measurements)?.falls_below(discard, next_lift, today) == true {
    return :wont_last
  }

  steady = steady_line(measurements, stays)
  if steady?.falls_below(discard, next_lift, today) == true { return :wont_last }
  if steady is none and is_near_discard(measurements, spec) { return :near_discard }
  if is_unmeasured(measurements, measure_from) { return :unmeasured }
  if steady is none { :unprojected } else { :sound }
}

fn Trend.falls_below(self, discard: Thickness, next_lift: Date, today: Date) -> Bool {
  require @latest.thickness >= discard
  claim result
    == (is_below_afloat(@earlier, @latest, @stays, discard, next_lift)
      or is_below_afloat(@earlier, @latest, @stays, discard, today))

  claim if @stays.is_empty() {
    result
      == (is_below_on(@earlier, @latest, discard, next_lift)
        or is_below_on(@earlier, @latest, discard, today))
  }

  claim result == (@last_day(discard) < max(next_lift.day_number(), today.day_number()))

  proof rounding_is_harmless(self, discard, next_lift)
  proof rounding_is_harmless(self, discard, today)
  @thickness_on(horizon(next_lift, today)) < discard
}

proof fn rounding_is_harmless(line: Trend, discard: Thickness, day: Date) {
  require line.latest.thickness >= discard

  spec is_below = line.thickness_on(day) < discard
  claim is_below == is_below_afloat(line.earlier, line.latest, line.stays, discard, day)
  claim if line.stays.is_empty() {
    is_below == is_below_on(line.earlier, line.latest, discard, day)
  }

  claim is_below == (line.last_day(discard) < day.day_number())
}

// Nobody is shown a "Good until" that disagrees with the verdict beside it.
pub proof fn good_until_agrees(
  measurements: [Measurement],
  stays: Stays,
  spec: Spec,
  measure_from: Date?,
  next_lift: Date,
  today: Date,
) {
  require not is_worn_out(measurements, spec.discard)
  claim (verdict(measurements, stays, spec, measure_from, next_lift, today) is :wont_last)
    == (projection(measurements, stays, spec.discard)?.good_until(spec.discard) is some(day)
      and day.day_number() < max(next_lift.day_number(), today.day_number()))

  prove if steady_line(measurements, stays) is not none { last_two_line(measurements) is not none }

  if projection(measurements, stays, spec.discard) is some(line) {
    prove line.latest.thickness >= spec.discard
    rounding_is_harmless(line, spec.discard, line.latest.day)
    prove line.last_day(spec.discard) >= line.latest.day.day_number()
    prove (verdict(measurements, stays, spec, measure_from, next_lift, today) is :wont_last)
      == (line.last_day(spec.discard) < max(next_lift.day_number(), today.day_number()))
  }
}

// Steel doesn't grow back, so a later reading that's thicker never clears the steady line's mark.
pub proof fn thicker_reading_clears_nothing(
  measurements: [Measurement],
  thicker: Measurement,
  stays: Stays,
  discard: Thickness,
  day: Date,
) {
  require every it in measurements { it.day.day_number() <= thicker.day.day_number() }
  require any it in measurements { it.thickness < thicker.thickness }
  claim if steady_line_falls_below(measurements, stays, discard, day) {
    steady_line_falls_below(measurements + [thicker], stays, discard, day)
  }
}

pub spec fn last_two_fall_below(
  measurements: [Measurement],
  discard: Thickness,
  day: Date,
) -> Bool {
  any earlier in measurements {
    any latest in measurements {
      are_last_two(measurements, earlier, latest) and is_below_on(earlier, latest, discard, day)
    }
  }
}

pub spec fn steady_line_falls_below(
  measurements: [Measurement],
  stays: Stays,
  discard: Thickness,
  day: Date,
) -> Bool {
  any earlier in measurements {
    any thinnest in measurements {
      are_steady_ends(measurements, stays, earlier, thinnest)
        and is_below_afloat(earlier, thinnest, stays, discard, day)
    }
  }
}

spec fn are_steady_ends(
  measurements: [Measurement],
  stays: Stays,
  earlier: Measurement,
  thinnest: Measurement,
) -> Bool {
  end = thinnest.day.day_number()
  is_thinnest(measurements, thinnest)
    and count_afloat(stays, earlier.day.day_number(), end) >= 90
    and every other in measurements {
      count_afloat(stays, other.day.day_number(), end) < 90 or counts_over(earlier, other)
    }
}

spec fn is_thinnest(measurements: [Measurement], found: Measurement) -> Bool {
  every other in measurements {
    found.thickness < other.thickness
      or (found.thickness == other.thickness and other.day.day_number() <= found.day.day_number())
  }
}

spec fn are_last_two(
  measurements: [Measurement],
  earlier: Measurement,
  latest: Measurement,
) -> Bool {
  earlier.day.day_number() < latest.day.day_number() and every other in measurements {
    counts_over(latest, other)
      and (other.day.day_number() == latest.day.day_number() or counts_over(earlier, other))
  }
}

// Whether the exact line is below `discard` on a day after the last inspection. Both sides are
// multiplied by the days between the inspections, so that nothing is divided.
spec fn is_below_on(
  earlier: Measurement,
  latest: Measurement,
  discard: Thickness,
  day: Date,
) -> Bool {
  between = latest.day.day_number() - earlier.day.day_number()
  ahead = day.day_number() - latest.day.day_number()
  lost = earlier.thickness.units - latest.thickness.units
  ahead > 0 and latest.thickness.units * between - lost * ahead < discard.units * between
}

// The same, counting only days afloat.
spec fn is_below_afloat(
  earlier: Measurement,
  latest: Measurement,
  stays: Stays,
  discard: Thickness,
  day: Date,
) -> Bool {
  between = count_afloat(stays, earlier.day.day_number(), latest.day.day_number())
  ahead = count_afloat(stays, latest.day.day_number(), day.day_number())
  lost = earlier.thickness.units - latest.thickness.units
  latest.thickness.units * between - lost * ahead < discard.units * between
}
