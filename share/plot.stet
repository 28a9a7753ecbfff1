// Lays out the chart of a part's wear. Positions are percentages of the plot's width and height,
// from its top left corner, so the chart can be any size while its labels stay legible.
import time { Date }
import ./afloat { Stays }
import ./dates
import ./gear { Millimeters, Spec }
import ./wear { Measurement }

pub data Point { x: F64, y: F64 }
pub data Tick { label: Text, at: F64 }

pub type Plot { first_day: Int, last_day: Int, low: Int, high: Int }
  where first_day < last_day and low < high

// It has room for every inspection, today and the day that the part has to last until. The
// thicknesses run from the part's size to below its discard thickness.
pub fn Plot.new(
  spec: Spec,
  inspections: [Measurement],
  stays: Stays,
  today: Date,
  until: Date,
) -> Plot {
  days = inspections.map(it => it.day.day_number()) + [today.day_number(), until.day_number()]
  (first, last) = (days.min() else never, days.max() else never)
  margin = max(20, (last - first) / 16)

  var tenths = inspections.map(it => it.thickness.units) + [spec.size.units, spec.discard.units]
  if wear.projection(inspections, stays, spec.discard) is some(line) {
    tenths.push(line.thickness_on(until).units)
  }

  (thinnest, thickest) = (tenths.min() else never, tenths.max() else never)
  room = max(2, (thickest - thinnest) / 8)

  Plot {
    first_day: first - margin,
    last_day: last + margin,
    low: max(0, thinnest - 2 * room),
    high: thickest + room,
  }
}

pub fn Plot.x(self, day: Date) -> F64 {
  percent(day.day_number() - @first_day, @last_day - @first_day)
}

pub fn Plot.y(self, thickness: Millimeters) -> F64 {
  percent(@high - thickness.units, @high - @low)
}

pub fn Plot.point(self, day: Date, thickness: Millimeters) -> Point {
  Point { x: @x(day), y: @y(thickness) }
}

// It's rounded to a hundredth, which is finer than a screen can show.
fn percent(part: Int, whole: Int) -> F64 { (F64(part) * 10_000.0 / F64(whole)).round() / 100.0 }

// Up to about six round thicknesses.
pub fn Plot.thickness_ticks(self) -> List<Tick> {
  step = [5, 10, 20, 50, 100, 200].first_where(it => (@high - @low) / it <= 6) else 500
  var ticks = List<Tick>()
  for multiple in @low.ceil_div(step)..=@high / step {
    thickness = Millimeters.units(multiple * step)
    ticks.push(Tick { label: thickness.text(), at: @y(thickness) })
  }

  ticks
}

// The first days of up to about six months or years.
pub fn Plot.date_ticks(self) -> List<Tick> {
  (first, last) = (Date.from_day_number(@first_day), Date.from_day_number(@last_day))
  step = [1, 3, 6, 12, 24, 60].first_where(it => first.months_until(last) / it <= 6) else 120
  var ticks = List<Tick>()
  for month in first.year_month().through(last.year_month()) {
    day = month.first_day()
    if day < first or (month.year * 12 + month.month - 1) % step != 0 { continue }
    label = if month.month == 1 { "{month.year}" } else { dates.short_month(day) }
    ticks.push(Tick { label, at: @x(day) })
  }

  ticks
}
