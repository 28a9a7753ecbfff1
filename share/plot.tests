const chain = Spec { kind: :chain, size: 19.0, discard: 14.0 }

fn day(number: Int) -> Date { Date.from_day_number(20_000 + number) }

test "the axes have round thicknesses, and months or years" {
  inspections = [Measurement { day: day(0), thickness: 18.0 }]
  plot = Plot(chain, inspections, [], day(200), day(500))
  expect plot.thickness_ticks().map(it => it.label)
    == ["13.0", "14.0", "15.0", "16.0", "17.0", "18.0", "19.0"]
  expect plot.date_ticks().map(it => it.label) == ["Oct", "2025", "Apr", "Jul", "Oct", "2026"]
}

test "nothing is drawn outside the plot" (
  readings: List<(u16, u8)>,
  landed: u16,
  today: u16,
  wait: u16,
) {
  inspections = wear.inspections(readings.map(((number, tenths)) => Measurement {
    day: day(number),
    thickness: Millimeters.units(Int(tenths) + 1),
  }))

  until = day(Int(today) + wait)
  stays = afloat.TimeAshore { since: day(landed) }.stays(day(today))
  plot = Plot(chain, inspections, stays, day(today), until)
  var points = inspections.map(it => plot.point(it.day, it.thickness))
  points.push(plot.point(day(today), chain.discard))
  if wear.projection(inspections, stays, chain.discard) is some(line) {
    points.push(plot.point(until, line.thickness_on(until)))
  }

  expect points.all(it => 0.0 <= it.x <= 100.0 and 0.0 <= it.y <= 100.0)
}
