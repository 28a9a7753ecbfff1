fn date(text: Str) -> Date { Date.parse(text) else panic("that isn't a date") }

fn on(day: Str, thickness: Thickness) -> Measurement { Measurement { day: date(day), thickness } }

fn judge(measurements: [Measurement], discard: Thickness, lift: Str) -> Verdict {
  chain = Spec { kind: :chain, size: 19.0, discard }
  verdict(measurements, [], chain, none, date(lift), today: date("2027-03-01"))
}

// It loses 1 mm in 100 days, so it reaches 14 mm on July 20, 200 days after its last inspection.
fn steady() -> List<Measurement> { [on("2026-09-23", 17.0), on("2027-01-01", 16.0)] }

test "a part is marked from the first day on which it would be below its discard thickness" {
  expect judge(steady(), 14.0, "2027-07-20") is :sound
  expect judge(steady(), 14.0, "2027-07-21") is :wont_last
  line = last_two_line(steady()) else panic("it has two inspections")
  expect line.good_until(14.0) == date("2027-07-20")
  expect line.thickness_on(date("2027-07-20")) == 14.0
  expect line.thickness_on(date("2027-07-21")) == 13.9
  expect line.thickness_on(date("9999-12-31")) == 0
}

test "one line runs through the last two inspections, in whatever order they were entered" {
  measurements = [on("2027-01-01", 16.0), on("2020-01-01", 17.1), on("2026-09-23", 17.0)]
  expect last_two_line(measurements) == last_two_line(steady())
}

test "a day's readings are one inspection, and the thinnest counts" {
  measurements = [on("2027-01-01", 16.5), on("2026-09-23", 17.2)] + steady()
  expect inspections(measurements) == steady()
  expect last_two_line(measurements) == last_two_line(steady())
}

test "a part with fewer than two inspections isn't projected" {
  expect judge([], 14.0, "2027-06-01") is :unprojected
  expect judge([on("2027-01-01", 16.0), on("2027-01-01", 15.3)], 14.0, "2027-06-01") is :unprojected
  expect judge([on("2027-01-01", 16.0), on("2027-01-01", 14.0)], 14.0, "2027-06-01")
    is :near_discard
}

test "a part that has been measured too thin stays marked" {
  expect judge([on("2027-01-01", 13.9)], 14.0, "2027-06-01") is :worn_out
  expect judge([on("2025-01-01", 13.9)] + steady(), 14.0, "2027-06-01") is :worn_out
}

test "a part that reads thicker than before is projected to stay as it is" {
  line = last_two_line([on("2026-01-01", 15.0), on("2027-01-01", 15.4)]) else panic("it has two")
  expect line.thickness_on(date("2030-01-01")) == 15.4 and line.good_until(14.0) is none
}

test "if the lift is overdue, a part is projected to today" {
  expect judge(steady(), 15.5, "2027-01-10") is :wont_last
  expect judge(steady(), 15.4, "2027-01-10") is :sound
}

test "the trend runs through the last two of the inspections that are charted" (
  readings: List<(u8, u8)>,
) {
  measurements = readings.map(((day, tenths)) => Measurement {
    day: Date.from_day_number(20_000 + Int(day) % 8),
    thickness: Millimeters.units(100 + Int(tenths)),
  })

  match inspections(measurements) {
    [.., earlier, latest] => expect last_two_line(measurements)
      == Trend { basis: :last_two, earlier, latest }
    else => expect last_two_line(measurements) is none
  }
}

test "the screens follow the line that runs out first, and the last two inspections on a tie" {
  // The steady line runs from September 23 throughout, and runs out on July 20.
  for (halfway, basis, last_day) in [
    (Thickness(16.4), Basis.steady, "2027-07-20"),
    (16.5, :last_two, "2027-07-20"),
    (16.6, :last_two, "2027-06-16"),
  ] {
    line = projection(steady() + [on("2026-11-12", halfway)], [], 14.0)
    expect line?.basis == basis and line?.good_until(14.0) == date(last_day)
  }
}
