fn day(number: Int) -> Date { Date.from_day_number(20_000 + number) }

fn stay(from: Int, until: Int) -> Stay { Stay { from: day(from), until: day(until) } }

// Each move is its day, and whether it fits the part.
fn after(moves: [(Int, Bool)]) -> TimeAshore {
  var ashore = TimeAshore {}
  for (number, is_fitted) in moves { ashore = ashore.after_move(is_fitted, day(number)) }
  ashore
}

test "a stay runs from the first move ashore to the fitting, or to today" {
  ashore = after([(1, false), (3, false), (5, true), (6, true), (8, false)])
  expect ashore.stays(day(8)) == [stay(1, 5)]
  expect ashore.stays(day(10)) == [stay(1, 5), stay(8, 10)]
}

test "nothing is saved for a part that's back the same day, or whose stay was never recorded" {
  expect after([(1, false), (1, true)]) == TimeAshore {}
  expect after([(1, true)]) == TimeAshore {}
}

test "if the date goes back, no day is taken off twice, and none from today on" {
  ashore = after([(1, false), (5, true), (4, false)])
  expect ashore.stays(day(0)) == [] and ashore.stays(day(4)) == [stay(1, 4)]
  expect ashore.stays(day(9)) == [stay(1, 5), stay(5, 9)]
}

test "a part that goes ashore on its last good day is good until it's fitted again" {
  stays: Stays = [stay(-9, 2), stay(5, 10)]
  expect [2, 3, 4].map(it => last_day_within(stays, day(0), it) - 20_000) == [4, 10, 11]
  expect [4, 5, 10, 11].map(it => days_afloat(stays, day(0), day(it))) == [2, 3, 3, 4]
}
