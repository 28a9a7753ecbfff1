// Sums up a whole mooring.
import time { Date }
import ./wear { Verdict }

// The most urgent comes first.
pub table Condition | label: Str          | needs_work: Bool {
  has_marked_parts  | "Replace parts"     | true
  incomplete        | "Part missing"      | true
  on_deck           | "On deck"           | true
  overdue           | "Lift overdue"      | true
  unmeasured        | "Not measured"      | true
  unprojected       | "Can't project yet" | false
  sound             | "Sound"             | false
}

// `verdicts` has one for each position, which is none for a gap.
pub fn of_mooring(
  verdicts: [Verdict?],
  is_on_deck: Bool,
  next_lift: Date,
  today: Date,
) -> Condition {
  spec has_fault = any it in verdicts {
    it is none | some(:worn_out | :wont_last | :near_discard | :unmeasured)
  }

  claim result.needs_work == (has_fault or verdicts.is_empty() or is_on_deck or next_lift < today)

  claim (result is :has_marked_parts)
    == any it in verdicts { it is some(:worn_out | :wont_last | :near_discard) }

  claim (result is :on_deck)
    == (is_on_deck
      and not verdicts.is_empty()
      and every it in verdicts { it is some(:sound | :unprojected | :unmeasured) })

  // Nobody is told that a mooring is sound unless every part of it is known to be.
  claim (result is :sound)
    == (not verdicts.is_empty()
      and not is_on_deck
      and today <= next_lift
      and every it in verdicts { it == Verdict.sound })

  if verdicts.any(it => it?.is_marked() == true) { return :has_marked_parts }
  if verdicts.is_empty() or verdicts.any(it => it is none) { return :incomplete }
  if is_on_deck { return :on_deck }
  if next_lift < today { return :overdue }
  if verdicts.any(it => it == :unmeasured) { return :unmeasured }
  if verdicts.any(it => it == :unprojected) { :unprojected } else { :sound }
}

test "a mooring is summed up by its most urgent trouble" {
  (yesterday, today) =
    (Date { year: 2027, month: 2, day: 28 }, Date { year: 2027, month: 3, day: 1 })
  expect of_mooring([none, Verdict.wont_last], true, yesterday, today) is :has_marked_parts
  expect of_mooring([Verdict.sound, none], true, yesterday, today) is :incomplete
  expect of_mooring([Verdict.unprojected], true, yesterday, today) is :on_deck
  expect of_mooring([Verdict.unprojected], false, yesterday, today) is :overdue
  expect of_mooring([Verdict.unmeasured], false, yesterday, today) is :overdue
  expect of_mooring([Verdict.unprojected, Verdict.unmeasured], false, today, today) is :unmeasured
  expect of_mooring([Verdict.sound], false, today, today) is :sound
}
