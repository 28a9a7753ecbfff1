// Dates in words. The server writes them into the logbook, so they don't depend on the reader.
import time { Date }

// As in "Mar 4, 2027".
pub fn spelled(day: Date) -> Text { "{short_month(day)} {day.day}, {day.year}" }

pub fn short_month(day: Date) -> Text { time.month_names[day.month - 1].first_bytes(3) }

// As in "in 12 days" or "3 months ago".
pub fn from_today(day: Date, today: Date) -> Text {
  days = time.days_between(today, day)
  months = today.months_until(day).abs()
  length = if months < 2 {
    days.abs().with_noun("day", "days")
  } else if months < 24 {
    "{months} months"
  } else {
    "{months / 12} years"
  }

  if days == 0 { "today" } else if days > 0 { "in {length}" } else { "{length} ago" }
}

test "a date is given in days, months or years from today" {
  today = Date { year: 2027, month: 3, day: 1 }
  words =
    [0, 1, -45, 61, -400, 1100].map(days => from_today(today.plus_days(days) else today, today))
  expect words == ["today", "in 1 day", "45 days ago", "in 2 months", "13 months ago", "in 3 years"]
  expect spelled(today) == "Mar 1, 2027"
}
