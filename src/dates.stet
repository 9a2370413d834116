// Reading the dates that people enter.
import calls
import time { Date }
import ../share/days { Day, days_ahead, days_back, with_year }

// Refuses a date that's too far from today, with a message at the form's `field`.
pub fn near_today(date: Date, today: Day, field: Str) -> Day {
  (day, earliest, latest) = (date.day_number(), today - days_back, today + days_ahead)
  if earliest <= day <= latest { return day }
  fail calls.invalid(
    "Choose a day from {with_year(earliest)} to {with_year(latest)}.",
    field: field,
  )
}
