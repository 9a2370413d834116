// Days, and how they're written. The plan counts in days since 1970, so that it can add and
// subtract them, and only forms use dates.
import time { Date }

pub type Day = time.DayNumber

// Kenya is three hours ahead of UTC all year.
pub fn today_at(now: Moment) -> Day {
  spec hours_in_kenya = now.ms().floor_div(3_600_000) + 3
  claim if 0 <= hours_in_kenya < 24 * 2_000_000 { result == hours_in_kenya / 24 }

  time.date(now + 3h).day_number()
}

pub fn date_of(day: Day) -> Date { Date.from_day_number(day) }

pub fn monday_of(day: Day) -> Day { date_of(day).monday().day_number() }

pub fn in_days(count: Int) -> Text { count.with_noun("day", "days") }

const weekday_names: [Str; 7] = [
  "Monday", "Tuesday", "Wednesday", "Thursday", "Friday", "Saturday", "Sunday",
]

pub fn weekday_name(day: Day) -> Str { weekday_names[date_of(day).weekday() - 1] }
pub fn month_name(day: Day) -> Str { time.month_names[date_of(day).month - 1] }

// The server's refusals name days too, so both sides use these in place of the page's `locale`.
pub fn day_and_month(day: Day) -> Text { "{date_of(day).day} {month_name(day).first_bytes(3)}" }
pub fn short(day: Day) -> Text { "{weekday_name(day).first_bytes(3)} {day_and_month(day)}" }
pub fn long(day: Day) -> Text { "{weekday_name(day)} {date_of(day).day} {month_name(day)}" }

// The year has four digits, so that 0026 isn't read as 2026.
pub fn with_year(day: Day) -> Text { "{day_and_month(day)} {date_of(day).year.zero_pad(4)}" }

// A wait may have begun years ago, unlike a stay or a stop that's being planned.
pub fn start_of_wait(day: Day, today: Day) -> Text {
  if today - day > 180 { with_year(day) } else { day_and_month(day) }
}

pub fn span(first: Day, last: Day) -> Text {
  if first == last {
    day_and_month(first)
  } else {
    "{day_and_month(first)} – {day_and_month(last)}"
  }
}

// How far from today a stay or a stop may be entered. Together they're less than a year, so a
// mistyped year is always refused.
pub const days_back = 90
pub const days_ahead = 180
