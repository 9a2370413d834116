// Counts from Monday 1 March 2027, when every scene starts. So `march(0)` is 28 February.
pub fn march(day_of_month: Int) -> Day { 20_877 + day_of_month }

test "a day is written with its weekday" {
  expect short(march(1)) == "Mon 1 Mar" and long(march(0)) == "Sunday 28 February"
  expect with_year(march(32)) == "1 Apr 2027"
}

test "a wait's first day has its year, in full, once it's over 180 days ago" {
  expect start_of_wait(march(1) - 180, march(1)) == "2 Sep"
  expect start_of_wait(march(1) - 181, march(1)) == "1 Sep 2026"
  mistyped = Date.parse("0026-12-20") else never
  expect start_of_wait(mistyped.day_number(), march(1)) == "20 Dec 0026"
}

test "a day ends at midnight in Kenya" {
  expect today_at(time.parse("2027-03-01T20:59:59Z") else never) == march(1)
  expect today_at(time.parse("2027-03-01T21:00:00Z") else never) == march(2)
}
