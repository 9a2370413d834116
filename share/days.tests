// Counts from Monday 1 March 2027, when every scene starts. So `march(0)` is 28 February.
pub fn march(day_of_month: Int) -> Day { 20_877 + day_of_month }

test "a day is written with its weekday" {
  expect short(march(1)) == "Mon 1 Mar" and long(march(0)) == "Sunday 28 February"
  expect with_year(march(32)) == "1 Apr 2027"
}

test "a day ends at midnight in Kenya" {
  expect today_at(time.parse("2027-03-01T20:59:59Z") else never) == march(1)
  expect today_at(time.parse("2027-03-01T21:00:00Z") else never) == march(2)
}
