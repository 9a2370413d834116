import ./itinerary { stay_at }
import ./route { stop_at }

fn korr_then_kargi() -> Itinerary {
  Itinerary { stays: [stay_at("korr", 10, 14), stay_at("kargi", 15, 20)] }
}

test "a stop meets a group from its first day at that place to its last" {
  expect meets(stop_at("korr", each(10, 12, 14)), korr_then_kargi())
  expect not meets(stop_at("korr", each(9, 15)), korr_then_kargi())
  expect not meets(stop_at("kargi", 12), korr_then_kargi())
}

test "a near miss is at the same place, within a week" {
  expect just_misses(stop_at("korr", each(3, 9, 15, 21)), korr_then_kargi())
  expect not just_misses(stop_at("korr", each(2, 12, 22)), korr_then_kargi())
  expect not just_misses(stop_at("maikona", 15), korr_then_kargi())
}

test "waits run from the last visit, through each one that's planned, to the end of the plan" {
  found = waits(0, [4, 8, 15, 40], 10, 45)
  expect found.map(wait => wait.days()) == [7, 25, 5]
  expect longest(found) == Wait { from: 15, until: 40 }
}

test "a visit today ends a wait, and a group that has none has waited since it joined" {
  expect waits(0, [10], 10, 10) == [Wait { from: 10, until: 10, is_open: true }]
  expect waits(3, [], 10, 30) == [Wait { from: 3, until: 30, is_open: true }]
  expect waits(3, [1], 10, 30) == waits(3, [], 10, 30)
}

type SmallDay = Int where 0 <= it <= 30

// This counts through the calendar a day at a time.
test "the longest wait is the highest that a count of days without books gets, from today on" (
  days: List<SmallDay>,
  today: SmallDay,
) {
  var count = 0, highest = 0
  for day in 1..=31 {
    count += 1
    if day > today { highest = max(highest, count) }
    if days.any(visit => visit == day) { count = 0 }
  }

  expect longest(waits(0, days.sorted().map(day => Day(day)), today, 31)).days() == highest
}
