// Which stops meet a group, and how long it waits between them.
import ./days { Day }
import ./itinerary { Itinerary }
import ./route { Stop }

// A visit counts only when the library and the group are at the same place on the same day.
pub fn meets(stop: Stop, itinerary: Itinerary) -> Bool {
  claim result == any stay in itinerary.stays {
    stay.place_id == stop.place_id and stay.first_day <= stop.day and stop.day <= stay.last_day
  }

  itinerary.stays.any(stay => stay.has_day(stop.day) and stay.place_id == stop.place_id)
}

pub fn visits_to(itinerary: Itinerary, stops: [Stop]) -> List<Stop> {
  claim every stop in result { stops.has(stop) and meets(stop, itinerary) }
  claim every stop in stops {
    if meets(stop, itinerary) { result.has(stop) }
  }

  stops.filter(stop => meets(stop, itinerary))
}

// The time from one visit to the next. An open wait has no visit to end it, so it's counted to the
// end of the plan, and may well be longer.
pub data Wait { from: Day, until: Day, is_open: Bool = false }

pub fn Wait.days(self) -> Int { @until - @from }

// Returns the wait that a group is in today, and then each later one. Only the last is open.
// `visit_days` are in order, and those up to `waiting_since` make no difference.
pub fn waits(waiting_since: Day, visit_days: [Day], today: Day, plan_end: Day) -> List<Wait> {
  claim result.size >= 1 and result[result.size - 1].is_open
  claim every i in 1..result.size { result[i].from == result[i - 1].until }

  // Nobody's wait is made to look shorter by a visit that isn't in the plan.
  claim result[0].from == waiting_since
    or (visit_days.has(result[0].from) and result[0].from <= today)
  claim every i in 0..(result.size - 1) {
    not result[i].is_open and visit_days.has(result[i].until)
  }

  var found = List<Wait>(), from = waiting_since
  for day in visit_days {
    if day <= from { continue }
    if day > today { found.push(Wait { from, until: day }) }
    from = day
  }

  found.push(Wait { from, until: max(from, plan_end), is_open: true })
  found
}

// Of two that are as long, the open one is worse.
pub fn longest(all_waits: [Wait]) -> Wait {
  require not all_waits.is_empty()
  claim all_waits.has(result) and every wait in all_waits { wait.days() <= result.days() }

  all_waits.max_by(wait => 2 * wait.days() + if wait.is_open { 1 } else { 0 }) else never
}

// How many days a group may miss a stop by, and still be told of it.
const near_miss_days = 7

// Whether the library is at one of the group's places just before it comes, or just after it
// leaves.
pub fn just_misses(stop: Stop, itinerary: Itinerary) -> Bool {
  not meets(stop, itinerary) and itinerary.stays.any(stay => {
    stay.place_id == stop.place_id
      and stay.first_day - near_miss_days <= stop.day <= stay.last_day + near_miss_days
  })
}
