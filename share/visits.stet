// Which stops meet a group, and how long it waits between them.
import ./days { Day, with_year }
import ./itinerary { Itinerary }
import ./route { Stop }

// A visit counts only when the library and the group are at the same place on the same day.
pub fn meets(stop: Stop, itinerary: Itinerary) -> Bool {
  claim result == any stay in itinerary.stays {
    stay.place_id == stop.place_id and stay.first_day <= stop.day and stop.day <= stay.last_day
  }

  itinerary.stays.any(stay => stay.has_day(stop.day) and stay.place_id == stop.place_id)
}

pub spec fn has_visit_on(day: Day, itinerary: Itinerary, stops: [Stop]) -> Bool {
  any stop in stops { stop.day == day and meets(stop, itinerary) }
}

pub fn visits_to(itinerary: Itinerary, stops: [Stop]) -> List<Stop> {
  claim every stop in result { stops.has(stop) and meets(stop, itinerary) }
  claim every stop in stops {
    if meets(stop, itinerary) { result.has(stop) }
  }

  claim if route.are_in_order(stops) { route.are_in_order(result) }

  stops.filter(stop => meets(stop, itinerary))
}

pub fn days_met(itinerary: Itinerary, stops: [Stop]) -> List<Day> {
  claim every day: Day {
    result.has(day) == any stop in stops { stop.day == day and meets(stop, itinerary) }
  }

  claim if route.are_in_order(stops) { result.is_sorted() }

  visits_to(itinerary, stops).map(stop => stop.day)
}

// A visit that a group had, and has no longer. It's either *missed*, because the group changed its
// plans, or *called off*, by a delay. It's a pair underneath, since that's how it's saved.
pub type LostVisit = distinct (Day, Text)

pub fn LostVisit.on(day: Day, place_id: Text) -> LostVisit { LostVisit((day, place_id)) }
pub fn LostVisit.day(self) -> Day { @value.0 }
pub fn LostVisit.place_id(self) -> read Text { @value.1 }

// The time from one visit to the next. An open wait has no visit to end it, so it's counted to the
// end of the plan, and may well be longer.
pub data Wait { from: Day, until: Day, is_open: Bool = false }

pub fn Wait.days(self) -> Int {
  claim @from + result == @until

  @until - @from
}

// Only one list of waits fits all of this. None counts a visit that isn't in the plan, or passes
// over one.
pub spec fn are_the_waits(
  found: [Wait],
  waiting_since: Day,
  visit_days: [Day],
  today: Day,
  plan_end: Day,
) -> Bool {
  (some(first), some(last)) = (found.first(), found.last()) else return false
  latest_visit_begins = first.from >= waiting_since
    and (first.from == waiting_since or (visit_days.has(first.from) and first.from <= today))
    and every day in visit_days { day > today or day <= first.from }
  each_ends_at_the_next_visit = every i in 0..(found.size - 1) {
    wait = found[i]
    not wait.is_open
      and visit_days.has(wait.until)
      and wait.until > wait.from
      and found[i + 1].from == wait.until
      and every day in visit_days { day <= wait.from or day >= wait.until }
  }

  none_ends_the_last = last.is_open
    and last.until == max(last.from, plan_end)
    and every day in visit_days { day <= last.from }
  latest_visit_begins and each_ends_at_the_next_visit and none_ends_the_last
}

// Returns the wait that a group is in today, and then each later one. Only the last is open.
// Visits up to `waiting_since` make no difference.
pub fn waits(waiting_since: Day, visit_days: [Day], today: Day, plan_end: Day) -> List<Wait> {
  proved require visit_days.is_sorted()
  claim are_the_waits(result, waiting_since, visit_days, today, plan_end)

  var found = List<Wait>(), from = waiting_since
  for day in visit_days {
    if day <= from { continue }
    if day > today { found.push(Wait { from, until: day }) }
    from = day
  }

  found.push(Wait { from, until: max(from, plan_end), is_open: true })
  found
}

// The day that an open wait is counted to.
pub fn end_of_plan(stops: [Stop], today: Day) -> Day { max(today, stops.last()?.day else today) }

// How far back "Waiting since" may be set.
const oldest_start_days = 730

// Says why a wait can't begin as early as this. A group keeps its saved day, however old that
// grows.
pub fn too_early(waiting_since: Day, saved: Day?, today: Day) -> Text? {
  claim (result is none) == (waiting_since >= today - 730 or saved == waiting_since)

  earliest = today - oldest_start_days
  if waiting_since >= earliest or saved == waiting_since { return none }
  "Choose {with_year(earliest)} or a later day."
}

// Higher is worse. Of two that are as long, that's the open one.
pub fn Wait.severity(self) -> Int {
  2 * @days() + if @is_open { 1 } else { 0 }
}

pub fn longest(all_waits: [Wait]) -> Wait {
  require not all_waits.is_empty()
  claim all_waits.has(result) and every wait in all_waits { wait.days() <= result.days() }
  claim every wait in all_waits {
    if wait.is_open and wait.days() == result.days() { result.is_open }
  }

  all_waits.max_by(wait => wait.severity()) else never
}

// How many days a group may miss a stop by, and still be told of it.
const near_miss_days = 7

// Whether the library is at one of the group's places just before it comes, or just after it
// leaves.
pub fn just_misses(stop: Stop, itinerary: Itinerary) -> Bool {
  not meets(stop, itinerary) and itinerary.stays.any(stay => {
    stay.place_id == stop.place_id
      and stay.first_day - near_miss_days <= stop.day <= stay.last_day + near_miss_days
  })
}
