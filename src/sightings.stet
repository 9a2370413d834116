// The part of the route that one group is told of. Any other stop could give away where another
// group will be, and a stop's note could name one.
part proofs/sightings

import ../share/days { Day, days_back }
import ../share/itinerary { Itinerary }
import ../share/route { Stop }
import ../share/visits
import ./access { Pass }
import ./state { State }

// `days_waited` is none for a visit from before the group's wait began. `put_off_from` is
// the day that delays have moved it from, which `marked` fills in.
pub data Visit { key day: Day, place_id: Text, days_waited: Int?, put_off_from: Day? = none }

pub data NearMiss { key day: Day, place_id: Text }

pub data Sightings { waiting_since: Day, visits: List<Visit>, near_misses: List<NearMiss> }

pub fn of(itinerary: Itinerary, waiting_since: Day, stops: [Stop], today: Day) -> Sightings {
  proved require route.are_in_order(stops)

  // They're told of each visit since 90 days ago, and each near miss to come.
  claim every stop in stops {
    is_visit = visits.meets(stop, itinerary)
    is_near = is_near_a_stay(stop.day, stop.place_id, itinerary)
    result.visits.any(it => it.day == stop.day) == (is_visit and stop.day >= today - 90)
      and result.near_misses.any(it => it.day == stop.day)
        == (is_near and not is_visit and stop.day >= today)
  }

  // None is made up, or put at the wrong place.
  claim every visit in result.visits { has_stop(stops, visit.day, visit.place_id) }
  claim every miss in result.near_misses { has_stop(stops, miss.day, miss.place_id) }

  // This follows from those, in the form that the proof of the called-off lines needs.
  claim every stop in stops {
    if stop.day >= today and is_near_a_stay(stop.day, stop.place_id, itinerary) {
      result.has(stop.day, stop.place_id)
    }
  }

  // The page takes the first that isn't past for the next visit.
  claim every i in 1..result.visits.size { result.visits[i - 1].day < result.visits[i].day }

  // They're said to have waited from the same day as the librarian is told.
  claim result.waiting_since
    == visits.waits(waiting_since, visits.days_met(itinerary, stops), today, today)[0].from

  met = visits.visits_to(itinerary, stops)
  missed = stops.filter(stop => stop.day >= today and visits.just_misses(stop, itinerary))
  Sightings {
    waiting_since: visits.waits(waiting_since, met.map(stop => stop.day), today, today)[0].from,
    visits: with_waits(met, waiting_since).filter(visit => visit.day >= today - days_back),
    near_misses: missed.map(stop => NearMiss { day: stop.day, place_id: stop.place_id }),
  }
}

// Adds what delays have saved on each visit's stop, which a route doesn't have.
pub fn marked(take told: Sightings, db: State, pass: Pass) -> Sightings {
  claim identical(result, with_saved_marks(old told, db, pass.group_id()))

  for edit visit in told.visits { visit.put_off_from = pass.put_off_from(db, visit.day) }
  told
}

pub spec fn with_saved_marks(told: Sightings, db: State, group_id: Text) -> Sightings {
  Sightings {
    ..told,
    visits: told.visits.map(it => Visit { ..it, put_off_from: db.put_off_from(group_id, it.day) }),
  }
}

// The day and the place of each stop that the group is told of.
pub fn Sightings.stops(self) -> List<(Day, Text)> {
  claim every day: Day, place_id: Text { result.has((day, place_id)) == @has(day, place_id) }

  @visits.map(it => (it.day, it.place_id)) + @near_misses.map(it => (it.day, it.place_id))
}

pub spec fn Sightings.has(self, day: Day, place_id: Text) -> Bool {
  (any it in @visits { it.day == day and it.place_id == place_id })
    or any it in @near_misses { it.day == day and it.place_id == place_id }
}

pub spec fn is_near_a_stay(day: Day, place_id: Text, itinerary: Itinerary) -> Bool {
  any stay in itinerary.stays {
    stay.place_id == place_id and stay.first_day - 7 <= day <= stay.last_day + 7
  }
}

pub spec fn has_stop(stops: [Stop], day: Day, place_id: Text) -> Bool {
  any stop in stops { stop.day == day and stop.place_id == place_id }
}

fn with_waits(met: [Stop], waiting_since: Day) -> List<Visit> {
  claim result.size == met.size
  claim every i, visit in result {
    (visit.day, visit.place_id) == (met[i].day, met[i].place_id) and visit.put_off_from is none
  }

  claim if route.are_in_order(met) {
    every i, visit in result {
      from = if i == 0 { waiting_since } else { max(waiting_since, met[i - 1].day) }
      if visit.day > from {
        visit.days_waited is some(days) and from + days == visit.day
      } else {
        visit.days_waited is none
      }
    }
  }

  var found = List<Visit>(), previous = waiting_since
  for stop in met {
    days_waited: Int? = if stop.day > previous { stop.day - previous } else { none }
    found.push(Visit { day: stop.day, place_id: stop.place_id, days_waited })
    previous = max(previous, stop.day)
  }

  found
}
