part of sightings

// Two routes that stop at the same places near a group's stays look the same to it, whatever their
// other stops and their notes are.
pub proof fn far_stops_make_no_difference(
  itinerary: Itinerary,
  waiting_since: Day,
  one: [Stop],
  other: [Stop],
  today: Day,
) {
  require route.are_in_order(one) and route.are_in_order(other)
  require has_near_stops(one, other, itinerary) and has_near_stops(other, one, itinerary)
  claim identical(
    of(itinerary, waiting_since, one, today),
    of(itinerary, waiting_since, other, today),
  )

  (met, other_met) = (visits.visits_to(itinerary, one), visits.visits_to(itinerary, other))
  line_up(met, other_met)
  prove identical(met.map(stop => stop.day), other_met.map(stop => stop.day))
  prove identical(with_waits(met, waiting_since), with_waits(other_met, waiting_since))
  line_up(
    one.filter(stop => stop.day >= today and visits.just_misses(stop, itinerary)),
    other.filter(stop => stop.day >= today and visits.just_misses(stop, itinerary)),
  )
}

pub spec fn has_near_stops(stops: [Stop], of_route: [Stop], itinerary: Itinerary) -> Bool {
  every stop in of_route {
    if is_near_a_stay(stop.day, stop.place_id, itinerary) {
      has_stop(stops, stop.day, stop.place_id)
    }
  }
}

proof fn line_up(one: [Stop], other: [Stop]) {
  require route.are_in_order(one) and route.are_in_order(other)
  require every stop in one { has_stop(other, stop.day, stop.place_id) }
  require every stop in other { has_stop(one, stop.day, stop.place_id) }
  claim one.size == other.size
  claim every i, stop in one {
    stop.day == other[i].day and stop.place_id == other[i].place_id
  }

  same_members_sorted(
    one.map(stop => (stop.day, stop.place_id)),
    other.map(stop => (stop.day, stop.place_id)),
    (a, b) => a.0 < b.0,
  )
}
