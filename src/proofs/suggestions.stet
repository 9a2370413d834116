// A Plan leaves out old stops and stays. These lemmas show that they make no difference to a
// suggestion.
part of suggestions

pub proof fn sound_ones_keep_the_rules(whole: Plan, atlas: Atlas, group: PlannedGroup, db: State) {
  require whole.has_recent_rows(db, whole.today)
    and whole.groups.has(group)
    and atlas.walks == whole.walks
  claim every suggestion: Suggestion {
    if suggesting.is_sound(suggestion, whole, atlas, group) {
      keeps_the_rules(suggestion, db, whole.today, group.id)
    }
  } by {
    prove route.are_in_order(whole.stops)
    prove if suggestion.replaces is some(moved) { moved.day > whole.today }
    prove if suggestion.replaces is some(moved) { not whole.promised_days.has(moved.day) }
    old_stops_make_no_difference(suggestion, whole.stops, db.route(), whole.walks, whole.today)
    prove every other in whole.groups {
      meet_the_same(other.itinerary, db.itinerary_of(other.id), whole.today)
    } by {
      old_stays_make_no_difference(db.itinerary_of(other.id), other.itinerary, whole.today)
    }
  }
}

spec fn meet_the_same(one: Itinerary, other: Itinerary, today: Day) -> Bool {
  every stop: Stop {
    if stop.day > today { meets(stop, one) == meets(stop, other) }
  }
}

proof fn old_stays_make_no_difference(itinerary: Itinerary, part: Itinerary, today: Day) {
  require plan.has_recent_stays(part, itinerary, today)
  claim meet_the_same(part, itinerary, today)
}

proof fn old_stops_make_no_difference(
  suggestion: Suggestion,
  part: [Stop],
  stops: [Stop],
  walks: [Walk],
  today: Day,
) {
  require route.are_in_order(stops) and plan.has_recent_stops(part, stops, today)
  require if suggestion.replaces is some(moved) { moved.day > today }
  require suggestion.allows_for_walks(part, walks, today)
  claim suggestion.allows_for_walks(stops, walks, today)
}
