// Looks for a stop that would cut a group's wait. The search only proposes, and `is_sound` decides.
import ../share/atlas { Atlas, Walk }
import ../share/days { Day, days_ahead }
import ../share/route { Leg, Stop, next_is_late }
import ../share/visits { Wait, meets }
import ./plan { Plan, PlannedGroup }

// A stop to add. If it `replaces` another, that one is moved here, and `shifts` has the groups
// whose visit moves with it. Accepting a suggestion agrees to shift those, and no others.
pub data Suggestion { stop: Stop, replaces: Stop? = none, shifts: List<ShiftedGroup> = [] }

// The stop that it would replace isn't in its way.
pub spec fn Suggestion.allows_for_walks(self, stops: [Stop], walks: [Walk], today: Day) -> Bool {
  route.fits_among(@stop, stops.filter(other => @replaces != other), walks, today)
}

// It doesn't move a late stop or the one before it, or put a stop between them.
pub spec fn Suggestion.spares_lost_days(self, stops: [Stop]) -> Bool {
  every late in stops {
    if late.is_late {
      (@stop.day >= late.day or route.has_stop_between(stops, @stop.day, late.day))
        and if @replaces is some(moved) {
          moved.day > late.day or route.has_stop_between(stops, moved.day, late.day)
        }
    }
  }
}

pub data ShiftedGroup { id: Text, name: Text }

// `wait` is the one that the suggested stop would cut short. `also_meets` names the other groups
// that would gain a visit.
pub data Offer { suggestion: Suggestion, wait: Wait, also_meets: List<Text> }

// Another visit sooner than this would find the last books unread.
const least_days_apart = 4

// How far a move may shift a group's visit, earlier or later.
const most_days_shifted = 3

const most_offers = 3

// Returns the best ways to cut one of the group's waits. That's the wait that `lost_day` is in, if
// it can be cut, and otherwise the longest that can.
pub fn offers(plan: Plan, atlas: Atlas, group: PlannedGroup, lost_day: Day?) -> List<Offer> {
  proved require route.are_in_order(plan.stops)
  claim every offer in result { is_sound(offer.suggestion, plan, atlas, group) }
  claim every offer in result {
    group.waits.has(offer.wait) and cuts(offer.wait, offer.suggestion, plan, group)
  }

  claim every offer in result { names_just_those_who_gain(offer, plan, group) }
  claim every offer in result { names_only_real_shifts(offer.suggestion, plan) }

  for wait in group.waits.sorted_by(wait => (not has_day(wait, lost_day), -wait.days())) {
    sound = proposals(plan, group, wait).filter(it => is_sound(it.suggestion, plan, atlas, group))
    if not sound.is_empty() { return best_of(sound) }
  }

  []
}

// The stop is within the wait, and over three days from each of the group's visits, and replaces
// none of them.
spec fn cuts(wait: Wait, suggestion: Suggestion, plan: Plan, group: PlannedGroup) -> Bool {
  day = suggestion.stop.day
  wait.from < day and (wait.is_open or day < wait.until) and every visit in plan.stops {
    if meets(visit, group.itinerary) {
      (visit.day - day).abs() > 3 and suggestion.replaces != visit
    }
  }
}

// A group gains a visit if the new stop meets it, and no stop that met it is given up for that.
spec fn names_just_those_who_gain(offer: Offer, plan: Plan, group: PlannedGroup) -> Bool {
  every name: Text {
    offer.also_meets.has(name) == any other in plan.groups {
      other.name == name
        and other.id != group.id
        and meets(offer.suggestion.stop, other.itinerary)
        and not (offer.suggestion.replaces is some(moved) and meets(moved, other.itinerary))
    }
  }
}

// `is_sound` claims the converse, that no shift is left out.
spec fn names_only_real_shifts(suggestion: Suggestion, plan: Plan) -> Bool {
  every shifted in suggestion.shifts {
    suggestion.replaces is some(moved) and any other in plan.groups {
      (other.id, other.name) == (shifted.id, shifted.name) and meets(moved, other.itinerary)
    }
  }
}

fn has_day(wait: Wait, day: Day?) -> Bool {
  day is some(it) and wait.from < it and (it < wait.until or wait.is_open)
}

// Tries each day of the wait, as a new stop, and in place of each of the stops next to it.
fn proposals(plan: Plan, group: PlannedGroup, wait: Wait) -> List<Offer> {
  claim every offer in result {
    offer.wait == wait and cuts(wait, offer.suggestion, plan, group)
  }

  claim every offer in result { names_just_those_who_gain(offer, plan, group) }
  claim every offer in result { names_only_real_shifts(offer.suggestion, plan) }

  var found = List<Offer>()
  own_visits = visits.visits_to(group.itinerary, plan.stops)
  last_day = if wait.is_open { plan.today + days_ahead } else { wait.until - 1 }
  for day in (max(plan.today, wait.from) + 1)..=last_day {
    invariant every offer in found {
      offer.wait == wait and cuts(wait, offer.suggestion, plan, group)
    }

    stay = group.itinerary.stay_on(day) else continue
    if own_visits.any(visit => (visit.day - day).abs() < least_days_apart) { continue }
    stop = Stop { day, place_id: stay.place_id }
    found.push(offer_of(stop, none, wait, plan, group))
    for moved in stops_next_to(day, plan.stops) {
      if own_visits.has(moved) { continue }
      found.push(offer_of(stop, moved, wait, plan, group))
    }
  }

  found
}

fn offer_of(stop: Stop, replaces: Stop?, wait: Wait, plan: Plan, group: PlannedGroup) -> Offer {
  claim (result.suggestion.stop, result.suggestion.replaces, result.wait) == (stop, replaces, wait)
  claim names_just_those_who_gain(result, plan, group)
  claim names_only_real_shifts(result.suggestion, plan)

  var shifts = List<ShiftedGroup>(), also_meets = List<Text>()
  for other in plan.groups {
    if other.id == group.id or not meets(stop, other.itinerary) { continue }
    if replaces is some(moved) and meets(moved, other.itinerary) {
      shifts.push(ShiftedGroup { id: other.id, name: other.name })
    } else {
      also_meets.push(other.name)
    }
  }

  shifts.sort_by(shifted => shifted.name[..])
  Offer { suggestion: Suggestion { stop, replaces, shifts }, wait, also_meets: also_meets.sorted() }
}

// These are the stops that could move to this day without passing another.
fn stops_next_to(day: Day, stops: [Stop]) -> List<Stop> {
  claim every stop in result { stops.has(stop) }
  claim if route.are_in_order(stops) {
    every stop in stops {
      result.has(stop) == every other in stops {
        not (stop.day < other.day <= day or day <= other.day < stop.day)
      }
    }
  }

  if stops.first_where(stop => stop.day == day) is some(same) { return [same] }
  [stops.last_where(stop => stop.day < day), stops.first_where(stop => stop.day > day)].filter_map(
    stop => stop
  )
}

// Keeps the best new stop and the best move for each place, so that the choices really differ.
fn best_of(candidates: [Offer]) -> List<Offer> {
  claim every offer in result { candidates.has(offer) }

  var best = List<Offer>()
  for offer in candidates.sorted_by(rank) {
    if best.size == most_offers { break }
    if not best.any(other => are_alike(other.suggestion, offer.suggestion)) { best.push(offer) }
  }

  best
}

// Lower is better. What matters most is the longer of the two waits that the stop leaves. A move
// comes before a new stop that meets as many groups, since it makes the route no longer.
fn rank(offer: Offer) -> (Int, Int, Bool, Int) {
  day = offer.suggestion.stop.day
  longer_part = max(day - offer.wait.from, offer.wait.until - day)
  others_met = offer.also_meets.size + offer.suggestion.shifts.size
  (longer_part, -others_met, offer.suggestion.replaces is none, day)
}

fn are_alike(one: Suggestion, other: Suggestion) -> Bool {
  one.stop.place_id == other.stop.place_id and (one.replaces is none) == (other.replaces is none)
}

// This is asked again when a suggestion is accepted, since the plan may have changed by then.
pub fn is_sound(suggestion: Suggestion, plan: Plan, atlas: Atlas, group: PlannedGroup) -> Bool {
  proved require route.are_in_order(plan.stops)

  // Nothing else stands in its way, so one that still fits isn't refused.
  // `suggestions.keeps_the_rules` says that it then does no harm.
  claim result
    == (meets(suggestion.stop, group.itinerary)
      and suggestion.stop.day <= plan.today + 180
      and suggestion.allows_for_walks(plan.stops, atlas.walks, plan.today)
      and suggestion.spares_lost_days(plan.stops)
      and if suggestion.replaces is some(moved) {
        may_move(moved, suggestion.stop, suggestion.shifts, plan)
          and can_turn(moved, suggestion.stop, plan, atlas)
      })

  Suggestion { stop, replaces, shifts } = suggestion
  if stop.day > plan.today + days_ahead or not meets(stop, group.itinerary) { return false }
  if replaces is some(moved)
      and not (may_move(moved, stop, shifts, plan) and can_turn(moved, stop, plan, atlas)) {
    return false
  }

  if uses_lost_days(suggestion, plan.stops) { return false }
  route.has_room_for(stop, plan.stops.filter(other => replaces != other), atlas, plan.today)
}

fn uses_lost_days(suggestion: Suggestion, stops: [Stop]) -> Bool {
  next_is_late(suggestion.stop.day, stops)
    or (suggestion.replaces is some(moved) and (moved.is_late or next_is_late(moved.day, stops)))
}

fn may_move(moved: Stop, to: Stop, shifts: [ShiftedGroup], plan: Plan) -> Bool {
  claim result
    == (stops_next_to(to.day, plan.stops).has(moved)
      and moved.day > plan.today
      and not moved.is_fixed
      and not plan.promised_days.has(moved.day)
      and every other in plan.groups {
        if meets(moved, other.itinerary) {
          meets(to, other.itinerary)
            and -3 <= to.day - moved.day <= 3
            and any shifted in shifts { shifted.id == other.id }
        }
      })

  is_near = (to.day - moved.day).abs() <= most_days_shifted
  stops_next_to(to.day, plan.stops).has(moved)
    and moved.day > plan.today
    and not moved.is_fixed
    and not plan.promised_days.has(moved.day)
    and plan.groups.all(group => {
      if not meets(moved, group.itinerary) { return true }
      is_near and meets(to, group.itinerary) and shifts.any(shifted => shifted.id == group.id)
    })
}

// The camels may already be on their way to the stop that would be moved.
fn can_turn(moved: Stop, to: Stop, plan: Plan, atlas: Atlas) -> Bool {
  from = plan.stops.last_where(stop => stop.day < moved.day) else return true
  Leg { from, to: moved }.can_turn_to(to, atlas, plan.today)
}
