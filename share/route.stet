// The library's stops, and the rule that they allow for the walk between them.
import ./atlas { Atlas, Walk, Way }
import ./days { Day, in_days, short }

// A stop takes a whole day. One that's fixed is never moved by a suggestion. One that's late has
// been the late stop of a delay, so the days before it are lost, and not free. Only a stop
// that's in the plan has an `id`, which tells it from another that comes to have its day.
pub data Stop {
  key day: Day,
  id: Text = "",
  place_id: Text,
  is_fixed: Bool = false,
  note: Text = "",
  is_late: Bool = false,
}

pub spec fn are_in_order(stops: [Stop]) -> Bool {
  every later in 0..stops.size {
    every i in 0..later { stops[i].day < stops[later].day }
  }
}

pub fn next_is_late(day: Day, stops: [Stop]) -> Bool {
  stops.first_where(stop => stop.day > day) is some(next) and next.is_late
}

// The journey from one stop to the next.
pub data Leg { from: Stop, to: Stop }

pub fn Leg.free_days(self) -> Int { @to.day - @from.day - 1 }

pub fn Leg.way(self, atlas: Atlas) -> Way? { atlas.way(@from.place_id, @to.place_id) }

// Whether any chain of recorded walks gets there in time, for camels that set out on `first_day`.
// This doesn't go by an Atlas, so it doesn't depend on which way was found.
pub spec fn can_reach(walks: [Walk], from: Text, first_day: Int, to: Stop) -> Bool {
  any way: Way {
    way.leads(walks, from, to.place_id) and first_day + way.days() <= to.day
  }
}

pub fn Leg.is_walkable(self, atlas: Atlas) -> Bool {
  // No leg that could be walked is refused.
  claim result == can_reach(atlas.walks, @from.place_id, @from.day + 1, @to)

  // The camels are never asked for a walk that nobody has recorded, or to do it any faster. This
  // adds up the days itself, since the claim above shares `Way.days` with the code.
  claim if result {
    atlas.way(@from.place_id, @to.place_id) is some(way)
      and way.leads(atlas.walks, @from.place_id, @to.place_id)
      and way.steps.sum(step => Int(step.days)) <= @to.day - @from.day - 1
  }

  @way(atlas) is some(way) and way.days() <= @free_days()
}

// Whether each stop can be reached from the one before it, leaving out the legs that are history.
pub spec fn allow_for_walks(stops: [Stop], earlier: [Stop], walks: [Walk], today: Day) -> Bool {
  every i in 1..stops.size {
    (from, to) = (stops[i - 1], stops[i])
    is_history = to.day < today and is_in(earlier, from) and is_in(earlier, to)
    is_history or can_reach(walks, from.place_id, from.day + 1, to)
  }
}

// Returns the first leg that leaves too little time, after a change from `earlier` to `stops`. A
// leg that was walked before today is left alone if neither end is new, since a flood that
// lengthens a walk now doesn't undo last month's journey.
pub fn rushed_leg(stops: [Stop], earlier: [Stop], atlas: Atlas, today: Day) -> Leg? {
  claim (result is none) == allow_for_walks(stops, earlier, atlas.walks, today)

  for i in 1..stops.size {
    leg = Leg { from: stops[i - 1], to: stops[i] }
    if leg.is_walkable(atlas) { continue }
    if leg.to.day >= today or not is_in(earlier, leg.from) or not is_in(earlier, leg.to) {
      return leg
    }
  }

  none
}

fn is_in(stops: [Stop], stop: Stop) -> Bool {
  claim result == any other in stops { (other.day, other.place_id) == (stop.day, stop.place_id) }

  stops.any(other => other.day == stop.day and other.place_id == stop.place_id)
}

// Returns the legs to and from a stop that's put among `others`, which are in order.
pub fn legs_around(stop: Stop, others: [Stop]) -> List<Leg> {
  var legs = List<Leg>()
  if others.last_where(other => other.day < stop.day) is some(from) {
    legs.push(Leg { from, to: stop })
  }

  if others.first_where(other => other.day > stop.day) is some(to) {
    legs.push(Leg { from: stop, to })
  }

  legs
}

// Whether a new stop has a day to itself, and allows for the walks to and from the stops next to
// it. No walk begins before today.
pub spec fn fits_among(stop: Stop, others: [Stop], walks: [Walk], today: Day) -> Bool {
  stop.day > today and every other in others {
    if other.day < stop.day {
      has_stop_between(others, other.day, stop.day)
        or can_reach(walks, other.place_id, max(other.day + 1, today), stop)
    } else {
      has_stop_between(others, stop.day, other.day)
        or (other.day > stop.day and can_reach(walks, stop.place_id, stop.day + 1, other))
    }
  }
}

pub spec fn has_stop_between(stops: [Stop], first: Day, last: Day) -> Bool {
  any stop in stops { first < stop.day < last }
}

// Whether the camels could still fit this stop in among `others`, from tomorrow on.
pub fn has_room_for(stop: Stop, others: [Stop], atlas: Atlas, today: Day) -> Bool {
  claim if are_in_order(others) { result == fits_among(stop, others, atlas.walks, today) }

  stop.day > today
    and not others.any(other => other.day == stop.day)
    and legs_around(stop, others).all(leg => leg.not_before(today).is_walkable(atlas))
}

// The camels can't have set out yesterday for a stop that's only thought of today.
fn Leg.not_before(self, today: Day) -> Leg {
  if @from.day >= today { return self }
  Leg { from: Stop { ..@from, day: today - 1 }, to: @to }
}

// If this leg's walk is too long to begin today, the camels are already on it. Returns whether they
// could still get to `stop` instead, by turning back or going on. It's true if they needn't have
// set out.
pub fn Leg.can_turn_to(self, stop: Stop, atlas: Atlas, today: Day) -> Bool {
  require @to.day > today

  way = @way(atlas) else return true
  var days_walked = way.days() - (@to.day - today)
  if days_walked <= 0 { return true }
  for step in way.steps {
    if days_walked <= step.days {
      return gets_to(stop, step.from, today + days_walked, atlas)
        or gets_to(stop, step.to, today + step.days - days_walked, atlas)
    }

    days_walked -= step.days
  }

  panic("a leg that ends after today has some of its walk left")
}

fn gets_to(stop: Stop, from: Text, first_day: Int, atlas: Atlas) -> Bool {
  claim result == can_reach(atlas.walks, from, first_day, stop)

  atlas.way(from, stop.place_id) is some(way) and first_day + way.days() <= stop.day
}

// Says why a leg can't be walked.
pub fn Leg.problem(self, atlas: Atlas, name_of: fn(Text) -> Text) -> Text {
  (from, to) = (name_of(@from.place_id), name_of(@to.place_id))
  stops = "the stops on {short(@from.day)} and {short(@to.day)}"
  way = @way(atlas) else return "No recorded walk leads from {from} to {to}, for {stops}."
  "The walk from {from} to {to} takes {in_days(way.days())}, but {stops} leave {in_days(@free_days())}."
}
