// Putting the route back, after a stop has run late or a walk has grown longer.
part proofs/delay

import ./atlas { Atlas }
import ./days { Day, days_ahead }
import ./route { Leg, Stop, can_reach }

pub type DaysLate = Int where 1 <= it <= 30, "Enter a number of days from 1 to 30."

// How long ago a stop may have been due, and still be called late.
pub const late_days_back = 7

// The stop that was planned for `day` is this many days late.
pub data Late { day: Day, days: DaysLate }

// What a delay goes by. One for a walk has no late stop, and its atlas has the walks as they'll be.
pub data Terms { late: Late?, moves_fixed: Bool, atlas: Atlas, today: Day }

// A stop as it's planned, and the day that it falls on after the delay, or would if it were kept.
pub data Slot { stop: Stop, day: Day, is_dropped: Bool = false }

pub fn Slot.new_stop(self) -> Stop { Stop { ..@stop, day: @day } }

pub fn new_route(slots: [Slot]) -> List<Stop> {
  claim if keep_their_order(slots) { route.are_in_order(result) }

  slots.filter(slot => not slot.is_dropped).map(slot => slot.new_stop())
}

pub type Obstacle = out_of_reach(Leg) | fixed_stop(Stop) | too_far_ahead(Stop)

// Returns a slot for each of the stops, which are in order.
pub fn put_back(stops: [Stop], terms: Terms) -> List<Slot> {
  proved require route.are_in_order(stops)
  claim if succeeds {
    result.size == stops.size and every i, slot in result { slot.stop == stops[i] }
  }

  claim if succeeds {
    every i in 0..result.size { moves_just_enough(result, i, terms) }
  }

  claim if succeeds {
    every i in 0..result.size { is_dropped_for_cause(result, i, terms) }
  }

  // No family loses a visit to a stop that could have been kept.
  claim if succeeds {
    every i in 0..result.size {
      if result[i].is_dropped { fits_on_no_day(result, i, terms) }
    }
  }

  claim if succeeds { keep_their_order(result) and leave_time(result, terms) }
  claim if succeeds {
    every slot in result { slot.is_dropped or slot.day <= terms.today + 180 }
  }

  var slots = List<Slot>()
  for at, stop in stops {
    invariant are_put_back(slots, stops, at, terms)

    day = new_day(stop, slots.last(), terms)
    if day > stop.day and terms.holds(stop) {
      make_way(edit slots, stop, terms)
      slots.push(Slot { stop, day: stop.day })
    } else {
      slots.push(Slot { stop, day })
    }
  }

  for slot in slots {
    if not slot.is_dropped and slot.day > terms.today + days_ahead {
      fail Obstacle.too_far_ahead(slot.stop)
    }
  }

  slots
}

fn Terms.is_late(self, stop: Stop) -> Bool { @late?.day == stop.day }

// Whether this stop has to keep its day.
fn Terms.holds(self, stop: Stop) -> Bool {
  stop.is_fixed and not @moves_fixed and not @is_late(stop)
}

// The day that a stop falls on if it's free to move.
fn new_day(stop: Stop, previous: Slot?, terms: Terms) -> Day {
  if terms.late is some(late) and late.day == stop.day {
    to = Stop { ..stop, day: stop.day + late.days }
    before = previous else return to.day
    leg = Leg { from: before.new_stop(), to }
    if not leg.is_walkable(terms.atlas) { fail Obstacle.out_of_reach(leg) }
    return to.day
  }

  before = previous else return stop.day
  if stop.day < terms.today and before.day == before.stop.day { return stop.day }
  first_day_after(before, stop, terms)
}

// The first day, from its own on, that leaves time for the walk to a stop.
fn first_day_after(before: Slot, stop: Stop, terms: Terms) -> Day {
  leg = Leg { from: before.stop, to: stop }
  way = leg.way(terms.atlas) else fail Obstacle.out_of_reach(leg)
  max(stop.day, before.day + way.days() + 1)
}

// Drops the first slot that's in the way of the fixed stop. That may leave time for later ones, so
// each of those is judged afresh.
fn make_way(edit slots: List<Slot>, fixed: Stop, terms: Terms) {
  proved require not terms.moves_fixed and are_settled(slots, terms)
  claim if succeeds {
    are_ready_for(fixed, slots, terms) and have_same_stops(slots, old slots)
  }

  first = first_in_the_way(slots, fixed, terms) else return
  later = slots[(first + 1)..].map(slot => slot.stop)
  slots.truncate(first + 1)
  slots[first].is_dropped = true
  for at, stop in later {
    invariant are_judged(slots, old slots, first, at, fixed, terms)

    spec earlier = slots
    slots.push(fit_between(slots.last_where(slot => not slot.is_dropped), stop, fixed, terms))
    proof each_has_the_same_last_kept(earlier, slots)
    prove moves_just_enough(slots, earlier.size, terms)
  }
}

// Goes back until the fixed stop can be reached, and fails at a slot that mustn't be dropped.
fn first_in_the_way(slots: [Slot], fixed: Stop, terms: Terms) -> Int? {
  claim if succeeds { is_first_in_the_way(result, slots, fixed, terms) }

  var first: Int? = none
  for i, slot in reverse slots {
    if slot.leaves_time_for(fixed, terms) { break }
    if slot.stop.is_fixed or terms.is_late(slot.stop) or slot.day <= terms.today {
      fail Obstacle.fixed_stop(fixed)
    }

    first = i
  }

  first
}

// Gives a stop the first day after today that it can be reached on, and drops it if that's too
// late.
fn fit_between(last_kept: Slot?, stop: Stop, fixed: Stop, terms: Terms) -> Slot {
  reached = if last_kept is some(before) { first_day_after(before, stop, terms) } else { stop.day }
  slot = Slot { stop, day: max(reached, terms.today + 1) }
  Slot { ..slot, is_dropped: not slot.leaves_time_for(fixed, terms) }
}

fn Slot.leaves_time_for(self, fixed: Stop, terms: Terms) -> Bool {
  Leg { from: @new_stop(), to: fixed }.is_walkable(terms.atlas)
}

// ## The rules

// No stop is brought forward, and the late one is just as late as was said. Any other only moves if
// it's free to, its leg isn't history, and it couldn't be reached a day sooner from the last stop
// that's kept. One that follows a dropped stop is put off until tomorrow at least.
pub spec fn moves_just_enough(slots: [Slot], i: Int, terms: Terms) -> Bool {
  (stop, day) = (slots[i].stop, slots[i].day)
  if terms.late is some(late) and late.day == stop.day { return day == stop.day + late.days }
  if day <= stop.day or i == 0 { return day == stop.day }
  before = slots[i - 1]
  (terms.moves_fixed or not stop.is_fixed)
    and (stop.day >= terms.today or before.day > before.stop.day)
    and ((before.is_dropped and day == terms.today + 1) or any last in 0..i {
      is_last_kept(slots, last, i) and not is_reached_sooner(slots[last], slots[i], terms)
    })
}

// A stop is only dropped if it may be, and its day is too late for the next fixed one.
pub spec fn is_dropped_for_cause(slots: [Slot], i: Int, terms: Terms) -> Bool {
  slot = slots[i]
  if slot.is_dropped {
    may_be_dropped(slot, terms) and any next in (i + 1)..slots.size {
      is_next_fixed(slots, i, next) and not reaches(slot, slots[next], terms)
    }
  }
}

spec fn may_be_dropped(slot: Slot, terms: Terms) -> Bool {
  not terms.moves_fixed
    and not slot.stop.is_fixed
    and terms.late?.day != slot.stop.day
    and slot.day > terms.today
}

// Whichever day it's given, from its own on and after today, either it can't be reached from the
// last stop that's kept, or it leaves too little time for the next fixed one.
pub spec fn fits_on_no_day(slots: [Slot], i: Int, terms: Terms) -> Bool {
  every day: Day {
    tried = Slot { stop: slots[i].stop, day }
    if day >= tried.stop.day and day > terms.today {
      (any last in 0..i {
        is_last_kept(slots, last, i) and not reaches(slots[last], tried, terms)
      })
        or any next in (i + 1)..slots.size {
          is_next_fixed(slots, i, next) and not reaches(tried, slots[next], terms)
        }
    }
  }
}

pub spec fn keep_their_order(slots: [Slot]) -> Bool {
  every later in 0..slots.size {
    every i in 0..later {
      slots[i].is_dropped or slots[later].is_dropped or slots[i].day < slots[later].day
    }
  }
}

// Each leg can be walked, unless it ended before today and is just as it was.
pub spec fn leave_time(slots: [Slot], terms: Terms) -> Bool {
  every next in 0..slots.size {
    every i in 0..next {
      (from, to) = (slots[i], slots[next])
      if not from.is_dropped and not to.is_dropped and are_dropped_between(slots, i, next) {
        is_as_it_was = next == i + 1 and from.day == from.stop.day and to.day == to.stop.day
        (is_as_it_was and to.day < terms.today) or reaches(from, to, terms)
      }
    }
  }
}

spec fn are_dropped_between(slots: [Slot], first: Int, last: Int) -> Bool {
  every i in (first + 1)..last { slots[i].is_dropped }
}

spec fn is_last_kept(slots: [Slot], last: Int, before: Int) -> Bool {
  not slots[last].is_dropped and are_dropped_between(slots, last, before)
}

spec fn is_next_fixed(slots: [Slot], after: Int, next: Int) -> Bool {
  slots[next].stop.is_fixed and every i in (after + 1)..next { not slots[i].stop.is_fixed }
}

spec fn reaches(from: Slot, to: Slot, terms: Terms) -> Bool {
  can_reach(terms.atlas.walks, from.stop.place_id, from.day + 1, to.new_stop())
}

spec fn is_reached_sooner(from: Slot, to: Slot, terms: Terms) -> Bool {
  can_reach(terms.atlas.walks, from.stop.place_id, from.day + 2, to.new_stop())
}
