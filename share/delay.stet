// Putting the route back, after a stop has run late or a walk has grown longer.
import ./atlas { Atlas }
import ./days { Day, days_ahead }
import ./route { Leg, Stop }

pub type DaysLate = Int where 1 <= it <= 30, "Enter a number of days from 1 to 30."

// How long ago a stop may have been due, and still be called late.
pub const late_days_back = 7

// The stop that was planned for `day` is this many days late.
pub data Late { day: Day, days: DaysLate }

// What a delay goes by. One for a walk has no late stop, and its atlas has the walks as they'll be.
pub data Terms { late: Late?, moves_fixed: Bool, atlas: Atlas, today: Day }

// A stop as it's planned, and the day that it falls on after the delay, or would if it were kept.
pub data Slot { stop: Stop, day: Day, is_dropped: Bool = false }

pub fn Slot.new_stop(self) -> Stop { Stop { ..@stop, day: @day } }

pub type Obstacle = out_of_reach(Leg) | fixed_stop(Stop) | too_far_ahead(Stop)

// Returns a slot for each of the stops, which are in order.
pub fn put_back(stops: [Stop], terms: Terms) -> List<Slot> {
  var slots = List<Slot>()
  for stop in stops {
    day = new_day(stop, slots.last(), terms)
    if day > stop.day and terms.holds(stop) {
      make_way(edit slots, stop, terms)
      slots.push(Slot { stop, day: stop.day })
    } else {
      slots.push(Slot { stop, day })
    }
  }

  for slot in slots {
    if not slot.is_dropped and slot.day > terms.today + days_ahead {
      fail Obstacle.too_far_ahead(slot.stop)
    }
  }

  slots
}

fn Terms.is_late(self, stop: Stop) -> Bool { @late?.day == stop.day }

// Whether this stop has to keep its day.
fn Terms.holds(self, stop: Stop) -> Bool {
  stop.is_fixed and not @moves_fixed and not @is_late(stop)
}

// The day that a stop falls on if it's free to move.
fn new_day(stop: Stop, previous: Slot?, terms: Terms) -> Day {
  if terms.late is some(late) and late.day == stop.day {
    to = Stop { ..stop, day: stop.day + late.days }
    before = previous else return to.day
    leg = Leg { from: before.new_stop(), to }
    if not leg.is_walkable(terms.atlas) { fail Obstacle.out_of_reach(leg) }
    return to.day
  }

  before = previous else return stop.day
  if stop.day < terms.today and before.day == before.stop.day { return stop.day }
  leg = Leg { from: before.stop, to: stop }
  way = leg.way(terms.atlas) else fail Obstacle.out_of_reach(leg)
  max(stop.day, before.day + way.days() + 1)
}

// Drops the last of the slots until the fixed stop can be reached.
fn make_way(edit slots: List<Slot>, fixed: Stop, terms: Terms) {
  for i in reverse 0..slots.size {
    slot = slots[i]
    leg = Leg { from: slot.new_stop(), to: fixed }
    if leg.is_walkable(terms.atlas) { return }
    if slot.stop.is_fixed or terms.is_late(slot.stop) or slot.day <= terms.today {
      fail Obstacle.fixed_stop(fixed)
    }

    slots[i].is_dropped = true
  }
}
