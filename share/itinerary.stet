// Where one group expects to be, and when.
import json { Json }
import ./days { Day }

// A group is at the place on both of these days, and on all those between.
pub data Stay { key id: Text, place_id: Text, first_day: Day, last_day: Day, note: Text = "" }
  where first_day <= last_day

pub fn Stay.has_day(self, day: Day) -> Bool { @first_day <= day <= @last_day }

pub fn Stay.overlaps(self, other: Stay) -> Bool {
  other.first_day <= @last_day and @first_day <= other.last_day
}

pub fn Stay.day_count(self) -> Int { @last_day - @first_day + 1 }

// Each stay ends before the next begins, so a group is never at two places on one day.
pub data Itinerary { stays: List<Stay> = [] } where are_in_order(stays)

// This is a saved row, and all of it is meant for whoever has a pass to read it.
pub Itinerary is Json

fn are_in_order(stays: [Stay]) -> Bool {
  claim result == every i in 1..stays.size { stays[i - 1].last_day < stays[i].first_day }

  for i in 1..stays.size {
    if stays[i - 1].last_day >= stays[i].first_day { return false }
  }

  true
}

pub fn Itinerary.find(self, stay_id: Str) -> Stay? {
  @stays.first_where(stay => stay.id == stay_id)
}

pub fn Itinerary.stay_on(self, day: Day) -> Stay? {
  // A group is never at two places on one day, so there's no other stay to choose.
  claim every stay in @stays { (result == stay) == (stay.first_day <= day <= stay.last_day) }
  claim if result is some(stay) { @stays.has(stay) }

  @stays.first_where(stay => stay.has_day(day))
}

pub fn Itinerary.is_at(self, place_id: Str, day: Day) -> Bool {
  claim result == any stay in @stays {
    stay.place_id == place_id and stay.first_day <= day <= stay.last_day
  }

  @stays.any(stay => stay.has_day(day) and stay.place_id == place_id)
}

// Returns another stay that has a day in common with this one.
pub fn Itinerary.clash_with(self, stay: Stay) -> Stay? {
  @stays.first_where(other => other.id != stay.id and other.overlaps(stay))
}

// Adds the stay, in place of any that has its id. It mustn't clash with the rest.
pub fn Itinerary.with_stay(self, stay: Stay) -> Itinerary {
  claim is_permutation(result.stays, @stays.filter(other => other.id != stay.id) + [stay])

  Itinerary { stays: (@without(stay.id).stays + [stay]).sorted_by(it => it.first_day) }
}

pub fn Itinerary.without(self, stay_id: Str) -> Itinerary {
  claim result.stays == @stays.filter(stay => stay.id != stay_id)

  Itinerary { stays: @stays.filter(stay => stay.id != stay_id) }
}

// Leaves out the stays that ended before this day.
pub fn Itinerary.since(self, day: Int) -> Itinerary {
  claim result.stays == @stays.filter(stay => stay.last_day >= day)

  Itinerary { stays: @stays.filter(stay => stay.last_day >= day) }
}
