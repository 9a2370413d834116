import ./days { march }

pub fn stay_at(place_id: Str, first: Int, last: Int) -> Stay {
  Stay { id: "{place_id} {first}", place_id, first_day: march(first), last_day: march(last) }
}

type SmallDay = Int where 1 <= it <= 12

test "a stay clashes just when one of its days is taken" (spans: List<(SmallDay, SmallDay)>) {
  var itinerary = Itinerary {}, taken = Set<Int>()
  for number, (one, other) in spans {
    (first, last) = (min(one, other), max(one, other))
    stay = stay_at("well {number}", first, last)
    is_free = not taken.any(day => first <= day <= last)
    expect (itinerary.clash_with(stay) is none) == is_free
    if not is_free { continue }
    itinerary = itinerary.with_stay(stay)
    for day in first..=last { _ = taken.add(day) }
  }

  for day in 0..=13 {
    expect (itinerary.stay_on(march(day)) is not none) == taken.has(day)
  }
}

test "no itinerary has a group at two places on one day" {
  expect are_in_order([stay_at("korr", 1, 5), stay_at("kargi", 6, 9)])
  expect not are_in_order([stay_at("korr", 1, 5), stay_at("kargi", 5, 9)])
}
