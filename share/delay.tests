import ./atlas { Walk, WalkDays }
import ./days { march }
import ./route { line_atlas, stop_at }

fn fixed_at(place_id: Str, day: Int) -> Stop { Stop { ..stop_at(place_id, day), is_fixed: true } }

// Today is 1 March.
fn late_by(days: DaysLate, day: Int) -> Terms {
  Terms {
    late: Late { day: march(day), days },
    moves_fixed: false,
    atlas: line_atlas(),
    today: march(1),
  }
}

// These walks are from Korr to Kargi, and from there to Maikona.
fn walks_of(first: WalkDays, second: WalkDays) -> Terms {
  walks: List<Walk> = [
    Walk { from: "korr", to: "kargi", days: first },
    Walk { from: "kargi", to: "maikona", days: second },
  ]

  Terms { late: none, moves_fixed: false, atlas: Atlas(walks), today: march(1) }
}

// Each stop's new day, or a dash if it's dropped.
fn days_after(stops: [Stop], terms: Terms) -> Text {
  put_back(stops, terms)
    .map(slot => if slot.is_dropped { "-" } else { "{slot.day - march(0)}" })
    .join(" ")
}

test "spare days absorb a delay" {
  stops = [stop_at("korr", 3), stop_at("kargi", 6), stop_at("maikona", 12), stop_at("kargi", 17)]
  expect days_after(stops, late_by(1, 3)) == "4 7 12 17"
  expect days_after(stops, late_by(3, 3)) == "6 9 13 17"
  expect days_after(stops, late_by(30, 6)) == "3 36 40 44"
  expect days_after(stops, walks_of(2, 6)) == "3 6 13 20"
  expect days_after([], walks_of(2, 6)) == ""
}

test "only the stops that leave too little time for a fixed one are dropped" {
  stops = [stop_at("korr", 3), stop_at("korr", 4), stop_at("korr", 5), fixed_at("kargi", 8)]
  expect days_after(stops, late_by(1, 3)) == "4 5 - 8"
  expect days_after(stops, late_by(2, 3)) == "5 - - 8"
  expect days_after(stops, late_by(3, 3)) fails e and e == Obstacle.fixed_stop(stops[3])
  expect days_after(stops, Terms { ..late_by(3, 3), moves_fixed: true }) == "6 7 8 11"
  expect days_after(stops, late_by(3, 8)) == "3 4 5 11"
}

test "a stop after a dropped one gets the first day after today that fits" {
  stops = [stop_at("korr", -6), stop_at("kargi", -3), stop_at("korr", 0), fixed_at("korr", 4)]
  expect days_after(stops, late_by(5, -6)) == "-1 - 2 4"
  expect days_after([stops[0], stops[1], stops[2], fixed_at("korr", 2)], late_by(5, -6))
    == "-1 - - 2"
}

test "a later stop can be kept when the route's first is dropped" {
  stops = [stop_at("maikona", 3), stop_at("kargi", 7), fixed_at("korr", 10)]
  expect days_after(stops, walks_of(2, 6)) == "- 7 10"
}

test "a fixed stop isn't dropped for another" {
  stops = [fixed_at("korr", 3), fixed_at("kargi", 6)]
  expect days_after(stops, walks_of(3, 3)) fails e and e == Obstacle.fixed_stop(stops[1])
}

test "a stop is only dropped if it would fall after today" {
  stops = [stop_at("korr", -1), stop_at("korr", 0), fixed_at("kargi", 3)]
  expect days_after(stops, late_by(1, -1)) fails e and e == Obstacle.fixed_stop(stops[2])
  by_kargi = [stop_at("korr", -3), stop_at("kargi", 0), fixed_at("korr", 3)]
  expect days_after(by_kargi, late_by(2, -3)) == "-1 - 3"
}

test "a leg that has been walked is left alone unless one of its stops moves" {
  stops = [stop_at("korr", -6), stop_at("korr", -4), stop_at("kargi", -1)]
  flooded = walks_of(4, 3)
  expect days_after(stops, flooded) == "-6 -4 -1"
  expect days_after(stops, Terms { ..late_by(1, -6), atlas: flooded.atlas }) == "-5 -4 -1"
  expect days_after(stops, Terms { ..late_by(2, -6), atlas: flooded.atlas }) == "-4 -3 2"
  expect days_after(stops, Terms {
    ..late_by(1, -1),
    atlas: flooded.atlas,
  }) fails Obstacle.out_of_reach(_)

  expect days_after([stop_at("korr", -2), stop_at("kargi", 1)], flooded) == "-2 3"
}

test "no stop is put over 180 days ahead, though one that's dropped may have been" {
  stops = [stop_at("korr", 174), stop_at("kargi", 177), stop_at("korr", 180)]
  expect days_after(stops, late_by(1, 174)) == "175 178 181"
  expect days_after(stops, late_by(2, 174)) fails e and e == Obstacle.too_far_ahead(stops[2])
  expect days_after([stops[0], stops[1], fixed_at("korr", 180)], late_by(5, 174)) == "179 - 180"
}

// ## Against a plain model

type Spot = korr | kargi | maikona
type Few = Int where 0 <= it <= 5

fn distance(from: Stop, to: Stop, terms: Terms) -> Int {
  (first, second) = (terms.atlas.walks[0].days, terms.atlas.walks[1].days)
  [start, end] = [from, to].map(stop => match stop.place_id {
    "korr" => 0
    "kargi" => Int(first)
    else => first + second
  }) else never

  (end - start).abs()
}

// Mends the first leg that's too short, by one day or one stop, until there's none. Each stop's
// note has the day that it began on. Returns none for a refusal.
fn nudged(stops: [Stop], terms: Terms) -> List<Stop>? {
  var kept: List<Stop> = stops
  late_note = "{terms.late?.day else 0}"
  for edit stop in kept {
    if stop.note == late_note { stop.day += (terms.late?.days else never) }
  }

  loop {
    var rushed: Int? = none
    for i in reverse 1..kept.size {
      (from, to) = (kept[i - 1], kept[i])
      is_history = to.day < terms.today
        and stops.has(to)
        and stops.find(from) == (stops.find(to) else never) - 1
      if not is_history and to.day - from.day <= distance(from, to, terms) { rushed = i }
    }

    at = rushed else return kept
    (from, to) = (copy kept[at - 1], copy kept[at])
    if to.note == late_note { return none }
    if not to.is_fixed or terms.moves_fixed {
      kept[at].day += 1
    } else if from.is_fixed or from.note == late_note or from.day <= terms.today {
      return none
    } else {
      _ = kept.remove(at - 1)
    }
  }
}

fn has_time(from: Stop, to: Stop, terms: Terms) -> Bool {
  to.day - from.day > distance(from, to, terms)
}

// Tries each dropped stop in order, a day at a time, between the last kept stop and the fixed one.
fn with_those_that_fit(nudged_stops: [Stop], stops: [Stop], terms: Terms) -> List<Stop> {
  var kept = List<Stop>()
  for stop in stops {
    if nudged_stops.first_where(it => it.note == stop.note) is some(moved) {
      kept.push(moved)
      continue
    }

    fixed = stops.first_where(it => it.is_fixed and it.day > stop.day) else never
    for day in max(stop.day, terms.today + 1)..fixed.day {
      tried = Stop { ..stop, day }
      if kept.last() is some(last) and not has_time(last, tried, terms) { continue }
      if has_time(tried, fixed, terms) {
        kept.push(tried)
        break
      }
    }
  }

  kept
}

// The route may have begun up to a week ago, or be all to come.
fn stops_from(legs: [(Spot, Few, Few)], start: Few) -> List<Stop> {
  first_day = [-6, -6, -6, -3, 0, 3][start]
  var stops: List<Stop> = [Stop { ..stop_at("korr", first_day), note: "{march(first_day)}" }]
  for (spot, spare, dice) in legs[..min(legs.size, 7)] {
    last = copy stops[stops.size - 1]
    day = last.day + distance(last, stop_at(spot.name, 1), walks_of(2, 3)) + 1 + spare / 2
    stops.push(Stop { day, place_id: spot.name, is_fixed: dice >= 4, note: "{day}" })
  }

  stops
}

fn delays_of(stops: [Stop], longer: (Few, Few), moves_fixed: Bool) -> List<Terms> {
  var causes: List<Late?> = [none]
  for stop in stops {
    for days in [1, 2, 4, 9] { causes.push(Late { day: stop.day, days }) }
  }

  all_walks = [walks_of(2, 3), walks_of(2 + longer.0, 3 + longer.1)]
  causes.flat_map(late => all_walks.map(walks => Terms { ..walks, late, moves_fixed }))
}

test "a delay does just what mending one leg at a time would, and then keeps each stop that fits" (
  legs: List<(Spot, Few, Few)>,
  start: Few,
  longer: (Few, Few),
  moves_fixed: Bool,
) {
  stops = stops_from(legs, start)
  for terms in delays_of(stops, longer, moves_fixed) {
    if nudged(stops, terms) is some(mended) {
      expect put_back(stops, terms).filter(it => not it.is_dropped).map(it => it.new_stop())
        == with_those_that_fit(mended, stops, terms)
    } else {
      expect put_back(stops, terms) fails _
    }
  }
}

test "no stop that a delay drops could be put back in its turn, on its own day or any to come" (
  legs: List<(Spot, Few, Few)>,
  start: Few,
  longer: (Few, Few),
) {
  stops = stops_from(legs, start)
  for terms in delays_of(stops, longer, moves_fixed: false) {
    if nudged(stops, terms) is none { continue }
    slots = put_back(stops, terms)
    for i, slot in slots {
      if not slot.is_dropped { continue }
      (before, after) = (new_route(slots[..i]), new_route(slots[i..]))
      for day in max(slot.stop.day, terms.today + 1)..after[0].day {
        tried = Stop { ..slot.stop, day }
        expect not has_time(tried, after[0], terms)
          or (before.last() is some(last) and not has_time(last, tried, terms))
      }
    }
  }
}
