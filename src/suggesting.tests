import ../share/days { march }
import ../share/itinerary { Itinerary, Stay, stay_at }
import ../share/route { line_atlas, stop_at }

// Today is 1 March, and every group has waited since 19 February. The first is the one to help.
fn plan_of(stops: List<Stop>, itineraries: [List<Stay>]) -> Plan {
  (today, plan_end) = (march(1), max(march(1), stops.last()?.day else 0))
  var groups = List<PlannedGroup>()
  for hue, stays in itineraries {
    itinerary = Itinerary { stays }
    visit_days = visits.visits_to(itinerary, stops).map(stop => stop.day)
    waits = visits.waits(march(-9), visit_days, today, plan_end)
    groups.push(PlannedGroup { id: "{hue}", name: "group {hue}", hue, itinerary, waits })
  }

  Plan {
    today,
    place_names: [],
    walks: line_atlas().walks,
    stops,
    groups,
    promised_days: [],
    is_sample: false,
  }
}

fn suggested(plan: Plan, lost_day: Day? = none) -> List<Text> {
  offers(plan, line_atlas(), plan.groups[0], lost_day).map(offer => {
    Suggestion { stop, replaces, .. } = offer.suggestion
    how: Text = if replaces is some(moved) { "move {moved.day - march(0)} to" } else { "add" }
    "{how} {stop.place_id} {stop.day - march(0)}"
  })
}

test "a group that has no visit is offered the first day that the camels can reach it" {
  expect suggested(plan_of([stop_at("korr", 1)], [[stay_at("maikona", 1, 20)]]))
    == ["add maikona 7"]
  expect suggested(plan_of([], [[stay_at("maikona", 1, 20)]])) == ["add maikona 2"]
  expect suggested(plan_of([stop_at("korr", 1)], [[stay_at("maikona", 1, 6)]])).is_empty()
}

test "days that have already passed aren't counted for the walk" {
  expect suggested(plan_of([stop_at("korr", -20)], [[stay_at("kargi", 1, 20)]])) == ["add kargi 3"]
}

test "a stop that meets nobody is moved, unless it's fixed" {
  stays: List<Stay> = [stay_at("kargi", 4, 6)]
  expect suggested(plan_of([stop_at("korr", 5)], [stays])) == ["move 5 to kargi 4"]
  expect suggested(plan_of([Stop { ..stop_at("korr", 5), is_fixed: true }], [stays])).is_empty()
}

test "a stop that another group needs is only moved to where it still meets them" {
  (stops, wanted) = (List.filled(1, stop_at("korr", 5)), List.filled(1, stay_at("korr", 7, 7)))
  expect suggested(plan_of(stops, [wanted, [stay_at("korr", 1, 6)]])) == ["add korr 7"]
  expect suggested(plan_of(stops, [wanted, [stay_at("korr", 1, 7)]]))
    == ["move 5 to korr 7", "add korr 7"]
}

test "a wait is cut in the middle, and the one that lost a visit comes before a longer one" {
  plan = plan_of([stop_at("korr", 21), stop_at("korr", 33)], [[stay_at("korr", 1, 40)]])
  expect suggested(plan) == ["add korr 6"]
  expect suggested(plan, lost_day: march(25)) == ["add korr 27"]
}

test "nothing is suggested before a late stop that's the first" {
  stops: List<Stop> = [Stop { ..stop_at("korr", 8), is_late: true }]
  expect suggested(plan_of(stops, [[stay_at("korr", 1, 6)]])).is_empty()
  expect suggested(plan_of(stops, [[stay_at("korr", 9, 9)]])) == ["add korr 9"]
}

type Spot = korr | kargi | maikona
type Gap = Int where 1 <= it <= 8

fn stays_from(moves: [(Spot, Gap)]) -> List<Stay> {
  var stays = List<Stay>(), first = -3
  for (spot, length) in moves[..min(moves.size, 6)] {
    stays.push(stay_at(spot.name, first, first + length - 1))
    first += length
  }

  stays
}

fn stops_from(legs: [(Spot, Gap)]) -> List<Stop> {
  var stops: List<Stop> = [stop_at("korr", -2)]
  for (spot, rest) in legs[..min(legs.size, 5)] {
    last = copy stops[stops.size - 1]
    walk_days = line_atlas().way(last.place_id, spot.name)?.days() else never
    stops.push(Stop { day: last.day + walk_days + rest, place_id: spot.name })
  }

  stops
}

fn after_taking(suggestion: Suggestion, stops: [Stop]) -> List<Stop> {
  (stops.filter(it => suggestion.replaces != it) + [suggestion.stop]).sorted_by(it => it.day)
}

test "taking any suggestion leaves a route that can be walked, with one more visit and none fewer" (
  legs: List<(Spot, Gap)>,
  ours: List<(Spot, Gap)>,
  theirs: List<(Spot, Gap)>,
) {
  stops = stops_from(legs)
  plan = plan_of(stops, [stays_from(ours), stays_from(theirs)])
  for offer in offers(plan, line_atlas(), plan.groups[0], none) {
    changed = after_taking(offer.suggestion, stops)
    expect route.rushed_leg(changed, [], line_atlas(), plan.today) is none
    gains = plan.groups.map(group => {
      visits.visits_to(group.itinerary, changed).size
        - visits.visits_to(group.itinerary, stops).size
    })

    expect gains[0] == 1 and gains[1] >= 0
  }
}

// Returns the days of the group's visits that are in `stops`, and not in `others`.
fn visits_only_in(stops: [Stop], others: [Stop], group: PlannedGroup) -> List<Day> {
  visits.visits_to(group.itinerary, stops).filter(it => not others.has(it)).map(it => it.day)
}

test "whatever the groups do next, a suggestion that's accepted leaves each visit within three days" (
  legs: List<(Spot, Gap)>,
  ours: List<(Spot, Gap)>,
  theirs: List<(Spot, Gap)>,
  changed_moves: List<(Spot, Gap)>,
) {
  stops = stops_from(legs)
  shown = plan_of(stops, [stays_from(ours), stays_from(theirs)])
  later_plans = [
    copy shown,
    plan_of(stops, [stays_from(ours), stays_from(changed_moves)]),
    plan_of(stops, [stays_from(changed_moves), stays_from(theirs)]),
  ]

  for offer in offers(shown, line_atlas(), shown.groups[0], none) {
    changed = after_taking(offer.suggestion, stops)
    for plan in later_plans {
      if not is_sound(offer.suggestion, plan, line_atlas(), plan.groups[0]) { continue }
      for group in plan.groups {
        for was in visits_only_in(stops, changed, group) {
          expect visits_only_in(changed, stops, group).any(day => (day - was).abs() <= 3)
        }
      }
    }
  }
}

// ## Against a plain model

// How many days' walk each place is along the line from Korr.
fn distance(place_id: Str) -> Int {
  match place_id {
    "korr" => 0
    "kargi" => 2
    else => 5
  }
}

fn is_there(group: PlannedGroup, stop: Stop) -> Bool {
  group.itinerary.stays.any(
    it => it.place_id == stop.place_id and it.first_day <= stop.day <= it.last_day
  )
}

// Reads NOTES.md's rules one by one. No stop that's given here is fixed.
fn is_allowed(plan: Plan, stop: Stop, replaces: Stop?) -> Bool {
  (ours, kept) = (plan.groups[0], plan.stops.filter(it => replaces != it))
  last_made = plan.stops.last_where(it => it.day < plan.today) else never
  has_time = kept.all(other => {
    walk_days = (distance(other.place_id) - distance(stop.place_id)).abs()
    if other.day >= plan.today { return (other.day - stop.day).abs() > walk_days }
    other != last_made
      or kept.any(it => plan.today <= it.day < stop.day)
      or stop.day - plan.today >= walk_days
  })

  is_spaced = plan.stops.all(it => not is_there(ours, it) or (it.day - stop.day).abs() > 3)
  if not (has_time and is_spaced and is_there(ours, stop)) { return false }
  for i in 1..plan.stops.size {
    (before, late) = (plan.stops[i - 1], plan.stops[i])
    if late.is_late
        and (replaces == late or replaces == before or before.day < stop.day < late.day) {
      return false
    }
  }

  moved = replaces else return true

  // They can't be further from the stop that they're heading for than the days left until it.
  can_turn = (distance(moved.place_id) - distance(stop.place_id)).abs()
    <= (moved.day - plan.today) + (stop.day - plan.today)
  can_turn
    and moved.day > plan.today
    and not is_there(ours, moved)
    and not plan.promised_days.has(moved.day)
    and not kept.any(it => min(moved.day, stop.day) < it.day < max(moved.day, stop.day))
    and plan.groups.all(
      it => not is_there(it, moved) or (is_there(it, stop) and (moved.day - stop.day).abs() <= 3)
    )
}

// Tries every place on every day, as a new stop and in place of every stop. The best come first.
fn all_ways_to_cut(wait: Wait, plan: Plan) -> List<(Stop, Stop?)> {
  var found = List<(Stop, Stop?)>()
  for day in march(2)..march(50) {
    if day <= wait.from or (day >= wait.until and not wait.is_open) { continue }
    for spot in Spot.all {
      stop = Stop { day, place_id: spot.name }
      if is_allowed(plan, stop, none) { found.push((stop, none)) }
      for moved in plan.stops {
        if is_allowed(plan, stop, moved) { found.push((stop, moved)) }
      }
    }
  }

  found.sorted_by(
    ((stop, replaces)) => (
      max(stop.day - wait.from, wait.until - stop.day),
      -plan.groups.count(group => is_there(group, stop)),
      replaces is none,
    )
  )
}

type LostDay = Int where 2 <= it <= 30

test "the first suggestion is the best of all that the rules allow, in the wait that matters most" (
  legs: List<(Spot, Gap)>,
  ours: List<(Spot, Gap)>,
  theirs: List<(Spot, Gap)>,
  lost: LostDay?,
  late: Gap?,
  promised: Gap?,
) {
  var stops = stops_from(legs)
  if late is some(at) and at < stops.size { stops[at].is_late = true }
  var plan = plan_of(stops, [stays_from(ours), stays_from(theirs)])
  if promised is some(at) and at < stops.size { plan.promised_days.push(stops[at].day) }
  lost_day = lost.map(day => march(day))
  found = offers(plan, line_atlas(), plan.groups[0], lost_day)
  can_be_cut = plan.groups[0].waits.filter(wait => not all_ways_to_cut(wait, plan).is_empty())
  expect found.is_empty() == can_be_cut.is_empty()
  first = found.first() else return

  with_lost_visit = can_be_cut.first_where(wait => {
    lost_day is some(day) and wait.from < day and (wait.is_open or day < wait.until)
  })

  if with_lost_visit is some(wait) {
    expect first.wait == wait
  } else {
    expect can_be_cut.all(wait => wait.days() <= first.wait.days())
  }

  expect (first.suggestion.stop, first.suggestion.replaces) == all_ways_to_cut(first.wait, plan)[0]
}

// ## On the road

// Four places on a loop of 11 days, so that there are two ways round, and one is always quicker.
table Well | days_round: Int {
  korr     | 0
  kargi    | 2
  maikona  | 5
  bubisa   | 8
}

fn loop_atlas() -> Atlas {
  Atlas([
    Walk { from: "korr", to: "kargi", days: 2 },
    Walk { from: "kargi", to: "maikona", days: 3 },
    Walk { from: "maikona", to: "bubisa", days: 3 },
    Walk { from: "bubisa", to: "korr", days: 3 },
  ])
}

fn days_between(one: Int, other: Int) -> Int {
  min((one - other).floor_mod(11), (other - one).floor_mod(11))
}

// The camels' last stop was long ago. They set out for the next as late as they could, and this
// walks them a day at a time.
test "a stop is moved just when the camels can get there, whether or not they've set out" {
  (last, due, wanted) = (Well.all[each(0..4)], Well.all[each(0..4)], Well.all[each(0..4)])
  for due_day in 2..=8 {
    var position = last.days_round
    while days_between(position, due.days_round) > due_day - 1 {
      is_forward =
        days_between(position + 1, due.days_round) < days_between(position - 1, due.days_round)
      position += if is_forward { 1 } else { -1 }
    }

    moved = stop_at(due.name, due_day)
    for day in 2..=8 {
      plan = plan_of([stop_at(last.name, -20), moved], [[stay_at(wanted.name, day, day)]])
      if meets(moved, plan.groups[0].itinerary) { continue }
      can_get_there =
        [position, last.days_round].all(from => days_between(from, wanted.days_round) <= day - 1)
      suggestion = Suggestion { stop: stop_at(wanted.name, day), replaces: moved }
      expect is_sound(suggestion, plan, loop_atlas(), plan.groups[0]) == can_get_there
    }
  }
}
