import ../share/days { march }
import ../share/itinerary { Itinerary, Stay, stay_at }
import ../share/route { line_atlas, stop_at }

// Today is 1 March, and every group has waited since 19 February. The first is the one to help.
fn plan_of(stops: List<Stop>, itineraries: [List<Stay>]) -> Plan {
  (today, plan_end) = (march(1), max(march(1), stops.last()?.day else 0))
  var groups = List<PlannedGroup>()
  for hue, stays in itineraries {
    itinerary = Itinerary { stays }
    visit_days = visits.visits_to(itinerary, stops).map(stop => stop.day)
    waits = visits.waits(march(-9), visit_days, today, plan_end)
    groups.push(PlannedGroup { id: "{hue}", name: "group {hue}", hue, itinerary, waits })
  }

  Plan { today, place_names: [], walks: line_atlas().walks, stops, groups, is_sample: false }
}

fn suggested(plan: Plan, lost_day: Day? = none) -> List<Text> {
  offers(plan, line_atlas(), plan.groups[0], lost_day).map(offer => {
    Suggestion { stop, replaces, .. } = offer.suggestion
    how: Text = if replaces is some(moved) { "move {moved.day - march(0)} to" } else { "add" }
    "{how} {stop.place_id} {stop.day - march(0)}"
  })
}

test "a group that has no visit is offered the first day that the camels can reach it" {
  expect suggested(plan_of([stop_at("korr", 1)], [[stay_at("maikona", 1, 20)]]))
    == ["add maikona 7"]
  expect suggested(plan_of([], [[stay_at("maikona", 1, 20)]])) == ["add maikona 2"]
  expect suggested(plan_of([stop_at("korr", 1)], [[stay_at("maikona", 1, 6)]])).is_empty()
}

test "days that have already passed aren't counted for the walk" {
  expect suggested(plan_of([stop_at("korr", -20)], [[stay_at("kargi", 1, 20)]])) == ["add kargi 3"]
}

test "a stop that meets nobody is moved, unless it's fixed" {
  stays: List<Stay> = [stay_at("kargi", 4, 6)]
  expect suggested(plan_of([stop_at("korr", 5)], [stays])) == ["move 5 to kargi 4"]
  expect suggested(plan_of([Stop { ..stop_at("korr", 5), is_fixed: true }], [stays])).is_empty()
}

test "a stop that another group needs is only moved to where it still meets them" {
  (stops, wanted) = (List.filled(1, stop_at("korr", 5)), List.filled(1, stay_at("korr", 7, 7)))
  expect suggested(plan_of(stops, [wanted, [stay_at("korr", 1, 6)]])) == ["add korr 7"]
  expect suggested(plan_of(stops, [wanted, [stay_at("korr", 1, 7)]]))
    == ["move 5 to korr 7", "add korr 7"]
}

test "a wait is cut in the middle, and the one that lost a visit comes before a longer one" {
  plan = plan_of([stop_at("korr", 21), stop_at("korr", 33)], [[stay_at("korr", 1, 40)]])
  expect suggested(plan) == ["add korr 6"]
  expect suggested(plan, lost_day: march(25)) == ["add korr 27"]
}

type Spot = korr | kargi | maikona
type Gap = Int where 1 <= it <= 8

fn stays_from(moves: [(Spot, Gap)]) -> List<Stay> {
  var stays = List<Stay>(), first = -3
  for (spot, length) in moves[..min(moves.size, 6)] {
    stays.push(stay_at(spot.name, first, first + length - 1))
    first += length
  }

  stays
}

fn stops_from(legs: [(Spot, Gap)]) -> List<Stop> {
  var stops: List<Stop> = [stop_at("korr", -2)]
  for (spot, rest) in legs[..min(legs.size, 5)] {
    last = copy stops[stops.size - 1]
    walk_days = line_atlas().way(last.place_id, spot.name)?.days() else never
    stops.push(Stop { day: last.day + walk_days + rest, place_id: spot.name })
  }

  stops
}

fn after_taking(suggestion: Suggestion, stops: [Stop]) -> List<Stop> {
  (stops.filter(it => suggestion.replaces != it) + [suggestion.stop]).sorted_by(it => it.day)
}

test "taking any suggestion leaves a route that can be walked, with one more visit and none fewer" (
  legs: List<(Spot, Gap)>,
  ours: List<(Spot, Gap)>,
  theirs: List<(Spot, Gap)>,
) {
  stops = stops_from(legs)
  plan = plan_of(stops, [stays_from(ours), stays_from(theirs)])
  for offer in offers(plan, line_atlas(), plan.groups[0]) {
    changed = after_taking(offer.suggestion, stops)
    expect route.rushed_leg(changed, [], line_atlas(), plan.today) is none
    gains = plan.groups.map(group => {
      visits.visits_to(group.itinerary, changed).size
        - visits.visits_to(group.itinerary, stops).size
    })

    expect gains[0] == 1 and gains[1] >= 0
  }
}

// Returns the days of the group's visits that are in `stops`, and not in `others`.
fn visits_only_in(stops: [Stop], others: [Stop], group: PlannedGroup) -> List<Day> {
  visits.visits_to(group.itinerary, stops).filter(it => not others.has(it)).map(it => it.day)
}

test "whatever the groups do next, a suggestion that's accepted leaves each visit within three days" (
  legs: List<(Spot, Gap)>,
  ours: List<(Spot, Gap)>,
  theirs: List<(Spot, Gap)>,
  changed_moves: List<(Spot, Gap)>,
) {
  stops = stops_from(legs)
  shown = plan_of(stops, [stays_from(ours), stays_from(theirs)])
  later_plans = [
    copy shown,
    plan_of(stops, [stays_from(ours), stays_from(changed_moves)]),
    plan_of(stops, [stays_from(changed_moves), stays_from(theirs)]),
  ]

  for offer in offers(shown, line_atlas(), shown.groups[0]) {
    changed = after_taking(offer.suggestion, stops)
    for plan in later_plans {
      if not is_sound(offer.suggestion, plan, line_atlas(), plan.groups[0]) { continue }
      for group in plan.groups {
        for was in visits_only_in(stops, changed, group) {
          expect visits_only_in(changed, stops, group).any(day => (day - was).abs() <= 3)
        }
      }
    }
  }
}
