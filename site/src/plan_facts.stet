// What several screens read from the plan.
import ../../share/days { Day, in_days }
import ../../share/route { Stop }
import ../../share/visits { Wait }
import ../../src/plan { Plan, PlannedGroup }
import ./place_names { name_in }

pub fn coming_stops(plan: Plan) -> List<Stop> { plan.stops.filter(stop => stop.day >= plan.today) }

pub fn place_of(plan: Plan, stop: Stop) -> Text { name_in(plan.place_names, stop.place_id) }

pub fn groups_met(plan: Plan, stop: Stop) -> List<PlannedGroup> {
  plan.groups
    .filter(group => visits.meets(stop, group.itinerary))
    .sorted_by(group => group.name[..])
}

pub fn next_visit(group: PlannedGroup) -> Day? {
  group.waits.first_where(it => not it.is_open)?.until
}

pub fn waited_so_far(plan: Plan, group: PlannedGroup) -> Int { plan.today - group.waits[0].from }

pub fn longest_wait(group: PlannedGroup) -> Text { length_of(visits.longest(group.waits)) }

pub fn length_of(wait: Wait) -> Text {
  if wait.is_open { "{wait.days()}+ days" } else { in_days(wait.days()) }
}

// There are eight colors in style.css, and a name always goes with one.
pub fn hue_of(group: PlannedGroup) -> Int { group.hue % 8 }

pub view GroupChip(group: PlannedGroup) {
  <a class="group-chip camp-{hue_of(group)}" href="/groups/{group.id}">{group.name}</a>
}
