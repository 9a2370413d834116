// The whole plan, which only a librarian sees.
import server/backend { Now, Staff }
import ../share/atlas { Walk }
import ../share/days { Day, days_back, today_at }
import ../share/itinerary { Itinerary }
import ../share/route { Stop }
import ../share/visits { Wait }
import ./access
import ./places { PlaceName }
import ./sample
import ./state { State }

// The stops and stays go back as far as dates can be entered, and the waits go by all of history.
pub data Plan {
  today: Day,
  place_names: List<PlaceName>,
  walks: List<Walk>,
  stops: List<Stop>,
  groups: List<PlannedGroup>,  // Whoever would wait longest is first.
  is_sample: Bool,
}

// `hue` numbers the groups in the order that they were added, to give each its own color.
pub data PlannedGroup {
  key id: Text,
  name: Text,
  hue: Int,
  itinerary: Itinerary,
  waits: List<Wait>,
}

export query whole(librarian: Staff, now: Now, db: State) -> Plan {
  build(db, librarian, today_at(now))
}

pub fn build(db: State, librarian: Staff, today: Day) -> Plan {
  stops = db.route()
  plan_end = max(today, stops.last()?.day else today)
  var groups = List<PlannedGroup>()
  for hue, (id, group) in db.groups.all().to_list() {
    whole_itinerary = access.librarians_pass(librarian, id).itinerary(db)
    visit_days = visits.visits_to(whole_itinerary, stops).map(stop => stop.day)
    groups.push(PlannedGroup {
      id,
      name: group.name,
      hue,
      itinerary: whole_itinerary.since(today - days_back),
      waits: visits.waits(group.waiting_since, visit_days, today, plan_end),
    })
  }

  groups.sort_by(group => (-visits.longest(group.waits).days(), group.name[..]))
  Plan {
    today,
    place_names: places.names_in(db),
    walks: db.recorded_walks(),
    stops: recent(stops, today),
    groups,
    is_sample: sample.is_loaded(db),
  }
}

// Keeps one older stop too, since that's where the walk to the next begins.
fn recent(stops: [Stop], today: Day) -> List<Stop> {
  first = stops.find_last_where(stop => stop.day < today - days_back) else 0
  stops[first..]
}
