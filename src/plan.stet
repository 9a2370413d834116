// The whole plan, which only a librarian sees.
import server/backend { Now, Staff }
import ../share/atlas { Walk }
import ../share/days { Day, days_back, today_at }
import ../share/itinerary { Itinerary }
import ../share/route { Stop }
import ../share/visits { Wait }
import ./access
import ./called_off
import ./places { PlaceName }
import ./sample
import ./state { State }

// The stops go back as far as dates can be entered, and then one more. The stays go back as far as
// either, and the waits go by all of history.
pub data Plan {
  today: Day,
  place_names: List<PlaceName>,
  walks: List<Walk>,
  stops: List<Stop>,
  groups: List<PlannedGroup>,  // Whoever would wait longest is first.
  promised_days: List<Day>,    // Called-off lines give these, as contacts read them.
  is_sample: Bool,
}

// `hue` numbers the groups in the order that they were added, to give each its own color.
pub data PlannedGroup {
  key id: Text,
  name: Text,
  hue: Int,
  itinerary: Itinerary,
  waits: List<Wait>,
}

export query whole(librarian: Staff, now: Now, db: State) -> Plan {
  claim succeeds and result == build(db, librarian, today_at(now))

  build(db, librarian, today_at(now))
}

pub fn build(db: State, librarian: Staff, today: Day) -> Plan {
  // Every group is listed once, with the waits that its saved stays and the saved stops give it.
  // `has_recent_rows` says that none is left out.
  claim result.groups.size == db.groups.entries().size
  claim every group in result.groups { has_true_waits(group, db, today) }

  // Nobody is listed below a group that has less to wait.
  claim are_ranked(result.groups)

  // Each stop that's listed meets just the groups that it does by the saved rows.
  claim every group in result.groups {
    every stop in result.stops {
      visits.meets(stop, group.itinerary) == visits.meets(stop, db.itinerary_of(group.id))
    }
  }

  // Nothing that a suggestion depends on is left out.
  claim result.has_recent_rows(db, today)

  stops = db.route()
  listed_stops = recent(stops, today)
  first_day = min(today - days_back, listed_stops.first()?.day else today)

  // So the stays that are left out meet no stop that's listed.
  prove every stop in listed_stops { stop.day >= first_day }
  groups = ranked_groups(db, librarian, stops, first_day, today)
  Plan {
    today,
    place_names: places.names_in(db),
    walks: db.recorded_walks(),
    stops: listed_stops,
    groups,
    promised_days: called_off.promised_days(db, librarian, today),
    is_sample: sample.is_loaded(db),
  }
}

// Each has its stays from `first_day` on.
fn ranked_groups(
  db: State,
  librarian: Staff,
  stops: [Stop],
  first_day: Int,
  today: Day,
) -> List<PlannedGroup> {
  proved require stops == db.route()
  claim result.size == db.groups.entries().size and are_ranked(result)
  claim every (id, _) in db.groups.entries() {
    any group in result { group.id == id }
  }

  claim every group in result {
    has_true_waits(group, db, today)
      and has_stays_since(first_day, group.itinerary, db.itinerary_of(group.id))
  }

  plan_end = visits.end_of_plan(stops, today)
  var groups = List<PlannedGroup>()
  for hue, (id, group) in db.groups.all().to_list() {
    whole_itinerary = access.librarians_pass(librarian, id).itinerary(db)
    visit_days = visits.days_met(whole_itinerary, stops)
    groups.push(PlannedGroup {
      id,
      name: group.name,
      hue,
      itinerary: whole_itinerary.since(first_day),
      waits: visits.waits(group.waiting_since, visit_days, today, plan_end),
    })
  }

  rank(edit groups)
  groups
}

// The ranking's proof is only quick while it sees nothing but the waits, so this stays apart.
fn rank(edit groups: List<PlannedGroup>) {
  claim is_permutation(groups, old groups) and are_ranked(groups)

  groups.sort_by(group => (-visits.longest(group.waits).severity(), group.name[..]))
}

// Keeps one older stop too, since that's where the walk to the next begins.
fn recent(stops: [Stop], today: Day) -> List<Stop> {
  claim has_recent_stops(result, stops, today)

  first = stops.find_last_where(stop => stop.day < today - days_back) else 0
  stops[first..]
}

// ## The rules

pub spec fn Plan.has_recent_rows(self, db: State, today: Day) -> Bool {
  @today == today
    and @walks == db.recorded_walks()
    and has_recent_stops(@stops, db.route(), today)
    and called_off.are_the_promised_days(@promised_days, db, today)
    and (every (id, _) in db.groups.entries() {
      any group in @groups { group.id == id }
    })
    and every group in @groups {
      db.groups.row(group.id) is not none
        and has_recent_stays(group.itinerary, db.itinerary_of(group.id), today)
    }
}

pub spec fn has_recent_stays(part: Itinerary, itinerary: Itinerary, today: Day) -> Bool {
  has_stays_since(today - 90, part, itinerary)
}

spec fn has_stays_since(day: Int, part: Itinerary, itinerary: Itinerary) -> Bool {
  (every stay in part.stays { itinerary.stays.has(stay) })
    and every stay in itinerary.stays { stay.last_day < day or part.stays.has(stay) }
}

pub spec fn has_recent_stops(part: [Stop], stops: [Stop], today: Day) -> Bool {
  left_out = stops.size - part.size
  left_out >= 0
    and part == stops[left_out..]
    and (left_out == 0 or (part.size > 0 and part[0].day < today - 90))
}

spec fn has_true_waits(group: PlannedGroup, db: State, today: Day) -> Bool {
  saved = db.groups.row(group.id) else return false
  (itinerary, stops) = (db.itinerary_of(group.id), db.route())
  plan_end: Day = if stops.last() is some(last) and last.day > today { last.day } else { today }
  group.name == saved.name
    and visits.are_the_waits(
      group.waits,
      saved.waiting_since,
      visits.days_met(itinerary, stops),
      today,
      plan_end,
    )
}

spec fn are_ranked(groups: [PlannedGroup]) -> Bool {
  every lower in 0..groups.size {
    every higher in 0..lower { waits_as_long(groups[higher], groups[lower]) }
  }
}

// An open wait goes on past the end of the plan, so it outlasts a closed one of as many days.
spec fn waits_as_long(group: PlannedGroup, other: PlannedGroup) -> Bool {
  every wait in other.waits {
    any own in group.waits {
      own.days() > wait.days() or (own.days() == wait.days() and (own.is_open or not wait.is_open))
    }
  }
}
