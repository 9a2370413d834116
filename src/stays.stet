// A group's movements, which its contacts enter. A librarian may enter them too.
import calls { Edit, Seen }
import time { Date }
import server/backend { Now, Tx, User }
import ../share/days { Day, date_of, days_back, span, today_at }
import ../share/itinerary { Itinerary, Stay }
import ../share/visits { LostVisit }
import ./access { Pass }
import ./dates
import ./notices
import ./places { PlaceName }
import ./plan
import ./roles { Role }
import ./sightings { CalledOffLine, Sightings }
import ./state { Note, State }

pub data StayDetails { place_id: Text, first_day: Date, last_day: Date, note: Note = "" }
pub data ListedStay { stay: Stay, details: StayDetails }

// All that a contact is shown. A librarian's differs only in the days on the called-off lines.
pub data Movements {
  group_id: Text,
  group_name: Text,
  today: Day,
  stays: List<ListedStay>,
  library: Sightings,
  called_off: List<CalledOffLine>,
  place_names: List<PlaceName>,
}

pub spec fn Movements.has_sightings_of(self, group_id: Text, db: State, today: Day) -> Bool {
  saved = db.groups.row(group_id) else return false
  told = sightings.of(db.itinerary_of(group_id), saved.waiting_since, db.route(), today)
  @library == sightings.with_saved_marks(told, db, group_id)
    and @tells_of_delays(group_id, db, today)
}

// It has each called-off visit through the seventh day after, unless a stop meets them that day.
spec fn Movements.tells_of_delays(self, group_id: Text, db: State, today: Day) -> Bool {
  every visit: LostVisit {
    @called_off.any(line => line.visit == visit)
      == (db.called_off_for(group_id).has(visit)
        and today <= visit.day() + 7
        and not @library.visits.any(it => it.day == visit.day()))
  }
}

// Each called-off line has the first day that it may give, and has none only if there's none.
pub spec fn Movements.gives_next_stops(
  self,
  group_id: Text,
  db: State,
  user: User,
  today: Day,
) -> Bool {
  every line in @called_off {
    (if line.next_stop is some(day) { may_give(day, line.visit, group_id, db, user, today) })
      and every day: Day {
        if may_give(day, line.visit, group_id, db, user, today) {
          line.next_stop is some(given) and given <= day
        }
      }
  }
}

spec fn may_give(
  day: Day,
  lost: LostVisit,
  group_id: Text,
  db: State,
  user: User,
  today: Day,
) -> Bool {
  day > lost.day()
    and day >= today
    and db.stops.row(day)?.place_id == lost.place_id()
    and (user.role >= Role.librarian.rank()
      or sightings.is_near_a_stay(day, lost.place_id(), db.itinerary_of(group_id)))
}

spec fn has_saved(db: State, group_id: Text, details: StayDetails) -> Bool {
  any stay in db.itinerary_of(group_id).stays {
    (stay.place_id, stay.note) == (details.place_id, details.note)
      and (stay.first_day, stay.last_day)
        == (details.first_day.day_number(), details.last_day.day_number())
  }
}

fn StayDetails.new(stay: Stay) -> StayDetails {
  (first_day, last_day) = (date_of(stay.first_day), date_of(stay.last_day))
  StayDetails { place_id: stay.place_id, first_day, last_day, note: stay.note }
}

export query of_group(user: User, now: Now, db: State, group_id: Text) -> Movements {
  claim if succeeds { result.has_sightings_of(group_id, db, today_at(now)) }
  claim if succeeds { result.gives_next_stops(group_id, db, user, today_at(now)) }

  // No family is told to wait for a day that's gone, or for a stop that isn't in the plan.
  claim if succeeds {
    every line in result.called_off {
      if line.next_stop is some(day) {
        day >= today_at(now) and db.stops.row(day)?.place_id == line.visit.place_id()
      }
    }
  }

  // The days that a contact is given are just those whose stops no suggestion may move.
  claim if succeeds and user.role < Role.librarian.rank() {
    every day: Day {
      result.called_off.any(line => line.next_stop == day)
        == plan.is_promised(day, group_id, db, today_at(now))
    }
  }

  shown = movements(db, user, access.pass(db, user, group_id), today_at(now))
  proof if user.role < Role.librarian.rank() {
    plan.lines_give_the_promised_days(shown.called_off, group_id, db, today_at(now))
  }

  shown
}

pub fn movements(db: State, user: User, pass: Pass, today: Day) -> Movements {
  claim if succeeds { result.has_sightings_of(pass.group_id(), db, today) }
  claim if succeeds { result.gives_next_stops(pass.group_id(), db, user, today) }

  (group, whole_itinerary) = (pass.group(db), pass.itinerary(db))
  recent = whole_itinerary.since(today - days_back).stays
  stops = db.route()
  library = sightings.of(whole_itinerary, group.waiting_since, stops, today)
  known_stops = if access.is_librarian(user) {
    stops.map(stop => (stop.day, stop.place_id))
  } else {
    library.stops()
  }

  prove every day: Day, place_id: Text {
    if day >= today {
      known_stops.has((day, place_id))
        == (db.stops.row(day)?.place_id == place_id
          and (access.is_librarian(user)
            or sightings.is_near_a_stay(day, place_id, whole_itinerary)))
    }
  }

  Movements {
    group_id: pass.group_id(),
    group_name: group.name,
    today,
    stays: recent.map(stay => ListedStay { stay, details: StayDetails(stay) }),
    called_off: sightings.called_off(pass.called_off(db), library.visits, known_stops, today),
    library: sightings.marked(library, db, pass),
    place_names: places.names_in(db),
  }
}

export mutation add(user: User, edit db: State, edit tx: Tx, group_id: Text, details: StayDetails) {
  claim if succeeds { has_saved(db, group_id, details) }

  pass = access.pass(db, user, group_id)
  first_day = dates.near_today(details.first_day, today_at(tx.now), "first_day")
  put(edit db, user, tx.now, pass, tx.new_id(), first_day, details)
}

export mutation update(
  user: User,
  now: Now,
  edit db: State,
  group_id: Text,
  id: Text,
  change: Edit<StayDetails>,
) -> StayDetails {
  claim if succeeds { has_saved(db, group_id, result) }

  pass = access.pass(db, user, group_id)
  saved = find(pass.itinerary(db), id)
  details = change.over(StayDetails(saved))

  // A long stay may have begun further back than a new one could.
  first_day = if details.first_day == date_of(saved.first_day) {
    saved.first_day
  } else {
    dates.near_today(details.first_day, today_at(now), "first_day")
  }

  put(edit db, user, now, pass, id, first_day, details)
  details
}

export mutation remove(user: User, now: Now, edit db: State, group_id: Text, seen: Seen<Stay>) {
  claim if succeeds {
    db.itinerary_of(group_id).stays
      == (old db.itinerary_of(group_id)).stays.filter(it => it.id != seen.value.id)
  }

  pass = access.pass(db, user, group_id)
  current = pass.itinerary(db)
  seen.check_unchanged(find(current, seen.value.id))
  notices.save_and_tell(edit db, user.id, now, pass, current.without(seen.value.id))
}

fn find(current: Itinerary, id: Str) -> Stay {
  current.find(id) else fail calls.not_found("Someone has removed that stay.")
}

fn put(
  edit db: State,
  user: User,
  now: Moment,
  pass: Pass,
  id: Str,
  first_day: Day,
  details: StayDetails,
) {
  // It's saved as it was entered, unless its last day or its place is wrong, or it overlaps
  // another.
  spec last = details.last_day.day_number()
  spec others = (old db.itinerary_of(pass.group_id())).stays.filter(it => it.id != id)
  claim succeeds
    == (max(first_day, today_at(now) - 90) <= last <= today_at(now) + 180
      and old db.places.row(details.place_id) is not none
      and every other in others { other.last_day < first_day or last < other.first_day })
  claim if succeeds {
    entered = Stay { id, place_id: details.place_id, first_day, last_day: last, note: details.note }
    is_permutation(db.itinerary_of(pass.group_id()).stays, others + [entered])
  }

  last_day = dates.near_today(details.last_day, today_at(now), "last_day")
  if last_day < first_day {
    fail calls.invalid("The last day can't be before the first.", field: "last_day")
  }

  if not db.places.has(details.place_id) {
    fail calls.invalid("Choose one of the places in the list.", field: "place_id")
  }

  stay = Stay { id, place_id: details.place_id, first_day, last_day, note: details.note }
  current = pass.itinerary(db)
  if current.clash_with(stay) is some(other) {
    taken = "{db.place_name(other.place_id)}, {span(other.first_day, other.last_day)}"
    fail calls.invalid("Those days overlap the stay at {taken}. Change that one first.")
  }

  notices.save_and_tell(edit db, user.id, now, pass, current.with_stay(stay))
}
