// A group's movements, which its contacts enter. A librarian may enter them too.
import calls { Edit, Seen }
import time { Date }
import server/backend { Now, Tx, User }
import ../share/days { Day, date_of, days_back, span, today_at }
import ../share/itinerary { Itinerary, Stay }
import ./access { Pass }
import ./called_off { Line, Reader }
import ./dates
import ./places { PlaceName }
import ./sightings { Sightings }
import ./state { Note, State }
import ./telling

pub data StayDetails { place_id: Text, first_day: Date, last_day: Date, note: Note = "" }
pub data ListedStay { stay: Stay, details: StayDetails }

// All that a contact is shown. A librarian's differs only in the days on the called-off lines.
pub data Movements {
  group_id: Text,
  group_name: Text,
  today: Day,
  stays: List<ListedStay>,
  library: Sightings,
  called_off: List<Line>,
  place_names: List<PlaceName>,
}

// It has the stops that the group is told of, with their marks, and this user's called-off lines.
pub spec fn Movements.are_true(self, group_id: Text, db: State, user: User, today: Day) -> Bool {
  saved = db.groups.row(group_id) else return false
  told = sightings.of(db.itinerary_of(group_id), saved.waiting_since, db.route(), today)
  @library == sightings.with_saved_marks(told, db, group_id)
    and called_off.are_the_lines(@called_off, group_id, Reader(user), db, today)
}

spec fn has_saved(db: State, group_id: Text, details: StayDetails) -> Bool {
  any stay in db.itinerary_of(group_id).stays {
    (stay.place_id, stay.note) == (details.place_id, details.note)
      and (stay.first_day, stay.last_day)
        == (details.first_day.day_number(), details.last_day.day_number())
  }
}

fn StayDetails.new(stay: Stay) -> StayDetails {
  (first_day, last_day) = (date_of(stay.first_day), date_of(stay.last_day))
  StayDetails { place_id: stay.place_id, first_day, last_day, note: stay.note }
}

export query of_group(user: User, now: Now, db: State, group_id: Text) -> Movements {
  claim if succeeds { result.are_true(group_id, db, user, today_at(now)) }

  movements(db, user, access.pass(db, user, group_id), today_at(now))
}

pub fn movements(db: State, user: User, pass: Pass, today: Day) -> Movements {
  claim if succeeds { result.are_true(pass.group_id(), db, user, today) }

  (group, whole_itinerary) = (pass.group(db), pass.itinerary(db))
  recent = whole_itinerary.since(today - days_back).stays
  stops = db.route()
  told = sightings.of(whole_itinerary, group.waiting_since, stops, today)
  Movements {
    group_id: pass.group_id(),
    group_name: group.name,
    today,
    stays: recent.map(stay => ListedStay { stay, details: StayDetails(stay) }),
    called_off: called_off.lines(db, pass, stops, told, Reader(user), today),
    library: sightings.marked(told, db, pass),
    place_names: places.names_in(db),
  }
}

export mutation add(user: User, edit db: State, edit tx: Tx, group_id: Text, details: StayDetails) {
  claim if succeeds { has_saved(db, group_id, details) }

  pass = access.pass(db, user, group_id)
  first_day = dates.near_today(details.first_day, today_at(tx.now), "first_day")
  put(edit db, user, tx.now, pass, tx.new_id(), first_day, details)
}

export mutation update(
  user: User,
  now: Now,
  edit db: State,
  group_id: Text,
  id: Text,
  change: Edit<StayDetails>,
) -> StayDetails {
  claim if succeeds { has_saved(db, group_id, result) }

  pass = access.pass(db, user, group_id)
  saved = find(pass.itinerary(db), id)
  details = change.over(StayDetails(saved))

  // A long stay may have begun further back than a new one could.
  first_day = if details.first_day == date_of(saved.first_day) {
    saved.first_day
  } else {
    dates.near_today(details.first_day, today_at(now), "first_day")
  }

  put(edit db, user, now, pass, id, first_day, details)
  details
}

export mutation remove(user: User, now: Now, edit db: State, group_id: Text, seen: Seen<Stay>) {
  claim if succeeds {
    db.itinerary_of(group_id).stays
      == (old db.itinerary_of(group_id)).stays.filter(it => it.id != seen.value.id)
  }

  pass = access.pass(db, user, group_id)
  current = pass.itinerary(db)
  seen.check_unchanged(find(current, seen.value.id))
  telling.save_and_tell(edit db, user.id, now, pass, current.without(seen.value.id))
}

fn find(current: Itinerary, id: Str) -> Stay {
  current.find(id) else fail calls.not_found("Someone has removed that stay.")
}

fn put(
  edit db: State,
  user: User,
  now: Moment,
  pass: Pass,
  id: Str,
  first_day: Day,
  details: StayDetails,
) {
  // It's saved as it was entered, unless its last day or its place is wrong, or it overlaps
  // another.
  spec last = details.last_day.day_number()
  spec others = (old db.itinerary_of(pass.group_id())).stays.filter(it => it.id != id)
  claim succeeds
    == (max(first_day, today_at(now) - 90) <= last <= today_at(now) + 180
      and old db.places.row(details.place_id) is not none
      and every other in others { other.last_day < first_day or last < other.first_day })
  claim if succeeds {
    entered = Stay { id, place_id: details.place_id, first_day, last_day: last, note: details.note }
    is_permutation(db.itinerary_of(pass.group_id()).stays, others + [entered])
  }

  last_day = dates.near_today(details.last_day, today_at(now), "last_day")
  if last_day < first_day {
    fail calls.invalid("The last day can't be before the first.", field: "last_day")
  }

  if not db.places.has(details.place_id) {
    fail calls.invalid("Choose one of the places in the list.", field: "place_id")
  }

  stay = Stay { id, place_id: details.place_id, first_day, last_day, note: details.note }
  current = pass.itinerary(db)
  if current.clash_with(stay) is some(other) {
    taken = "{db.place_name(other.place_id)}, {span(other.first_day, other.last_day)}"
    fail calls.invalid("Those days overlap the stay at {taken}. Change that one first.")
  }

  telling.save_and_tell(edit db, user.id, now, pass, current.with_stay(stay))
}
