// The library's stops, which a librarian plans. One in the past records a stop that was made.
import calls { Edit, Seen }
import time { Date }
import server/backend { Now, Staff, Tx }
import ../share/atlas { Atlas }
import ../share/days { Day, date_of, short, today_at }
import ../share/route { Stop }
import ../share/visits { meets }
import ./access
import ./dates
import ./state { Note, SavedStop, State }

pub data StopDetails { place_id: Text, day: Date, is_fixed: Bool = false, note: Note = "" }

export mutation add(
  _librarian: Staff,
  now: Now,
  edit db: State,
  edit tx: Tx,
  details: StopDetails,
) {
  // It's refused for its date, its place or a day that's taken, and otherwise only for a walk.
  spec today = today_at(now)
  spec day = details.day.day_number()
  claim if may_enter(old db, details, today) and old db.stops.row(day) is none {
    succeeds == db.allows_for_walks(old db.route(), today)
      and has_saved(db, details)
      and db.stops.differs_only_at(old db.stops, day)
  } else {
    fails
  }

  earlier = db.route()
  put(edit db, tx.new_id(), details, today_at(now))
  check_walks(db, earlier, today_at(now))
}

export mutation update(
  _librarian: Staff,
  now: Now,
  edit db: State,
  day: Day,
  id: Text,
  change: Edit<StopDetails>,
) -> StopDetails {
  claim if succeeds { has_saved(db, result) }

  // It changes the stop that was opened, and no other.
  claim if succeeds {
    is_on(old db, id, day) and is_on(db, id, result.day.day_number()) and every other: Day {
      other == day
        or old db.stops.row(other) is none
        or db.stops.row(other) == old db.stops.row(other)
    }
  }

  Stop { place_id, is_fixed, note, .. } = find(db, day, id)
  details = change.over(StopDetails { place_id, day: date_of(day), is_fixed, note })
  replace_stop(edit db, day, id, details, today_at(now))
  details
}

fn replace_stop(edit db: State, old_day: Day, id: Text, details: StopDetails, today: Day) {
  spec day = details.day.day_number()
  claim if may_enter(old db, details, today) and (day == old_day or old db.stops.row(day) is none) {
    succeeds == db.allows_for_walks(old db.route(), today)
      and has_saved(db, details)
      and is_on(db, id, day)
      and every other: Day {
        other == day
          or db.stops.row(other) == if other == old_day { none } else { old db.stops.row(other) }
      }
  } else {
    fails
  }

  (earlier, was) = (db.route(), db.stops.get(old_day))
  is_moved = details.day.day_number() != old_day or was?.place_id != details.place_id
  db.stops.remove(old_day)
  put(edit db, id, details, today, over: if is_moved { none } else { was })
  check_walks(db, earlier, today)
}

// A librarian decides to remove a stop by who would lose a visit. Their ids are in order.
pub data Removal { stop: Stop, group_ids: List<Text> }

export mutation remove(librarian: Staff, now: Now, edit db: State, seen: Seen<Removal>) {
  spec day = seen.value.stop.day
  claim if succeeds {
    is_on(old db, seen.value.stop.id, day)
      and db.stops.row(day) is none
      and db.stops.differs_only_at(old db.stops, day)
  }

  (earlier, stop) = (db.route(), find(db, seen.value.stop.day, seen.value.stop.id))
  group_ids = db.groups.all().keys().filter(id => {
    meets(stop, access.librarians_pass(librarian, id).itinerary(db))
  })

  seen.check_unchanged(Removal { stop, group_ids })
  db.stops.remove(stop.day)
  check_walks(db, earlier, today_at(now))
}

spec fn may_enter(db: State, details: StopDetails, today: Day) -> Bool {
  today - 90 <= details.day.day_number() <= today + 180
    and db.places.row(details.place_id) is not none
}

spec fn has_saved(db: State, details: StopDetails) -> Bool {
  db.stops.row(details.day.day_number()) is some(saved)
    and (saved.place_id, saved.is_fixed, saved.note)
      == (details.place_id, details.is_fixed, details.note)
}

pub spec fn is_on(db: State, id: Text, day: Day) -> Bool { db.stops.row(day)?.id_on(day) == id }

// Another stop may have taken the day since this one was shown.
fn find(db: State, day: Day, id: Text) -> Stop {
  if db.stops.get(day) is some(saved) and saved.id_on(day) == id { return saved.on(day) }
  fail calls.not_found("Someone has moved or removed that stop.")
}

// The stop keeps whatever delays have recorded in the row that it's saved `over`.
fn put(edit db: State, id: Text, details: StopDetails, today: Day, over: SavedStop? = none) {
  StopDetails { place_id, is_fixed, note, .. } = details
  day = dates.near_today(details.day, today, "day")
  if not db.places.has(place_id) {
    fail calls.invalid("Choose one of the places in the list.", field: "place_id")
  }

  if db.stops.get(day) is some(other) {
    fail calls.invalid("The library is already at {db.place_name(other.place_id)} on {short(day)}.")
  }

  kept = over else SavedStop { place_id }
  db.stops.put(day, SavedStop { ..kept, id, place_id, is_fixed, note })
}

// Removes the record of the days on which stops were to meet a group.
pub fn forget_group(edit db: State, group_id: Text, today: Day) {
  earlier = db.route()
  for (day, saved) in db.stops.all().to_list() {
    if not saved.put_off_from.has(group_id) { continue }
    var row = copy saved
    _ = row.put_off_from.swap_remove(group_id)
    db.stops.put(day, row)
  }

  check_walks(db, earlier, today)
}

// Ends every change to the stops or the walks. `State.rules` would refuse the change anyway, but
// this says which stops are too close.
pub fn check_walks(db: State, earlier: [Stop], today: Day) {
  claim succeeds == db.allows_for_walks(earlier, today)

  leg = db.rushed_leg(earlier, today) else return
  fail calls.invalid(leg.problem(Atlas(db.recorded_walks()), id => db.place_name(id)))
}
