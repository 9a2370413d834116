// The library's stops, which a librarian plans. One in the past records a stop that was made.
import calls { Edit, Seen }
import time { Date }
import server/backend { Now, Staff, Tx }
import ../share/atlas { Atlas }
import ../share/days { Day, date_of, short, today_at }
import ../share/route { Stop }
import ../share/visits { meets }
import ./access
import ./dates
import ./state { Note, SavedStop, State }

pub data StopDetails { place_id: Text, day: Date, is_fixed: Bool = false, note: Note = "" }

export mutation add(
  _librarian: Staff,
  now: Now,
  edit db: State,
  edit tx: Tx,
  details: StopDetails,
) {
  // It's refused for its date, its place or a day that's taken, and otherwise only for a walk.
  spec today = today_at(now)
  spec day = details.day.day_number()
  claim if may_enter(old db, details, today) and old db.stops.row(day) is none {
    succeeds == db.allows_for_walks(old db.route(), today)
      and has_saved(db, details)
      and db.stops.differs_only_at(old db.stops, day)
  } else {
    fails
  }

  earlier = db.route()
  put(edit db, SavedStop { id: tx.new_id(), place_id: details.place_id }, details, today_at(now))
  check_walks(db, earlier, today_at(now))
}

export mutation update(
  _librarian: Staff,
  now: Now,
  edit db: State,
  day: Day,
  id: Text,
  change: Edit<StopDetails>,
) -> StopDetails {
  claim if succeeds { has_saved(db, result) }

  // It changes the stop that was opened, and no other.
  claim if succeeds {
    is_on(old db, id, day) and is_on(db, id, result.day.day_number()) and every other: Day {
      other == day
        or old db.stops.row(other) is none
        or db.stops.row(other) == old db.stops.row(other)
    }
  }

  SavedStop { place_id, is_fixed, note, .. } = find(db, day, id)
  details = change.over(StopDetails { place_id, day: date_of(day), is_fixed, note })
  replace_stop(edit db, day, details, today_at(now))
  details
}

fn replace_stop(edit db: State, old_day: Day, details: StopDetails, today: Day) {
  proved require db.stops.row(old_day) is not none
  spec day = details.day.day_number()
  claim if may_enter(old db, details, today) and (day == old_day or old db.stops.row(day) is none) {
    succeeds == db.allows_for_walks(old db.route(), today)
      and has_saved(db, details)
      and db.stops.row(day)?.id == old db.stops.row(old_day)?.id_on(old_day)
      and every other: Day {
        other == day
          or db.stops.row(other) == if other == old_day { none } else { old db.stops.row(other) }
      }
  } else {
    fails
  }

  (earlier, old_place_id) = (db.route(), db.stops.get(old_day)?.place_id)
  is_moved = details.day.day_number() != old_day or old_place_id != details.place_id
  kept = kept_of(db, old_day, if is_moved { :moved_by_hand } else { :edited_in_place })
  db.stops.remove(old_day)
  put(edit db, kept, details, today)
  check_walks(db, earlier, today)
}

// A librarian decides to remove a stop by who would lose a visit. Their ids are in order.
pub data Removal { stop: Stop, group_ids: List<Text> }

export mutation remove(librarian: Staff, now: Now, edit db: State, seen: Seen<Removal>) {
  spec day = seen.value.stop.day
  claim if succeeds {
    is_on(old db, seen.value.stop.id, day)
      and db.stops.row(day) is none
      and db.stops.differs_only_at(old db.stops, day)
  }

  shown = seen.value.stop
  (earlier, stop) = (db.route(), find(db, shown.day, shown.id).on(shown.day))
  group_ids = db.groups.all().keys().filter(id => {
    meets(stop, access.librarians_pass(librarian, id).itinerary(db))
  })

  seen.check_unchanged(Removal { stop, group_ids })
  db.stops.remove(stop.day)
  check_walks(db, earlier, today_at(now))
}

spec fn may_enter(db: State, details: StopDetails, today: Day) -> Bool {
  today - 90 <= details.day.day_number() <= today + 180
    and db.places.row(details.place_id) is not none
}

spec fn has_saved(db: State, details: StopDetails) -> Bool {
  db.stops.row(details.day.day_number()) is some(saved)
    and (saved.place_id, saved.is_fixed, saved.note)
      == (details.place_id, details.is_fixed, details.note)
}

pub spec fn is_on(db: State, id: Text, day: Day) -> Bool { db.stops.row(day)?.id_on(day) == id }

// Another stop may have taken the day since this one was shown. With a `place_id`, the stop also
// has to be at that place still.
pub fn find(db: State, day: Day, id: Text, place_id: Text? = none) -> SavedStop {
  if db.stops.get(day) is some(saved)
      and saved.id_on(day) == id
      and (place_id is none or place_id == saved.place_id) {
    return saved
  }

  fail calls.not_found("Someone has moved or removed that stop.")
}

// The ways in which a stop is saved again. It always keeps its id, and keeps its note and whether
// it's fixed unless a form gives others. Its marks are what delays have recorded on it.
pub table Change      | keeps_marks: Bool {
  edited_in_place     | true
  moved_by_hand       | false
  moved_by_suggestion | false
  put_off_by_delay    | true
}

// Returns what this change keeps of the stop that's on `day`. Every move starts from that.
pub fn kept_of(db: State, day: Day, change: Change) -> SavedStop {
  saved = db.stops.get(day) else panic("only a saved stop is changed")
  kept = SavedStop { ..saved, id: saved.id_on(day) }
  if change.keeps_marks { kept } else { SavedStop { ..kept, is_late: false, put_off_from: Map() } }
}

// Saves a form's fields, with the rest of the row from `kept`.
fn put(edit db: State, kept: SavedStop, details: StopDetails, today: Day) {
  StopDetails { place_id, is_fixed, note, .. } = details
  day = dates.near_today(details.day, today, "day")
  if not db.places.has(place_id) {
    fail calls.invalid("Choose one of the places in the list.", field: "place_id")
  }

  if db.stops.get(day) is some(other) {
    fail calls.invalid("The library is already at {db.place_name(other.place_id)} on {short(day)}.")
  }

  db.stops.put(day, SavedStop { ..kept, place_id, is_fixed, note })
}

// Removes the record of the days on which stops were to meet a group.
pub fn forget_group(edit db: State, group_id: Text, today: Day) {
  earlier = db.route()
  for (day, saved) in db.stops.all().to_list() {
    if not saved.put_off_from.has(group_id) { continue }
    var row = copy saved
    _ = row.put_off_from.swap_remove(group_id)
    db.stops.put(day, row)
  }

  check_walks(db, earlier, today)
}

// Ends every change to the stops or the walks. `State.rules` would refuse the change anyway, but
// this says which stops are too close.
pub fn check_walks(db: State, earlier: [Stop], today: Day) {
  claim succeeds == db.allows_for_walks(earlier, today)

  leg = db.rushed_leg(earlier, today) else return
  fail calls.invalid(leg.problem(Atlas(db.recorded_walks()), id => db.place_name(id)))
}
