// Offering a librarian stops for a group, and putting the one that they accept in the plan.
import calls
import server/backend { Now, Staff }
import ../share/atlas { Atlas }
import ../share/days { Day, today_at }
import ./plan { Plan, PlannedGroup }
import ./state { Note, SavedStop, State }
import ./stops
import ./suggesting { Offer, Suggestion }

export query for_group(librarian: Staff, now: Now, db: State, group_id: Text) -> List<Offer> {
  whole = plan.build(db, librarian, today_at(now))
  suggesting.offers(whole, Atlas(whole.walks), group_in(whole, group_id))
}

export mutation accept(
  librarian: Staff,
  now: Now,
  edit db: State,
  group_id: Text,
  suggestion: Suggestion,
) {
  apply(edit db, librarian, today_at(now), group_id, suggestion)
}

pub fn apply(edit db: State, librarian: Staff, today: Day, group_id: Str, suggestion: Suggestion) {
  (whole, earlier) = (plan.build(db, librarian, today), db.route())
  if not suggesting.is_sound(suggestion, whole, Atlas(whole.walks), group_in(whole, group_id)) {
    fail calls.invalid("The plan has changed, and that suggestion no longer fits it.")
  }

  var note: Note = ""
  if suggestion.replaces is some(moved) {
    note = db.stops.get(moved.day)?.note else ""
    db.stops.remove(moved.day)
  }

  db.stops.put(suggestion.stop.day, SavedStop { place_id: suggestion.stop.place_id, note })
  stops.check_walks(db, earlier, today)
}

fn group_in(whole: Plan, id: Str) -> PlannedGroup {
  whole.groups.first_where(group => group.id == id)
    else fail calls.not_found("That group has been removed.")
}
