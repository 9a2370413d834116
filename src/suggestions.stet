// Offering a librarian stops for a group, and putting the one that they accept in the plan.
part proofs/suggestions

import calls
import server/backend { Now, Staff, Tx }
import ../share/atlas { Atlas, Walk }
import ../share/days { Day, today_at }
import ../share/itinerary { Itinerary }
import ../share/route { Stop }
import ../share/visits { meets }
import ./access
import ./called_off
import ./news { Notice }
import ./plan { Plan, PlannedGroup }
import ./state { SavedStop, State }
import ./stops
import ./suggesting { Offer, Suggestion }

export query for_group(librarian: Staff, now: Now, db: State, group_id: Text) -> List<Offer> {
  claim if succeeds {
    every offer in result {
      keeps_the_rules(offer.suggestion, db, today_at(now), group_id)
    }
  }

  whole = plan.build(db, librarian, today_at(now))
  (group, pass) = (group_in(whole, group_id), access.librarians_pass(librarian, group_id))
  notice = pass.notice(db).map(saved => news.describe(db, pass, saved, whole.today))
  offers_for(db, whole, Atlas(whole.walks), group, notice)
}

// A group's page and its notice both offer these.
pub fn offers_for(
  db: State,
  whole: Plan,
  atlas: Atlas,
  group: PlannedGroup,
  notice: Notice?,
) -> List<Offer> {
  proved require whole.has_recent_rows(db, whole.today)
    and whole.groups.has(group)
    and atlas.walks == whole.walks
  claim every offer in result { keeps_the_rules(offer.suggestion, db, whole.today, group.id) }

  proof sound_ones_keep_the_rules(whole, atlas, group, db)
  suggesting.offers(whole, atlas, group, lost_day: day_to_make_up(notice, group))
}

// The day of the notice's first lost visit that no other has followed yet.
fn day_to_make_up(notice: Notice?, group: PlannedGroup) -> Day? {
  listed = try notice
  unmet = listed.called_off.filter(visit => visit.day() > group.waits[0].from)
  (listed.missed + unmet).map(visit => visit.day()).min()
}

export mutation accept(
  librarian: Staff,
  now: Now,
  edit db: State,
  edit tx: Tx,
  group_id: Text,
  suggestion: Suggestion,
) {
  claim if succeeds {
    was_accepted(suggestion, old db, db, today_at(now), group_id)
  }

  claim identical(db, State { ..old db, stops: db.stops })

  apply(edit db, librarian, today_at(now), group_id, suggestion, tx.new_id())
}

// `new_id` is for a stop that's added. One that's moved keeps its own.
pub fn apply(
  edit db: State,
  librarian: Staff,
  today: Day,
  group_id: Str,
  suggestion: Suggestion,
  new_id: Text,
) {
  claim if succeeds { was_accepted(suggestion, old db, db, today, group_id) }
  claim identical(db, State { ..old db, stops: db.stops })

  (whole, earlier) = (plan.build(db, librarian, today), db.route())
  (atlas, group) = (Atlas(whole.walks), group_in(whole, group_id))
  if not suggesting.is_sound(suggestion, whole, atlas, group) {
    fail calls.invalid("The plan has changed, and that suggestion no longer fits it.")
  }

  proof sound_ones_keep_the_rules(whole, atlas, group, db)
  Stop { day, place_id, .. } = suggestion.stop
  if suggestion.replaces is some(moved) {
    kept = stops.kept_of(db, moved.day, :moved_by_suggestion)
    db.stops.remove(moved.day)
    db.stops.put(day, SavedStop { ..kept, place_id })
  } else {
    db.stops.put(day, SavedStop { id: new_id, place_id })
  }

  stops.check_walks(db, earlier, today)
}

fn group_in(whole: Plan, id: Str) -> PlannedGroup {
  whole.groups.first_where(group => group.id == id)
    else fail calls.not_found("That group has been removed.")
}

// ## The rules

// The rules for a suggestion, said of the saved rows, and not of the Plan that the search is given.
pub spec fn keeps_the_rules(suggestion: Suggestion, db: State, today: Day, group_id: Text) -> Bool {
  opaque

  stop = suggestion.stop
  db.groups.row(group_id) is not none
    and meets(stop, db.itinerary_of(group_id))
    and suggestion.allows_for_walks(db.route(), db.recorded_walks(), today)
    and suggestion.spares_lost_days(db.route())
    and if suggestion.replaces is some(moved) {
      db.route().has(moved)
        and not moved.is_fixed
        and moved.day > today
        and (every (id, _) in db.groups.entries() {
          not called_off.is_promised(moved.day, id, db, today)
        })
        and every (id, _) in db.groups.entries() {
          if meets(moved, db.itinerary_of(id)) {
            meets(stop, db.itinerary_of(id))
              and -3 <= stop.day - moved.day <= 3
              and any shifted in suggestion.shifts { shifted.id == id }
          }
        }
    }
}

// The suggestion kept the rules at the moment that it was accepted. Its stop is saved, with the
// id and note of any that it replaces. That one is gone, and every other day is as it was.
pub spec fn was_accepted(
  suggestion: Suggestion,
  before: State,
  after: State,
  today: Day,
  group_id: Text,
) -> Bool {
  (stop, moved) = (suggestion.stop, suggestion.replaces)
  keeps_the_rules(suggestion, before, today, group_id)
    and after.stops.row(stop.day) is some(saved)
    and saved.on(stop.day) == Stop {
      day: stop.day,
      id: moved?.id else saved.id_on(stop.day),
      place_id: stop.place_id,
      note: moved?.note else "",
    }
    and every day: Day {
      day == stop.day
        or after.stops.row(day) == if moved?.day == day { none } else { before.stops.row(day) }
    }
}
