// What a saved notice has to say, by the group's dates and the route as they are now.
import ../share/days { Day }
import ../share/itinerary { Itinerary, Stay }
import ../share/route { Stop }
import ../share/visits { LostVisit, has_visit_on }
import ./access { Pass }
import ./state { SavedNotice, State }

// A stay that's been added has no `was`, and one that's been removed has no `now`.
pub data StayChange { key id: Text, was: Stay?, now: Stay? }

// All that has changed since a librarian last cleared this group's notice. `missed` has the visits
// still to come that its new plans have lost. Some of their stops may have left the plan since.
// `called_off` has the visits that delays have taken, whether or not their days have passed.
// `taken_back` has ids and not names, so that renaming a place doesn't change what was seen.
pub data Notice {
  group_id: Text,
  changes: List<StayChange>,
  missed: List<LostVisit>,
  called_off: List<LostVisit>,
  taken_back: List<Text>,
}

pub fn Notice.is_empty(self) -> Bool {
  @changes.is_empty() and not @has_losses() and @taken_back.is_empty()
}

pub fn Notice.has_losses(self) -> Bool { not @missed.is_empty() or not @called_off.is_empty() }

pub fn describe(db: State, pass: Pass, saved: SavedNotice, today: Day) -> Notice {
  claim result.group_id == pass.group_id() and result.taken_back == saved.taken_back
  claim if db.notice_of(pass.group_id()) == saved { shows_what_is_missed(result, db, today) }
  claim if db.notice_of(pass.group_id()) == saved { shows_what_was_called_off(result, db) }
  claim if have_changed(saved.before, db.itinerary_of(pass.group_id())) {
    not result.changes.is_empty()
  }

  current = pass.itinerary(db)
  missed = still_missed(saved.missed, db.route(), current, today)
  visit_days = visits.days_met(current, db.route())
  called_off =
    saved.called_off.filter(visit => not visit_days.has(visit.day())).sorted_by(it => it.day())
  Notice {
    group_id: pass.group_id(),
    changes: differences(saved.before, current),
    missed,
    called_off,
    taken_back: saved.taken_back,
  }
}

// A visit stays missed if its stop is moved or removed. Only a visit on the same day makes it good.
pub fn still_missed(
  due: [LostVisit],
  stops: [Stop],
  itinerary: Itinerary,
  today: Day,
) -> List<LostVisit> {
  claim every visit: LostVisit {
    result.has(visit)
      == (due.has(visit)
        and visit.day() >= today
        and not has_visit_on(visit.day(), itinerary, stops))
  }

  visit_days = visits.days_met(itinerary, stops)
  due.filter(visit => visit.day() >= today and not visit_days.has(visit.day()))
}

fn differences(before: Itinerary, after: Itinerary) -> List<StayChange> {
  claim if have_changed(before, after) { not result.is_empty() }

  var changes = List<StayChange>()
  for was in before.stays {
    if after.find(was.id) is none { changes.push(StayChange { id: was.id, was, now: none }) }
  }

  for now in after.stays {
    was = before.find(now.id)
    if was != now { changes.push(StayChange { id: now.id, was, now }) }
  }

  changes
}

// ## The rules

pub spec fn has_news(db: State, group_id: Text, today: Day) -> Bool {
  saved = db.notice_of(group_id) else return false
  have_changed(saved.before, db.itinerary_of(group_id))
    or not saved.taken_back.is_empty()
    or any day: Day { is_missed(db, group_id, day, today) }
    or any visit: LostVisit { is_called_off(db, group_id, visit) }
}

// Whether a stay has been added, changed or removed.
spec fn have_changed(before: Itinerary, after: Itinerary) -> Bool {
  (any stay in after.stays { not before.stays.has(stay) })
    or any stay in before.stays { not after.stays.any(other => other.id == stay.id) }
}

// It shows just the missed visits that no stop makes good, whatever has become of their stops.
pub spec fn shows_what_is_missed(notice: Notice, db: State, today: Day) -> Bool {
  every day: Day {
    notice.missed.any(it => it.day() == day) == is_missed(db, notice.group_id, day, today)
  }
}

spec fn is_missed(db: State, group_id: Text, day: Day, today: Day) -> Bool {
  is_owed(db, group_id, day, today) and not has_visit_on(day, db.itinerary_of(group_id), db.route())
}

// The group's notice has recorded a missed visit on this day, which is still to come.
pub spec fn is_owed(db: State, group_id: Text, day: Day, today: Day) -> Bool {
  day >= today and db.notice_of(group_id) is some(saved) and saved.missed.any(it => it.day() == day)
}

// It shows just the visits that delays took, apart from those on a day when a stop meets the group.
pub spec fn shows_what_was_called_off(notice: Notice, db: State) -> Bool {
  every visit: LostVisit {
    notice.called_off.has(visit) == is_called_off(db, notice.group_id, visit)
  }
}

spec fn is_called_off(db: State, group_id: Text, visit: LostVisit) -> Bool {
  db.notice_of(group_id) is some(saved)
    and saved.called_off.has(visit)
    and not has_visit_on(visit.day(), db.itinerary_of(group_id), db.route())
}
