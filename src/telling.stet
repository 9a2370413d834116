// Recording in a group's notice that its plans have changed, or that a delay has cost it a visit.
import ../share/days { Day, today_at }
import ../share/itinerary { Itinerary, Stay }
import ../share/route { Stop }
import ../share/visits { LostVisit, has_visit_on, meets }
import ./access { Pass }
import ./news
import ./state { SavedNotice, State }

// Saves a group's new movements, and adds the change to its notice.
pub fn save_and_tell(edit db: State, user_id: Str, now: Moment, pass: Pass, changed: Itinerary) {
  spec id = pass.group_id()
  claim db.itinerary_of(id) == changed

  claim db.notice_of(id) is some(notice)
    and lists_what_is_missed(
      notice.missed,
      old db.route(),
      old db.itinerary_of(id),
      changed,
      today_at(now),
    )

  // A further change doesn't hide one that the librarians have yet to clear.
  claim db.notice_of(id)?.before == (old db.notice_of(id)?.before else old db.itinerary_of(id))
  claim every day: Day {
    if news.is_owed(old db, id, day, today_at(now)) and not has_visit_on(day, changed, db.route()) {
      db.notice_of(id) is some(notice) and notice.missed.any(it => it.day() == day)
    }
  }

  // It names the places that it did, and those where this change takes dates back, and no others.
  claim db.notice_of(id) is some(notice) and every place_id: Text {
    notice.taken_back.has(place_id)
      == ((old db.notice_of(id)?.taken_back else []).has(place_id)
        or takes_back(place_id, notice.before, old db.itinerary_of(id), changed))
  }

  claim db.notice_of(id)?.called_off == (old db.notice_of(id)?.called_off else [])

  current = pass.itinerary(db)
  earlier = pass.notice(db)
  before = earlier?.before else current
  missed = missed_visits(db.route(), current, changed, earlier?.missed else [], today_at(now))
  pass.save_itinerary(edit db, changed)
  pass.save_notice(edit db, SavedNotice {
    before,
    missed,
    taken_back: places_taken_back(before, current, changed, earlier?.taken_back else []),
    called_off: earlier?.called_off else [],
    changed_by: user_id,
    changed_at: now,
  })
}

// A stop that was planned since the notice began may be missed too, so each change looks for
// itself.
fn missed_visits(
  stops: [Stop],
  current: Itinerary,
  changed: Itinerary,
  already_missed: [LostVisit],
  today: Day,
) -> List<LostVisit> {
  proved require route.are_in_order(stops)
  claim lists_what_is_missed(result, stops, current, changed, today)
  claim every visit in already_missed {
    visit.day() < today
      or has_visit_on(visit.day(), changed, stops)
      or result.any(it => it.day() == visit.day())
  }

  due = visits.visits_to(current, stops).map(stop => LostVisit.on(stop.day, stop.place_id))
  earlier = already_missed.filter(visit => not due.any(it => it.day() == visit.day()))
  news.still_missed(earlier + due, stops, changed, today).sorted_by(it => it.day())
}

fn places_taken_back(
  before: Itinerary,
  current: Itinerary,
  changed: Itinerary,
  already_named: [Text],
) -> List<Text> {
  claim every place_id: Text {
    result.has(place_id)
      == (already_named.has(place_id) or takes_back(place_id, before, current, changed))
  }

  var named: List<Text> = already_named
  for at, stay in current.stays {
    invariant every place_id: Text {
      named.has(place_id)
        == (already_named.has(place_id) or any done in current.stays[..at] {
          done.place_id == place_id and loses_a_new_day(done, before, changed)
        })
    }

    if loses_a_new_day(stay, before, changed) and not named.has(stay.place_id) {
      named.push(stay.place_id)
    }
  }

  named
}

// This goes day by day, since the same days may have been split among other stays.
fn loses_a_new_day(stay: Stay, before: Itinerary, changed: Itinerary) -> Bool {
  for day in stay.first_day..=stay.last_day {
    if not changed.is_at(stay.place_id, day) and not before.is_at(stay.place_id, day) {
      return true
    }
  }

  false
}

// Adds the visits that a delay has taken to the group's notice, which keeps all that it had.
pub fn tell_of_delay(edit db: State, user_id: Str, now: Moment, pass: Pass, taken: [LostVisit]) {
  spec id = pass.group_id()
  claim db.notice_of(id) is some(saved) and every visit in taken { saved.called_off.has(visit) }
  claim keeps_notice(old db.notice_of(id), db.notice_of(id), db.itinerary_of(id))
  claim identical(db, State { ..old db, notices: db.notices })
  claim db.notices.differs_only_at(old db.notices, id)

  notice = pass.notice(db) else SavedNotice {
    before: pass.itinerary(db),
    missed: [],
    changed_by: user_id,
    changed_at: now,
  }

  called_off = notice.called_off + taken.filter(visit => not notice.called_off.has(visit))
  pass.save_notice(edit db, SavedNotice { ..notice, called_off })
}

// ## The rules

// It has every stop to come that this change misses, and none that still meets the group.
spec fn lists_what_is_missed(
  missed: [LostVisit],
  stops: [Stop],
  current: Itinerary,
  changed: Itinerary,
  today: Day,
) -> Bool {
  every stop in stops {
    is_listed = missed.has(LostVisit.on(stop.day, stop.place_id))
    if meets(stop, changed) {
      not is_listed
    } else if stop.day >= today and meets(stop, current) {
      is_listed
    }
  }
}

// The change takes away a day at this place that wasn't there when the notice began.
spec fn takes_back(
  place_id: Text,
  before: Itinerary,
  current: Itinerary,
  changed: Itinerary,
) -> Bool {
  any day: Day {
    current.is_at(place_id, day)
      and not changed.is_at(place_id, day)
      and not before.is_at(place_id, day)
  }
}

// A new notice begins with the group's dates as they are.
pub spec fn keeps_notice(before: SavedNotice?, after: SavedNotice?, itinerary: Itinerary) -> Bool {
  now = after else return before is none
  was = before else return now.before == itinerary
  now == SavedNotice { ..was, called_off: now.called_off }
    and every visit in was.called_off { now.called_off.has(visit) }
}
