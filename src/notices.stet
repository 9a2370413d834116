// Telling the librarians that a group's plans have changed, and what that does to the route, or
// that a delay has cost it a visit.
import calls { Seen }
import server/backend { Now, Staff, Tx }
import ../share/atlas { Atlas }
import ../share/days { Day, today_at }
import ../share/itinerary { Itinerary, Stay }
import ../share/route { Stop }
import ../share/visits { LostVisit, has_visit_on, meets }
import ./access { Pass }
import ./account
import ./plan { PlannedGroup }
import ./state { SavedNotice, State }
import ./suggesting { Offer, Suggestion }
import ./suggestions

// A stay that's been added has no `was`, and one that's been removed has no `now`.
pub data StayChange { key id: Text, was: Stay?, now: Stay? }

// All that has changed since a librarian last cleared this group's notice. `missed` has the visits
// still to come that its new plans have lost. Some of their stops may have left the plan since.
// `called_off` has the visits that delays have taken, whether or not their days have passed.
// `taken_back` has ids and not names, so that renaming a place doesn't change what was seen.
pub data Notice {
  group_id: Text,
  changes: List<StayChange>,
  missed: List<LostVisit>,
  called_off: List<LostVisit>,
  taken_back: List<Text>,
}

fn Notice.is_empty(self) -> Bool {
  @changes.is_empty() and not @has_losses() and @taken_back.is_empty()
}

fn Notice.has_losses(self) -> Bool { not @missed.is_empty() or not @called_off.is_empty() }

pub data ListedNotice { notice: Notice, changed_by: Text, changed_at: Moment, offers: List<Offer> }

// Saves a group's new movements, and adds the change to its notice.
pub fn save_and_tell(edit db: State, user_id: Str, now: Moment, pass: Pass, changed: Itinerary) {
  spec id = pass.group_id()
  claim db.itinerary_of(id) == changed

  claim db.notice_of(id) is some(notice)
    and lists_what_is_missed(
      notice.missed,
      old db.route(),
      old db.itinerary_of(id),
      changed,
      today_at(now),
    )

  // A further change doesn't hide one that the librarians have yet to clear.
  claim db.notice_of(id)?.before == (old db.notice_of(id)?.before else old db.itinerary_of(id))
  claim every day: Day {
    if is_owed(old db, id, day, today_at(now)) and not has_visit_on(day, changed, db.route()) {
      db.notice_of(id) is some(notice) and notice.missed.any(it => it.day() == day)
    }
  }

  // It names the places that it did, and those where this change takes dates back, and no others.
  claim db.notice_of(id) is some(notice) and every place_id: Text {
    notice.taken_back.has(place_id)
      == ((old db.notice_of(id)?.taken_back else []).has(place_id)
        or takes_back(place_id, notice.before, old db.itinerary_of(id), changed))
  }

  claim db.notice_of(id)?.called_off == (old db.notice_of(id)?.called_off else [])

  current = pass.itinerary(db)
  earlier = pass.notice(db)
  before = earlier?.before else current
  missed = missed_visits(db.route(), current, changed, earlier?.missed else [], today_at(now))
  pass.save_itinerary(edit db, changed)
  pass.save_notice(edit db, SavedNotice {
    before,
    missed,
    taken_back: places_taken_back(before, current, changed, earlier?.taken_back else []),
    called_off: earlier?.called_off else [],
    changed_by: user_id,
    changed_at: now,
  })
}

// Adds the visits that a delay has taken to the group's notice, which keeps all that it had.
pub fn tell_of_delay(edit db: State, user_id: Str, now: Moment, pass: Pass, taken: [LostVisit]) {
  spec id = pass.group_id()
  claim db.notice_of(id) is some(saved) and every visit in taken { saved.called_off.has(visit) }
  claim keeps_notice(old db.notice_of(id), db.notice_of(id), db.itinerary_of(id))
  claim identical(db, State { ..old db, notices: db.notices })
  claim db.notices.differs_only_at(old db.notices, id)

  notice = pass.notice(db) else SavedNotice {
    before: pass.itinerary(db),
    missed: [],
    changed_by: user_id,
    changed_at: now,
  }

  called_off = notice.called_off + taken.filter(visit => not notice.called_off.has(visit))
  pass.save_notice(edit db, SavedNotice { ..notice, called_off })
}

// A new notice begins with the group's dates as they are.
pub spec fn keeps_notice(before: SavedNotice?, after: SavedNotice?, itinerary: Itinerary) -> Bool {
  now = after else return before is none
  was = before else return now.before == itinerary
  now == SavedNotice { ..was, called_off: now.called_off }
    and every visit in was.called_off { now.called_off.has(visit) }
}

fn places_taken_back(
  before: Itinerary,
  current: Itinerary,
  changed: Itinerary,
  already_named: [Text],
) -> List<Text> {
  claim every place_id: Text {
    result.has(place_id)
      == (already_named.has(place_id) or takes_back(place_id, before, current, changed))
  }

  var named: List<Text> = already_named
  for at, stay in current.stays {
    invariant every place_id: Text {
      named.has(place_id)
        == (already_named.has(place_id) or any done in current.stays[..at] {
          done.place_id == place_id and loses_a_new_day(done, before, changed)
        })
    }

    if loses_a_new_day(stay, before, changed) and not named.has(stay.place_id) {
      named.push(stay.place_id)
    }
  }

  named
}

// This goes day by day, since the same days may have been split among other stays.
fn loses_a_new_day(stay: Stay, before: Itinerary, changed: Itinerary) -> Bool {
  for day in stay.first_day..=stay.last_day {
    if not changed.is_at(stay.place_id, day) and not before.is_at(stay.place_id, day) {
      return true
    }
  }

  false
}

// The change takes away a day at this place that wasn't there when the notice began.
spec fn takes_back(
  place_id: Text,
  before: Itinerary,
  current: Itinerary,
  changed: Itinerary,
) -> Bool {
  any day: Day {
    current.is_at(place_id, day)
      and not changed.is_at(place_id, day)
      and not before.is_at(place_id, day)
  }
}

// A stop that was planned since the notice began may be missed too, so each change looks for
// itself.
fn missed_visits(
  stops: [Stop],
  current: Itinerary,
  changed: Itinerary,
  already_missed: [LostVisit],
  today: Day,
) -> List<LostVisit> {
  proved require route.are_in_order(stops)
  claim lists_what_is_missed(result, stops, current, changed, today)
  claim every visit in already_missed {
    visit.day() < today
      or has_visit_on(visit.day(), changed, stops)
      or result.any(it => it.day() == visit.day())
  }

  due = visits.visits_to(current, stops).map(stop => LostVisit.on(stop.day, stop.place_id))
  earlier = already_missed.filter(visit => not due.any(it => it.day() == visit.day()))
  still_missed(earlier + due, stops, changed, today).sorted_by(it => it.day())
}

// A visit stays missed if its stop is moved or removed. Only a visit on the same day makes it good.
fn still_missed(
  due: [LostVisit],
  stops: [Stop],
  itinerary: Itinerary,
  today: Day,
) -> List<LostVisit> {
  claim every visit: LostVisit {
    result.has(visit)
      == (due.has(visit)
        and visit.day() >= today
        and not has_visit_on(visit.day(), itinerary, stops))
  }

  visit_days = visits.days_met(itinerary, stops)
  due.filter(visit => visit.day() >= today and not visit_days.has(visit.day()))
}

// It has every stop to come that this change misses, and none that still meets the group.
spec fn lists_what_is_missed(
  missed: [LostVisit],
  stops: [Stop],
  current: Itinerary,
  changed: Itinerary,
  today: Day,
) -> Bool {
  every stop in stops {
    is_listed = missed.has(LostVisit.on(stop.day, stop.place_id))
    if meets(stop, changed) {
      not is_listed
    } else if stop.day >= today and meets(stop, current) {
      is_listed
    }
  }
}

// The group's notice has recorded a missed visit on this day, which is still to come.
spec fn is_owed(db: State, group_id: Text, day: Day, today: Day) -> Bool {
  day >= today and db.notice_of(group_id) is some(saved) and saved.missed.any(it => it.day() == day)
}

// It shows just the missed visits that no stop makes good, whatever has become of their stops.
spec fn shows_what_is_missed(notice: Notice, db: State, today: Day) -> Bool {
  every day: Day {
    notice.missed.any(it => it.day() == day) == is_missed(db, notice.group_id, day, today)
  }
}

// It shows just the visits that delays took, apart from those on a day when a stop meets the group.
spec fn shows_what_was_called_off(notice: Notice, db: State) -> Bool {
  every visit: LostVisit {
    notice.called_off.has(visit) == is_called_off(db, notice.group_id, visit)
  }
}

spec fn is_called_off(db: State, group_id: Text, visit: LostVisit) -> Bool {
  db.notice_of(group_id) is some(saved)
    and saved.called_off.has(visit)
    and not has_visit_on(visit.day(), db.itinerary_of(group_id), db.route())
}

spec fn is_missed(db: State, group_id: Text, day: Day, today: Day) -> Bool {
  is_owed(db, group_id, day, today) and not has_visit_on(day, db.itinerary_of(group_id), db.route())
}

// Those that have lost a visit come first, and then whoever would wait longest.
export query list(librarian: Staff, now: Now, db: State) -> List<ListedNotice> {
  claim if succeeds {
    every listed in result {
      every offer in listed.offers {
        suggestions.keeps_the_rules(offer.suggestion, db, today_at(now), listed.notice.group_id)
      }
    }
  }

  // Every group that has lost a visit, has taken dates back, or whose stays have changed since its
  // notice began, is listed.
  claim succeeds and every (id, _) in db.groups.entries() {
    if has_news(db, id, today_at(now)) {
      any listed in result { listed.notice.group_id == id }
    }
  }

  claim succeeds
    and every listed in result { shows_what_is_missed(listed.notice, db, today_at(now)) }
  claim succeeds and every listed in result { shows_what_was_called_off(listed.notice, db) }
  claim succeeds and every listed in result {
    db.notice_of(listed.notice.group_id)?.taken_back == listed.notice.taken_back
  }

  whole = plan.build(db, librarian, today_at(now))
  atlas = Atlas(whole.walks)
  var listed = List<ListedNotice>()
  for at, group in whole.groups {
    invariant every done in whole.groups[..at] {
      if has_news(db, done.id, whole.today) {
        any it in listed { it.notice.group_id == done.id }
      }
    }

    invariant every it in listed {
      every offer in it.offers {
        suggestions.keeps_the_rules(offer.suggestion, db, whole.today, it.notice.group_id)
      }
    }

    pass = access.librarians_pass(librarian, group.id)
    saved = pass.notice(db) else continue
    notice = describe(db, pass, saved, whole.today)
    if notice.is_empty() { continue }
    proof suggestions.sound_ones_keep_the_rules(whole, atlas, group, db)
    listed.push(ListedNotice {
      notice,
      changed_by: account.name_of(db, saved.changed_by),
      changed_at: saved.changed_at,
      offers: suggesting.offers(whole, atlas, group, lost_day: day_to_make_up(notice, group)),
    })
  }

  listed.sorted_by(it => not it.notice.has_losses())
}

// The first loss that no visit has followed yet.
fn day_to_make_up(notice: Notice, group: PlannedGroup) -> Day? {
  unmet = notice.called_off.filter(visit => visit.day() > group.waits[0].from)
  (notice.missed + unmet).map(visit => visit.day()).min()
}

// The day that the group's notice aims its suggestions at, if it has one.
pub fn lost_day(db: State, librarian: Staff, group: PlannedGroup, today: Day) -> Day? {
  pass = access.librarians_pass(librarian, group.id)
  day_to_make_up(describe(db, pass, try pass.notice(db), today), group)
}

fn describe(db: State, pass: Pass, saved: SavedNotice, today: Day) -> Notice {
  claim result.group_id == pass.group_id() and result.taken_back == saved.taken_back
  claim if db.notice_of(pass.group_id()) == saved { shows_what_is_missed(result, db, today) }
  claim if db.notice_of(pass.group_id()) == saved { shows_what_was_called_off(result, db) }
  claim if have_changed(saved.before, db.itinerary_of(pass.group_id())) {
    not result.changes.is_empty()
  }

  current = pass.itinerary(db)
  missed = still_missed(saved.missed, db.route(), current, today)
  visit_days = visits.days_met(current, db.route())
  called_off =
    saved.called_off.filter(visit => not visit_days.has(visit.day())).sorted_by(it => it.day())
  Notice {
    group_id: pass.group_id(),
    changes: differences(saved.before, current),
    missed,
    called_off,
    taken_back: saved.taken_back,
  }
}

spec fn has_news(db: State, group_id: Text, today: Day) -> Bool {
  saved = db.notice_of(group_id) else return false
  have_changed(saved.before, db.itinerary_of(group_id))
    or not saved.taken_back.is_empty()
    or any day: Day { is_missed(db, group_id, day, today) }
    or any visit: LostVisit { is_called_off(db, group_id, visit) }
}

// Whether a stay has been added, changed or removed.
spec fn have_changed(before: Itinerary, after: Itinerary) -> Bool {
  (any stay in after.stays { not before.stays.has(stay) })
    or any stay in before.stays { not after.stays.any(other => other.id == stay.id) }
}

fn differences(before: Itinerary, after: Itinerary) -> List<StayChange> {
  claim if have_changed(before, after) { not result.is_empty() }

  var changes = List<StayChange>()
  for was in before.stays {
    if after.find(was.id) is none { changes.push(StayChange { id: was.id, was, now: none }) }
  }

  for now in after.stays {
    was = before.find(now.id)
    if was != now { changes.push(StayChange { id: now.id, was, now }) }
  }

  changes
}

// Clears a notice, and makes the stop that was suggested with it if there is one. It's refused if
// the group's plans have changed again, so that no change goes unseen.
export mutation settle(
  librarian: Staff,
  now: Now,
  edit db: State,
  edit tx: Tx,
  seen: Seen<Notice>,
  suggestion: Suggestion?,
) {
  claim if succeeds {
    if suggestion is some(it) {
      suggestions.was_accepted(it, old db, db, today_at(now), seen.value.group_id)
    } else {
      identical(db.stops, old db.stops)
    }
  }

  // It names no place that the librarian wasn't shown.
  claim if succeeds {
    old db.notice_of(seen.value.group_id)?.taken_back == seen.value.taken_back
  }

  claim identical(db, State { ..old db, stops: db.stops, notices: db.notices })
  claim db.notices.differs_only_at(old db.notices, seen.value.group_id)

  (group_id, today) = (seen.value.group_id, today_at(now))
  pass = access.librarians_pass(librarian, group_id)
  saved = pass.notice(db) else fail calls.not_found("Another librarian has dealt with that change.")
  seen.check_unchanged(describe(db, pass, saved, today))
  if suggestion is some(accepted) {
    suggestions.apply(edit db, librarian, today, group_id, accepted, tx.new_id())
  }

  db.notices.remove(group_id)
}
