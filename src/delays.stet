// A librarian puts the route back in one go, after seeing what that does to each group's visits.
import calls { Seen }
import server/backend { Now, Staff }
import server/private_rows { Private }
import ../share/atlas { Atlas, Walk, WalkDays }
import ../share/days { Day, days_ahead, short, today_at }
import ../share/delay { DaysLate, Late, Obstacle, Slot, Terms, late_days_back }
import ../share/itinerary { Itinerary }
import ../share/route { Stop }
import ../share/visits { LostVisit, Wait, meets }
import ./access
import ./called_off
import ./state { SavedStop, State }
import ./stops { check_walks }
import ./telling
import ./walks

// The stop and the walk are as the librarian saw them. A walk with no new days is removed.
pub data LateStop { day: Day, id: Text, place_id: Text, days: DaysLate }
pub data WalkChange { walk: Walk, new_days: WalkDays? }
pub type Cause = late(LateStop) | walk(WalkChange)

pub data Delay { cause: Cause, moves_fixed: Bool }

// A stop that's dropped has no new day.
pub data Move { key day: Day, place_id: Text, new_day: Day? }

// Each list has the days that those stops are moved from.
pub data VisitChanges { group_id: Text, lost: List<Day>, gained: List<Day>, shifted: List<Day> }

// All that a librarian agrees to. It has no names or waits, which may change harmlessly, and its
// groups are in order of id.
pub data Outcome { delay: Delay, moves: List<Move>, visits: List<VisitChanges> }

// The waits are the group's longest.
pub data TouchedGroup { key id: Text, name: Text, loses: Bool, wait_before: Wait, wait_after: Wait }

// The groups that lose a visit come first, and then they go by name.
pub data Preview { outcome: Outcome, groups: List<TouchedGroup> }

export query preview(librarian: Staff, now: Now, db: State, wanted: Delay) -> Preview {
  claim if succeeds {
    result.outcome.delay == wanted and names_every_visit(result.outcome, db)
  }

  (today, stops) = (today_at(now), db.route())
  slots = slots_for(db, wanted, today)
  outcome = outcome_of(db, librarian, wanted, slots)
  new_stops = delay.new_route(slots)
  var groups = List<TouchedGroup>()
  for changes in outcome.visits {
    pass = access.librarians_pass(librarian, changes.group_id)
    (group, itinerary) = (pass.group(db), pass.itinerary(db))
    groups.push(TouchedGroup {
      id: changes.group_id,
      name: group.name,
      loses: not changes.lost.is_empty(),
      wait_before: longest_wait(group.waiting_since, itinerary, stops, today),
      wait_after: longest_wait(group.waiting_since, itinerary, new_stops, today),
    })
  }

  groups.sort_by(group => (not group.loses, group.name[..]))
  Preview { outcome, groups }
}

// Says which leg a change to a walk would leave too few days for, if a delay is what it needs.
export query needed_for(_librarian: Staff, now: Now, db: State, change: WalkChange) -> Text? {
  (stops, atlas) = (db.route(), Atlas(walks_after(db, change)))
  leg = try route.rushed_leg(stops, stops, atlas, today_at(now))
  if leg.way(atlas) is none { return none }
  leg.problem(atlas, id => db.place_name(id))
}

fn longest_wait(waiting_since: Day, itinerary: Itinerary, stops: [Stop], today: Day) -> Wait {
  proved require route.are_in_order(stops)

  visit_days = visits.days_met(itinerary, stops)
  visits.longest(visits.waits(waiting_since, visit_days, today, visits.end_of_plan(stops, today)))
}

// The delay is worked out afresh, and is only saved if that comes to just what was shown.
export mutation confirm(librarian: Staff, now: Now, edit db: State, seen: Seen<Outcome>) {
  claim if succeeds { were_made(seen.value.moves, old db, db) }
  claim if succeeds {
    are_as_asked(seen.value.moves, seen.value.delay, old db, today_at(now))
  }

  claim if succeeds { has_saved_walk(seen.value.delay.cause, old db, db) }
  claim if succeeds { names_every_visit(seen.value, old db) }
  claim identical(db, State {
    ..old db,
    stops: db.stops,
    walks: db.walks,
    notices: db.notices,
    called_off: db.called_off,
  })

  claim keeps_what_was_told(old db, db, today_at(now))

  // No visit is taken without telling the librarians and the group.
  claim if succeeds {
    every (id, _) in db.groups.entries() {
      every move in seen.value.moves {
        if did_meet(move, db.itinerary_of(id)) and not will_meet(move, db.itinerary_of(id)) {
          were_told(db, id, LostVisit.on(move.day, move.place_id), today_at(now))
        }
      }
    }
  }

  (today, earlier, wanted) = (today_at(now), db.route(), seen.value.delay)
  outcome = outcome_of(db, librarian, wanted, slots_for(db, wanted, today))
  seen.check_unchanged(
    outcome,
    "The stops or the visits have changed. Look again before you confirm.",
  )
  if wanted.cause is :walk(change) { save_walk(edit db, change) }
  move_stops(edit db, outcome)
  tell_groups(edit db, librarian, now, outcome)
  check_walks(db, earlier, today)
}

fn tell_groups(edit db: State, librarian: Staff, now: Moment, outcome: Outcome) {
  claim only_tells(old db, db, today_at(now))
  claim every changes in outcome.visits { were_all_told(db, changes, outcome.moves, today_at(now)) }

  for changes in outcome.visits {
    tell_of_losses(edit db, librarian, now, changes, outcome.moves)
  }
}

// Tells the librarians by the group's notice, and its contacts by its page.
fn tell_of_losses(
  edit db: State,
  librarian: Staff,
  now: Moment,
  changes: VisitChanges,
  moves: [Move],
) {
  claim only_tells(old db, db, today_at(now))
  claim were_all_told(db, changes, moves, today_at(now))

  taken = moves
    .filter(move => changes.lost.has(move.day))
    .map(move => LostVisit.on(move.day, move.place_id))
  if taken.is_empty() { return }
  pass = access.librarians_pass(librarian, changes.group_id)
  telling.tell_of_delay(edit db, librarian.id, now, pass, taken)
  called_off.add(edit db, pass, taken, today_at(now))
}

fn save_walk(edit db: State, change: WalkChange) {
  ends = walks.key_of(change.walk.from, change.walk.to)
  if change.new_days is some(days) { db.walks.put(ends, days) } else { db.walks.remove(ends) }
}

// One stop may be moved to another's day, so they're all taken out before any is put back.
fn move_stops(edit db: State, outcome: Outcome) {
  proved require can_be_made(outcome.moves, db)
  claim were_made(outcome.moves, old db, db)
  claim identical(db, State { ..old db, stops: db.stops })

  rows = outcome.moves.map(move => moved_row(db, move, outcome))
  for at, move in outcome.moves {
    invariant every day: Day {
      identical(
        db.stops.row(day),
        if outcome.moves[..at].any(it => it.day == day) { none } else { old db.stops.row(day) },
      )
    }

    db.stops.remove(move.day)
  }

  for at, move in outcome.moves {
    invariant every i in 0..at {
      if outcome.moves[i].new_day is some(day) {
        is_same_stop(old db, outcome.moves[i].day, db.stops.row(day))
      }
    }

    if move.new_day is some(day) { db.stops.put(day, rows[at]) }
  }
}

// A delay adds its own marks to those that the stop has.
fn moved_row(db: State, move: Move, outcome: Outcome) -> SavedStop {
  claim is_same_stop(db, move.day, result)

  var row = stops.kept_of(db, move.day, :put_off_by_delay)
  if outcome.delay.cause is :late(late) and late.day == move.day { row.is_late = true }
  for changes in outcome.visits {
    was_met = changes.shifted.has(move.day) or changes.lost.has(move.day)
    if was_met and not row.put_off_from.has(changes.group_id) {
      row.put_off_from[changes.group_id] = Private(changes.group_id, move.day)
    }
  }

  row
}

fn slots_for(db: State, wanted: Delay, today: Day) -> List<Slot> {
  claim if succeeds { are_as_asked(moves_in(result), wanted, db, today) }
  claim if succeeds {
    delay.keep_their_order(result) and can_be_made(moves_in(result), db)
  }

  terms = terms_of(db, wanted, today)
  delay.put_back(db.route(), terms) catch obstacle {
    fail calls.invalid(explain(obstacle, db, terms.atlas))
  }
}

fn terms_of(db: State, wanted: Delay, today: Day) -> Terms {
  moves_fixed = wanted.moves_fixed
  match wanted.cause {
    :late(LateStop { day, id, place_id, days }) => {
      _ = stops.find(db, day, id, place_id: place_id)
      if day < today - late_days_back {
        fail calls.invalid("A stop from more than {late_days_back} days ago can't be called late.")
      }

      Terms { late: Late { day, days }, moves_fixed, atlas: Atlas(db.recorded_walks()), today }
    }
    :walk(change) => {
      if db.walks.get(walks.key_of(change.walk.from, change.walk.to)) != change.walk.days {
        fail calls.invalid("Someone has changed or removed that walk.")
      }

      Terms { late: none, moves_fixed, atlas: Atlas(walks_after(db, change)), today }
    }
  }
}

fn walks_after(db: State, change: WalkChange) -> List<Walk> {
  (from, to) = walks.key_of(change.walk.from, change.walk.to)
  var changed = db.recorded_walks().filter(walk => walk.from != from or walk.to != to)
  if change.new_days is some(days) { changed.push(Walk { from, to, days }) }
  changed
}

fn explain(obstacle: Obstacle, db: State, atlas: Atlas) -> Text {
  match obstacle {
    :out_of_reach(leg) => leg.problem(atlas, id => db.place_name(id))
    :fixed_stop(stop) => "The fixed stop at {db.place_name(stop.place_id)} on {short(stop.day)} can't be reached in time."
    :too_far_ahead(stop) => "The stop at {db.place_name(stop.place_id)} on {short(stop.day)} would be over {days_ahead} days ahead."
  }
}

fn outcome_of(db: State, librarian: Staff, wanted: Delay, slots: [Slot]) -> Outcome {
  claim result.delay == wanted and result.moves == moves_in(slots) and names_every_visit(result, db)

  moves = moves_in(slots)
  var touched = List<VisitChanges>()
  for at, (group_id, _) in db.groups.all().to_list() {
    invariant every (id, _) in db.groups.entries()[..at] {
      if is_touched(db.itinerary_of(id), moves) {
        any it in touched { it.group_id == id }
      }
    }

    changes =
      changes_for(group_id, access.librarians_pass(librarian, group_id).itinerary(db), moves)
    prove every move in moves {
      if did_meet(move, db.itinerary_of(group_id)) or will_meet(move, db.itinerary_of(group_id)) {
        changes.lost.has(move.day) or changes.gained.has(move.day) or changes.shifted.has(move.day)
      }
    }

    if changes.lost.size + changes.gained.size + changes.shifted.size > 0 { touched.push(changes) }
  }

  Outcome { delay: wanted, moves, visits: touched }
}

fn moves_in(slots: [Slot]) -> List<Move> {
  claim every move in result {
    any slot in slots { is_move_of(move, slot) }
  }

  claim every slot in slots {
    if slot.is_dropped or slot.day != slot.stop.day {
      any move in result { is_move_of(move, slot) }
    }
  }

  slots.filter(slot => slot.is_dropped or slot.day != slot.stop.day).map(slot => Move {
    day: slot.stop.day,
    place_id: slot.stop.place_id,
    new_day: if slot.is_dropped { none } else { slot.day },
  })
}

fn changes_for(group_id: Text, itinerary: Itinerary, moves: [Move]) -> VisitChanges {
  claim result.group_id == group_id and are_the_changes(result, moves, itinerary)

  var changes = VisitChanges { group_id, lost: [], gained: [], shifted: [] }
  for move in moves {
    met_before = itinerary.is_at(move.place_id, move.day)
    met_after = move.new_day is some(day) and itinerary.is_at(move.place_id, day)
    match (met_before, met_after) {
      (true, false) => changes.lost.push(move.day)
      (false, true) => changes.gained.push(move.day)
      (true, true) => changes.shifted.push(move.day)
      (false, false) => {}
    }
  }

  changes
}

// ## The rules

spec fn is_move_of(move: Move, slot: Slot) -> Bool {
  (move.day, move.place_id) == (slot.stop.day, slot.stop.place_id)
    and if slot.is_dropped {
      move.new_day is none
    } else {
      move.new_day == slot.day and slot.day != move.day
    }
}

spec fn did_meet(move: Move, itinerary: Itinerary) -> Bool {
  meets(Stop { day: move.day, place_id: move.place_id }, itinerary)
}

spec fn will_meet(move: Move, itinerary: Itinerary) -> Bool {
  move.new_day is some(day) and meets(Stop { day, place_id: move.place_id }, itinerary)
}

spec fn are_the_changes(changes: VisitChanges, moves: [Move], itinerary: Itinerary) -> Bool {
  every day: Day {
    changes.lost.has(day) == (any it in moves {
      it.day == day and did_meet(it, itinerary) and not will_meet(it, itinerary)
    })
      and changes.gained.has(day) == (any it in moves {
        it.day == day and not did_meet(it, itinerary) and will_meet(it, itinerary)
      })
      and changes.shifted.has(day) == (any it in moves {
        it.day == day and did_meet(it, itinerary) and will_meet(it, itinerary)
      })
  }
}

// It has every group that a move touches, with just what the moves do to its visits.
spec fn names_every_visit(outcome: Outcome, db: State) -> Bool {
  (every changes in outcome.visits {
    are_the_changes(changes, outcome.moves, db.itinerary_of(changes.group_id))
  })
    and every (id, _) in db.groups.entries() {
      if is_touched(db.itinerary_of(id), outcome.moves) {
        any changes in outcome.visits { changes.group_id == id }
      }
    }
}

spec fn is_touched(itinerary: Itinerary, moves: [Move]) -> Bool {
  any move in moves { did_meet(move, itinerary) or will_meet(move, itinerary) }
}

// The late stop is the one that was meant, and is just as late as was said. No stop is brought
// forward or put over 180 days ahead, and no other fixed stop is touched without leave.
spec fn are_as_asked(moves: [Move], wanted: Delay, db: State, today: Day) -> Bool {
  (if wanted.cause is :late(late) {
    stops.is_on(db, late.id, late.day) and any move in moves {
      move.day == late.day and move.new_day is some(day) and day == late.day + late.days
    }
  })
    and every move in moves {
      is_free = db.stops.row(move.day)?.is_fixed == false
      is_late = wanted.cause is :late(late) and late.day == move.day
      if move.new_day is some(day) {
        move.day < day <= today + 180 and (is_free or is_late or wanted.moves_fixed)
      } else {
        is_free
      }
    }
}

// Each is the move of a saved stop, to a day that no other stop will have.
spec fn can_be_made(moves: [Move], db: State) -> Bool {
  every move in moves {
    db.stops.row(move.day)?.place_id == move.place_id
      and if move.new_day is some(day) {
        (db.stops.row(day) is none or moves.any(it => it.day == day))
          and every other in moves { other.new_day != day or other.day == move.day }
      }
  }
}

// Each stop that's moved is on its new day, with its id, place and note, and still fixed if it was.
// Every stop that isn't moved or dropped is as it was, and there are no others.
spec fn were_made(moves: [Move], before: State, after: State) -> Bool {
  (every move in moves {
    before.stops.row(move.day)?.place_id == move.place_id
      and if move.new_day is some(day) { is_same_stop(before, move.day, after.stops.row(day)) }
  })
    and every day: Day {
      if before.stops.row(day) is not none and not moves.any(it => it.day == day) {
        identical(after.stops.row(day), before.stops.row(day))
      } else {
        after.stops.row(day) is none or moves.any(it => it.new_day == day)
      }
    }
}

spec fn is_same_stop(before: State, old_day: Day, after: SavedStop?) -> Bool {
  before.stops.row(old_day) is some(was)
    and after is some(now)
    and now.id == was.id_on(old_day)
    and (now.place_id, now.is_fixed, now.note) == (was.place_id, was.is_fixed, was.note)
}

spec fn has_saved_walk(cause: Cause, before: State, after: State) -> Bool {
  :walk(change) = cause else return identical(after.walks, before.walks)
  ends = walks.key_of(change.walk.from, change.walk.to)
  after.walks.row(ends) == change.new_days and after.walks.differs_only_at(before.walks, ends)
}

// The visit is in the group's notice, and among those that its page says are called off.
spec fn were_told(db: State, group_id: Text, visit: LostVisit, today: Day) -> Bool {
  db.notice_of(group_id) is some(notice)
    and notice.called_off.has(visit)
    and called_off.is_kept(visit, group_id, db, today)
}

spec fn were_all_told(db: State, changes: VisitChanges, moves: [Move], today: Day) -> Bool {
  every move in moves {
    if changes.lost.has(move.day) {
      were_told(db, changes.group_id, LostVisit.on(move.day, move.place_id), today)
    }
  }
}

// Nothing changes but what's told, and all that was told before still is.
spec fn only_tells(before: State, after: State, today: Day) -> Bool {
  identical(after, State { ..before, notices: after.notices, called_off: after.called_off })
    and keeps_what_was_told(before, after, today)
}

spec fn keeps_what_was_told(before: State, after: State, today: Day) -> Bool {
  every id: Text {
    telling.keeps_notice(before.notice_of(id), after.notice_of(id), before.itinerary_of(id))
      and every visit in before.called_off_for(id) { called_off.is_kept(visit, id, after, today) }
  }
}
