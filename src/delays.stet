// A librarian puts the route back in one go, after seeing what that does to each group's visits.
import calls { Seen }
import server/backend { Now, Staff }
import server/private_rows { Private }
import ../share/atlas { Atlas, Walk, WalkDays }
import ../share/days { Day, days_ahead, short, today_at }
import ../share/delay { DaysLate, Late, Obstacle, Slot, Terms, late_days_back }
import ../share/itinerary { Itinerary }
import ../share/route { Stop }
import ../share/visits { Wait, meets }
import ./access
import ./notices
import ./sightings { days_called_off }
import ./state { SavedStop, State }
import ./stops { check_walks }
import ./walks

// The stop and the walk are as the librarian saw them. A walk with no new days is removed.
pub data LateStop { day: Day, place_id: Text, days: DaysLate }
pub data WalkChange { walk: Walk, new_days: WalkDays? }
pub type Cause = late(LateStop) | walk(WalkChange)

pub data Delay { cause: Cause, moves_fixed: Bool }

// A stop that's dropped has no new day.
pub data Move { key day: Day, place_id: Text, new_day: Day? }

// Each list has the days that those stops are moved from.
pub data VisitChanges { group_id: Text, lost: List<Day>, gained: List<Day>, shifted: List<Day> }

// All that a librarian agrees to. It has no names or waits, which may change harmlessly, and its
// groups are in order of id.
pub data Outcome { delay: Delay, moves: List<Move>, visits: List<VisitChanges> }

// The waits are the group's longest.
pub data TouchedGroup { key id: Text, name: Text, loses: Bool, wait_before: Wait, wait_after: Wait }

// The groups that lose a visit come first, and then they go by name.
pub data Preview { outcome: Outcome, groups: List<TouchedGroup> }

export query preview(librarian: Staff, now: Now, db: State, wanted: Delay) -> Preview {
  (today, stops) = (today_at(now), db.route())
  slots = slots_for(db, wanted, today)
  outcome = outcome_of(db, librarian, wanted, slots)
  new_stops = slots.filter(slot => not slot.is_dropped).map(slot => slot.new_stop())
  var groups = List<TouchedGroup>()
  for changes in outcome.visits {
    pass = access.librarians_pass(librarian, changes.group_id)
    (group, itinerary) = (pass.group(db), pass.itinerary(db))
    groups.push(TouchedGroup {
      id: changes.group_id,
      name: group.name,
      loses: not changes.lost.is_empty(),
      wait_before: longest_wait(group.waiting_since, itinerary, stops, today),
      wait_after: longest_wait(group.waiting_since, itinerary, new_stops, today),
    })
  }

  groups.sort_by(group => (not group.loses, group.name[..]))
  Preview { outcome, groups }
}

// Says which leg a change to a walk would leave too few days for, if a delay is what it needs.
export query needed_for(_librarian: Staff, now: Now, db: State, change: WalkChange) -> Text? {
  (stops, atlas) = (db.route(), Atlas(walks_after(db, change)))
  leg = try route.rushed_leg(stops, stops, atlas, today_at(now))
  if leg.way(atlas) is none { return none }
  leg.problem(atlas, id => db.place_name(id))
}

fn longest_wait(waiting_since: Day, itinerary: Itinerary, stops: [Stop], today: Day) -> Wait {
  visit_days = visits.days_met(itinerary, stops)
  visits.longest(visits.waits(waiting_since, visit_days, today, visits.end_of_plan(stops, today)))
}

// The delay is worked out afresh, and is only saved if that comes to just what was shown.
export mutation confirm(librarian: Staff, now: Now, edit db: State, seen: Seen<Outcome>) {
  (today, earlier, wanted) = (today_at(now), db.route(), seen.value.delay)
  outcome = outcome_of(db, librarian, wanted, slots_for(db, wanted, today))
  seen.check_unchanged(
    outcome,
    "The stops or the visits have changed. Look again before you confirm.",
  )
  if wanted.cause is :walk(change) { save_walk(edit db, change) }
  move_stops(edit db, outcome)
  for changes in outcome.visits {
    tell_of_losses(edit db, librarian, now, changes, outcome.moves)
  }

  check_walks(db, earlier, today)
}

// Tells the librarians by the group's notice, and its contacts by its page.
fn tell_of_losses(
  edit db: State,
  librarian: Staff,
  now: Moment,
  changes: VisitChanges,
  moves: [Move],
) {
  lost = moves.filter(move => changes.lost.has(move.day)).map(move => (move.day, move.place_id))
  if lost.is_empty() { return }
  pass = access.librarians_pass(librarian, changes.group_id)
  notices.tell_of_delay(edit db, librarian.id, now, pass, lost)
  oldest = today_at(now) - days_called_off
  others = pass.called_off(db).filter(visit => visit.0 >= oldest and not lost.has(visit))
  pass.save_called_off(edit db, others + lost)
}

fn save_walk(edit db: State, change: WalkChange) {
  ends = walks.key_of(change.walk.from, change.walk.to)
  if change.new_days is some(days) { db.walks.put(ends, days) } else { db.walks.remove(ends) }
}

// One stop may be moved to another's day, so they're all taken out before any is put back.
fn move_stops(edit db: State, outcome: Outcome) {
  rows = outcome.moves.map(move => moved_row(db, move, outcome))
  for move in outcome.moves { db.stops.remove(move.day) }
  for at, move in outcome.moves {
    if move.new_day is some(day) { db.stops.put(day, rows[at]) }
  }
}

fn moved_row(db: State, move: Move, outcome: Outcome) -> SavedStop {
  var row = db.stops.get(move.day) else panic("a delay only moves saved stops")
  if outcome.delay.cause is :late(late) and late.day == move.day { row.is_late = true }
  for changes in outcome.visits {
    did_meet = changes.shifted.has(move.day) or changes.lost.has(move.day)
    if did_meet and not row.first_met.has(changes.group_id) {
      row.first_met[changes.group_id] = Private(changes.group_id, move.day)
    }
  }

  row
}

fn slots_for(db: State, wanted: Delay, today: Day) -> List<Slot> {
  terms = terms_of(db, wanted, today)
  delay.put_back(db.route(), terms) catch obstacle {
    fail calls.invalid(explain(obstacle, db, terms.atlas))
  }
}

fn terms_of(db: State, wanted: Delay, today: Day) -> Terms {
  moves_fixed = wanted.moves_fixed
  match wanted.cause {
    :late(LateStop { day, place_id, days }) => {
      if db.stops.get(day)?.place_id != place_id {
        fail calls.not_found("Someone has moved or removed that stop.")
      }

      if day < today - late_days_back {
        fail calls.invalid("A stop from more than {late_days_back} days ago can't be called late.")
      }

      Terms { late: Late { day, days }, moves_fixed, atlas: Atlas(db.recorded_walks()), today }
    }
    :walk(change) => {
      if db.walks.get(walks.key_of(change.walk.from, change.walk.to)) != change.walk.days {
        fail calls.invalid("Someone has changed or removed that walk.")
      }

      Terms { late: none, moves_fixed, atlas: Atlas(walks_after(db, change)), today }
    }
  }
}

fn walks_after(db: State, change: WalkChange) -> List<Walk> {
  (from, to) = walks.key_of(change.walk.from, change.walk.to)
  var changed = db.recorded_walks().filter(walk => walk.from != from or walk.to != to)
  if change.new_days is some(days) { changed.push(Walk { from, to, days }) }
  changed
}

fn explain(obstacle: Obstacle, db: State, atlas: Atlas) -> Text {
  match obstacle {
    :out_of_reach(leg) => leg.problem(atlas, id => db.place_name(id))
    :fixed_stop(stop) => "The fixed stop at {db.place_name(stop.place_id)} on {short(stop.day)} can't be reached in time."
    :too_far_ahead(stop) => "The stop at {db.place_name(stop.place_id)} on {short(stop.day)} would be over {days_ahead} days ahead."
  }
}

fn outcome_of(db: State, librarian: Staff, wanted: Delay, slots: [Slot]) -> Outcome {
  moves = moves_in(slots)
  var touched = List<VisitChanges>()
  for (group_id, _) in db.groups.all().to_list() {
    changes =
      changes_for(group_id, access.librarians_pass(librarian, group_id).itinerary(db), moves)
    if changes.lost.size + changes.gained.size + changes.shifted.size > 0 { touched.push(changes) }
  }

  Outcome { delay: wanted, moves, visits: touched }
}

fn moves_in(slots: [Slot]) -> List<Move> {
  slots.filter(slot => slot.is_dropped or slot.day != slot.stop.day).map(slot => Move {
    day: slot.stop.day,
    place_id: slot.stop.place_id,
    new_day: if slot.is_dropped { none } else { slot.day },
  })
}

fn changes_for(group_id: Text, itinerary: Itinerary, moves: [Move]) -> VisitChanges {
  var changes = VisitChanges { group_id, lost: [], gained: [], shifted: [] }
  for move in moves {
    did_meet = itinerary.is_at(move.place_id, move.day)
    will_meet = move.new_day is some(day) and itinerary.is_at(move.place_id, day)
    match (did_meet, will_meet) {
      (true, false) => changes.lost.push(move.day)
      (false, true) => changes.gained.push(move.day)
      (true, true) => changes.shifted.push(move.day)
      (false, false) => {}
    }
  }

  changes
}
