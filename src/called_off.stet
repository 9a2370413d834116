// The lines on a group's page that say "The visit at Kargi on 6 Mar is called off. The library will
// be there on 9 Mar." A delay saves only the visit. The new day is looked up whenever the line is
// read, and the one that a contact reads is a promise, so no suggestion may move that stop.
part proofs/called_off

import server/backend { Staff, User }
import ../share/days { Day }
import ../share/route { Stop }
import ../share/visits { LostVisit }
import ./access { Pass }
import ./roles { Role }
import ./sightings { Sightings }
import ./state { State }

// `next_stop` is the day on which the library will be at that place, if there's one to give.
pub data Line { visit: LostVisit, next_stop: Day? }

// A librarian's line may give any stop, and a contact's only one that they're told of anyway.
pub type Reader = contact | librarian

pub fn Reader.new(user: User) -> Reader {
  claim (result is :librarian) == (user.role >= Role.librarian.rank())

  if access.is_librarian(user) { :librarian } else { :contact }
}

// A line is shown until this many days after its visit was due.
const days_shown = 7

fn is_recent(visit: LostVisit, today: Day) -> Bool { visit.day() >= today - days_shown }

// Saves the visits that a delay has taken, and drops those that are too old to be shown.
pub fn add(edit db: State, pass: Pass, taken: [LostVisit], today: Day) {
  spec id = pass.group_id()
  claim every visit in taken { db.called_off_for(id).has(visit) }
  claim every visit in old db.called_off_for(id) { is_kept(visit, id, db, today) }
  claim identical(db, State { ..old db, called_off: db.called_off })
  claim db.called_off.differs_only_at(old db.called_off, id)

  others = pass.called_off(db).filter(visit => is_recent(visit, today) and not taken.has(visit))
  pass.save_called_off(edit db, others + taken)
}

// Returns the group's lines, in order. `stops` is the route, and `told` the part of it that the
// group's contacts are told of.
pub fn lines(
  db: State,
  pass: Pass,
  stops: [Stop],
  told: Sightings,
  reader: Reader,
  today: Day,
) -> List<Line> {
  proved require are_saved(stops, db) and are_told_to(told, pass.group_id(), db, today)
  claim are_the_lines(result, pass.group_id(), reader, db, today)

  shown = pass.called_off(db).filter(visit => {
    is_recent(visit, today) and not told.visits.any(made => made.day == visit.day())
  })

  if shown.is_empty() { return [] }
  known = match reader {
    :contact => told.stops()
    :librarian => stops.map(stop => (stop.day, stop.place_id))
  }

  prove every day: Day, place_id: Text {
    if day >= today {
      known.has((day, place_id)) == may_be_told(day, place_id, pass.group_id(), reader, db)
    }
  }

  shown
    .map(visit => Line { visit, next_stop: first_stop_after(visit, known, today) })
    .sorted_by(line => line.visit.day())
}

// `known` has the day and the place of each stop that the reader may be told of.
fn first_stop_after(visit: LostVisit, known: [(Day, Text)], today: Day) -> Day? {
  claim if result is some(day) {
    known.has((day, visit.place_id())) and day > visit.day() and day >= today
  }

  claim every day: Day {
    if known.has((day, visit.place_id())) and day > visit.day() and day >= today {
      result is some(first) and first <= day
    }
  }

  known
    .filter(
      ((day, place_id)) => place_id == visit.place_id() and day > visit.day() and day >= today
    )
    .map(((day, _)) => day)
    .min()
}

// Returns the days that any group's lines give, as its contacts read them.
pub fn promised_days(db: State, librarian: Staff, today: Day) -> List<Day> {
  claim are_the_promised_days(result, db, today)

  db.groups.all().to_list().flat_map(((id, group)) => {
    days_promised_to(access.librarians_pass(librarian, id), group.waiting_since, db, today)
  })
}

fn days_promised_to(pass: Pass, waiting_since: Day, db: State, today: Day) -> List<Day> {
  claim every day: Day {
    result.has(day) == is_promised(day, pass.group_id(), db, today)
  }

  // Most groups have no line, and then it isn't worth finding which stops they're told of.
  if not pass.called_off(db).any(visit => is_recent(visit, today)) { return [] }
  stops = db.route()
  told = sightings.of(pass.itinerary(db), waiting_since, stops, today)
  found = lines(db, pass, stops, told, :contact, today)
  proof lines_give_the_promised_days(found, pass.group_id(), db, today)
  found.filter_map(line => line.next_stop)
}

// ## The rules

// The visit is saved for the group's page, unless it's too old to be shown there.
pub spec fn is_kept(visit: LostVisit, group_id: Text, db: State, today: Day) -> Bool {
  db.called_off_for(group_id).has(visit) or today > visit.day() + 7
}

// Which visits have a line doesn't depend on the reader, or on there being a day to give.
pub spec fn are_the_lines(
  found: [Line],
  group_id: Text,
  reader: Reader,
  db: State,
  today: Day,
) -> Bool {
  (every visit: LostVisit {
    found.any(line => line.visit == visit) == has_line(visit, group_id, db, today)
  }) and every line in found { gives_first_day(line, group_id, reader, db, today) }
}

// A called-off visit has a line through the seventh day after, unless a stop meets them that day.
spec fn has_line(visit: LostVisit, group_id: Text, db: State, today: Day) -> Bool {
  db.called_off_for(group_id).has(visit)
    and today <= visit.day() + 7
    and not is_met_on(visit.day(), group_id, db)
}

spec fn is_met_on(day: Day, group_id: Text, db: State) -> Bool {
  db.stops.row(day) is some(stop) and db.itinerary_of(group_id).is_at(stop.place_id, day)
}

// The line has the first day that it may give, and has none only if there's none.
spec fn gives_first_day(line: Line, group_id: Text, reader: Reader, db: State, today: Day) -> Bool {
  (if line.next_stop is some(day) { may_give(day, line.visit, group_id, reader, db, today) })
    and every day: Day {
      if may_give(day, line.visit, group_id, reader, db, today) {
        line.next_stop is some(given) and given <= day
      }
    }
}

// No family is told to wait for a day that's gone, or for a stop that isn't in the plan.
spec fn may_give(
  day: Day,
  visit: LostVisit,
  group_id: Text,
  reader: Reader,
  db: State,
  today: Day,
) -> Bool {
  day > visit.day() and day >= today and may_be_told(day, visit.place_id(), group_id, reader, db)
}

spec fn may_be_told(day: Day, place_id: Text, group_id: Text, reader: Reader, db: State) -> Bool {
  db.stops.row(day)?.place_id == place_id
    and (reader is :librarian or sightings.is_near_a_stay(day, place_id, db.itinerary_of(group_id)))
}

// One of the group's lines gives this day, as its contacts read them.
pub spec fn is_promised(day: Day, group_id: Text, db: State, today: Day) -> Bool {
  opaque

  any visit in db.called_off_for(group_id) {
    has_line(visit, group_id, db, today)
      and gives_first_day(Line { visit, next_stop: day }, group_id, :contact, db, today)
  }
}

pub spec fn are_the_promised_days(found: [Day], db: State, today: Day) -> Bool {
  every day: Day {
    found.has(day) == any (id, _) in db.groups.entries() { is_promised(day, id, db, today) }
  }
}
