// The walking days between places, which a librarian records.
import calls { Edit, Seen }
import server/backend { Now, Staff }
import ../share/atlas { Walk, WalkDays }
import ../share/days { today_at }
import ./access
import ./state { State }
import ./stops { check_walks }

export query list(_librarian: Staff, db: State) -> List<Walk> { db.recorded_walks() }

export mutation add(
  librarian: Staff,
  now: Now,
  edit db: State,
  from: Text,
  to: Text,
  days: WalkDays,
) {
  _ = access.place(db, librarian, from)
  _ = access.place(db, librarian, to)
  if from == to {
    fail calls.invalid("Choose two different places.", field: "to")
  }

  if db.walks.get(key_of(from, to)) is some(recorded) {
    fail calls.invalid("That walk is already recorded, as {recorded.with_noun("day", "days")}.")
  }

  db.walks.put(key_of(from, to), days)
  check_walks(db, db.route(), today_at(now))
}

export mutation update(
  _librarian: Staff,
  now: Now,
  edit db: State,
  from: Text,
  to: Text,
  change: Edit<WalkDays>,
) -> WalkDays {
  days = change.over(recorded_days(db, from, to))
  db.walks.put(key_of(from, to), days)
  check_walks(db, db.route(), today_at(now))
  days
}

export mutation remove(_librarian: Staff, now: Now, edit db: State, seen: Seen<Walk>) {
  Walk { from, to, .. } = seen.value
  seen.check_unchanged(Walk { from, to, days: recorded_days(db, from, to) })
  db.walks.remove(key_of(from, to))
  check_walks(db, db.route(), today_at(now))
}

fn recorded_days(db: State, from: Text, to: Text) -> WalkDays {
  db.walks.get(key_of(from, to)) else fail calls.not_found("That walk has been removed.")
}

// Both directions share one row.
pub fn key_of(from: Text, to: Text) -> (Text, Text) {
  if from < to { (from, to) } else { (to, from) }
}
