// An admin can fill an empty library with a sample, to try the app, and then remove it.
import calls
import server/backend { Now, Staff, Tx }
import ../share/days { Day, today_at }
import ../share/itinerary { Itinerary, Stay }
import ./access
import ./groups
import ./roles
import ./sample_rows
import ./state { Group, Place, SavedStop, State }
import ./stops
import ./telling
import ./walks

// No id from `tx.new_id` begins with this.
const id_prefix = "sample-"

fn id_of(name: Str) -> Text { id_prefix + name.lower_ascii().replace(" ", "-") }

pub fn is_loaded(db: State) -> Bool { db.places.has(id_of(sample_rows.base)) }

export mutation load(admin: Staff, now: Now, edit db: State, edit tx: Tx) {
  roles.check_at_least(admin.role, :admin)
  if db.places.size() + db.groups.size() > 0 {
    fail calls.invalid("The sample can only be loaded before there are any places or groups.")
  }

  (today, earlier) = (today_at(now), db.route())
  for (name, latitude, longitude, note) in sample_rows.places {
    db.places.put(id_of(name), Place { name, note, latitude, longitude })
  }

  for (from, to, days) in sample_rows.walks {
    db.walks.put(walks.key_of(id_of(from), id_of(to)), days)
  }

  for (day, place) in sample_rows.stops {
    db.stops.put(today + day, SavedStop {
      id: tx.new_id(),
      place_id: id_of(place),
      is_fixed: place == sample_rows.base,
    })
  }

  for (name, stays) in sample_rows.groups {
    db.groups.put(id_of(name), Group { name, waiting_since: today - 30 })
    access.librarians_pass(admin, id_of(name)).save_itinerary(edit db, itinerary_of(stays, today))
  }

  pass = access.librarians_pass(admin, id_of(sample_rows.changed_group))
  latest = pass.itinerary(db)
  pass.save_itinerary(edit db, itinerary_of(sample_rows.earlier_stays, today))
  telling.save_and_tell(edit db, admin.id, now, pass, latest)
  stops.check_walks(db, earlier, today)
}

fn itinerary_of(stays: [(Text, Int, Int)], today: Day) -> Itinerary {
  Itinerary {
    stays: stays.map(((place, first, last)) => Stay {
      id: "{id_of(place)}{first}",
      place_id: id_of(place),
      first_day: today + first,
      last_day: today + last,
    }),
  }
}

// This empties the library, so it's refused if any place or group isn't the sample's.
export mutation remove(admin: Staff, now: Now, edit db: State) {
  roles.check_at_least(admin.role, :admin)
  (place_ids, group_ids) = (db.places.all().keys(), db.groups.all().keys())
  if not (place_ids + group_ids).all(id => id.starts_with(id_prefix)) {
    fail calls.invalid(
      "You've added places or groups of your own, and they may depend on the sample's. Remove those first."
    )
  }

  earlier = db.route()
  for day in db.stops.all().keys() { db.stops.remove(day) }
  for ends in db.walks.all().keys() { db.walks.remove(ends) }
  for id in group_ids { groups.erase(edit db, id) }
  for id in place_ids { db.places.remove(id) }
  stops.check_walks(db, earlier, today_at(now))
}
