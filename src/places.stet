// The named watering places, which a librarian keeps.
import calls { Edit, Seen }
import unicode
import server/backend { Staff, Tx }
import ./access
import ./state { Latitude, Longitude, Name, Note, State }

pub data PlaceDetails {
  name: Name,
  note: Note = "",
  latitude: Latitude? = none,
  longitude: Longitude? = none,
}

pub data Place { key id: Text, details: PlaceDetails }

// All that a contact is told of a place, since a librarian's note may name a group.
pub data PlaceName { key id: Text, name: Text }

pub fn names_in(db: State) -> List<PlaceName> {
  db.places.all_by(it => it.name).map(row => PlaceName { id: row.key(), name: row.value().name })
}

fn shown(id: Str, saved: state.Place) -> Place {
  state.Place { name, note, latitude, longitude } = saved
  Place { id, details: PlaceDetails { name, note, latitude, longitude } }
}

export query list(_librarian: Staff, db: State) -> List<Place> {
  db.places.all_by(it => it.name).map(row => shown(row.key(), row.value()))
}

export mutation add(_librarian: Staff, edit db: State, edit tx: Tx, details: PlaceDetails) -> Text {
  id = tx.new_id()
  save(edit db, id, details)
  id
}

export mutation update(
  librarian: Staff,
  edit db: State,
  id: Text,
  change: Edit<PlaceDetails>,
) -> PlaceDetails {
  details = change.over(shown(id, access.place(db, librarian, id)).details)
  save(edit db, id, details)
  details
}

export mutation remove(librarian: Staff, edit db: State, seen: Seen<Place>) {
  id = seen.value.id
  seen.check_unchanged(shown(id, access.place(db, librarian, id)))
  check_unused(db, librarian, id)
  db.places.remove(id)
}

fn check_unused(db: State, librarian: Staff, id: Text) {
  name = db.place_name(id)
  for group_id, group in db.groups.all().to_map() {
    if access.librarians_pass(librarian, group_id)
        .itinerary(db).stays
        .any(it => it.place_id == id) {
      fail calls.invalid("{name} is in {group.name}'s movements, so it has to stay.")
    }
  }

  if db.has_stop_at(id) {
    fail calls.invalid("The library has a stop at {name}, so that place has to stay.")
  }

  if db.has_walk_to(id) {
    fail calls.invalid("{name} has a recorded walk. Remove that first.")
  }
}

fn save(edit db: State, id: Str, details: PlaceDetails) {
  PlaceDetails { name, note, latitude, longitude } = details
  if db.places.find(it => it.name, unicode.name_key(name)) is some((other_id, _))
      and other_id != id {
    fail calls.invalid("There's already a place with that name.", field: "name")
  }

  if (latitude is none) != (longitude is none) {
    fail calls.invalid("Give both a latitude and a longitude, or leave both blank.")
  }

  db.places.put(id, state.Place { name, note, latitude, longitude })
}
