// The named watering places, which a librarian keeps.
import calls { Edit, Seen }
import unicode
import server/backend { Staff, Tx }
import ./access
import ./state { Latitude, Longitude, Name, Note, State }

pub data PlaceDetails {
  name: Name,
  note: Note = "",
  latitude: Latitude? = none,
  longitude: Longitude? = none,
}

pub data Place { key id: Text, details: PlaceDetails }

fn shown(id: Str, saved: state.Place) -> Place {
  state.Place { name, note, latitude, longitude } = saved
  Place { id, details: PlaceDetails { name, note, latitude, longitude } }
}

export query list(_librarian: Staff, db: State) -> List<Place> {
  db.places.all_by(it => it.name).map(row => shown(row.key(), row.value()))
}

export mutation add(_librarian: Staff, edit db: State, edit tx: Tx, details: PlaceDetails) -> Text {
  id = tx.new_id()
  save(edit db, id, details)
  id
}

export mutation update(
  librarian: Staff,
  edit db: State,
  id: Text,
  change: Edit<PlaceDetails>,
) -> PlaceDetails {
  details = change.over(shown(id, access.place(db, librarian, id)).details)
  save(edit db, id, details)
  details
}

export mutation remove(librarian: Staff, edit db: State, seen: Seen<Place>) {
  id = seen.value.id
  seen.check_unchanged(shown(id, access.place(db, librarian, id)))
  name = seen.value.details.name
  if db.recorded_walks().any(walk => walk.from == id or walk.to == id) {
    fail calls.invalid("{name} has a recorded walk. Remove that first.")
  }

  db.places.remove(id)
}

fn save(edit db: State, id: Str, details: PlaceDetails) {
  PlaceDetails { name, note, latitude, longitude } = details
  if db.places.find(it => it.name, unicode.name_key(name)) is some((other_id, _))
      and other_id != id {
    fail calls.invalid("There's already a place with that name.", field: "name")
  }

  if (latitude is none) != (longitude is none) {
    fail calls.invalid("Give both a latitude and a longitude, or leave both blank.")
  }

  db.places.put(id, state.Place { name, note, latitude, longitude })
}
