// Stops, stays and walks refer to places by id, and people know them by name.
import ../../src/places { PlaceName }

// A screen's queries arrive one by one, so a place may be missing for a moment.
pub fn name_in(place_names: [PlaceName], id: Str) -> Text {
  place_names.first_where(place => place.id == id)?.name else "…"
}

// A notice or a visit that's called off tells of old plans, so it can outlast a place.
pub fn name_or_removed(place_names: [PlaceName], id: Str) -> Text {
  place_names.first_where(place => place.id == id)?.name else "a removed place"
}

pub view PlaceOptions(place_names: List<PlaceName>) {
  <option value="">"Choose a place"</option>
  for place in place_names { <option value={place.id}>{place.name}</option> }
}
