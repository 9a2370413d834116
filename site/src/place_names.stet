// Stops, stays and walks refer to places by id, and people know them by name.
import ../../src/places { Place }

// A screen's queries arrive one by one, so a place may be missing for a moment.
pub fn name_in(all_places: [Place], id: Str) -> Text {
  all_places.first_where(place => place.id == id)?.details.name else "…"
}

pub view PlaceOptions(all_places: List<Place>) {
  <option value="">"Choose a place"</option>
  for place in all_places { <option value={place.id}>{place.details.name}</option> }
}
