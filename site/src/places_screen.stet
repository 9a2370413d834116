// The watering places.
import calls
import icons { Icon }
import widgets/dialog
import ../../src/places { Place, PlaceName }
import ./layout { RowButton, Shell }
import ./place_forms { NewPlaceDialog, PlaceDialog }
import ./place_map { PlaceMap }
import ./walk_list { WalkList }
import ../../src/walks

view PlacesScreen() at "/places" in Shell {
  live all_places = await Server.places.list()
  live recorded = await Server.walks.list()
  live place_names = @all_places.map(place => PlaceName { id: place.id, name: place.details.name })
  var is_adding = false

  <title>"Places"</title>
  <header>
    <hgroup>
      <h1>"Places"</h1>
      <p>"Where the herds water, and how long the camels take between them."</p>
    </hgroup>
    <button class="primary" on.click={@is_adding = true}>
      <Icon name={icons.plus}/>"Add a place"
    </button>
  </header>
  <div class="columns">
    <section>
      <h2>"Map"</h2>
      <PlaceMap all_places={@all_places} recorded={@recorded}/>
    </section>
    <section>
      <h2>"Watering places"</h2>
      if @all_places.is_empty() {
        <p class="empty">"Add the wells, springs and pans that your contacts know by name."</p>
      }
      <ul class="list places" tabindex="-1">
        for place in @all_places {
          <PlaceRow
            place={place}
            is_joined={@recorded.any(walk => walk.from == place.id or walk.to == place.id)}
          />
        }
      </ul>
    </section>
    <section>
      <h2>"Walks"</h2>
      <WalkList recorded={@recorded} place_names={@place_names}/>
    </section>
  </div>
  if @is_adding { <NewPlaceDialog on.close={@is_adding = false}/> }
}

view PlaceRow(place: Place, is_joined: Bool) {
  live name = place.details.name
  live decision = calls.deciding_on(place)
  var is_editing = false

  <li>
    <div><strong>{@name}</strong><small>{place.details.note}</small></div>
    if not is_joined { <span class="badge warning">"No walk yet"</span> }
    <RowButton label="Edit {@name}" icon={icons.pencil} on.click={@is_editing = true}/>
    <RowButton
      label="Remove {@name}"
      icon={icons.trash_2}
      on.click={
        if await dialog.confirm("Remove {@name}?", accept: "Remove", is_destructive: true) {
          await Server.places.remove(@decision.seen)
        }
      }
    />
    if @is_editing {
      <PlaceDialog place={place} on.close={@is_editing = false}/>
    }
  </li>
}
