// The dialogs that add a place and edit one.
import editing { Draft }
import widgets/dialog
import ../../src/places { Place, PlaceDetails }
import ./layout { Field, SaveOrCancel }

pub view NewPlaceDialog(on.close) {
  var draft = Draft<PlaceDetails>.blank()

  <dialog.Dialog aria-label="New place" on.close={on.close()}>
    <form
      edits={edit @draft}
      key="new place"
      on.submit={
        _ = await Server.places.add(form)
        on.close()
      }
    >
      <h2>"New place"</h2>
      <PlaceFields place={edit @draft}/>
      <SaveOrCancel on.cancel={on.close()}/>
    </form>
  </dialog.Dialog>
}

pub view PlaceDialog(place: Place, on.close) {
  var draft = Draft.of(place.details)

  <dialog.Dialog aria-label="Edit a place" on.close={on.close()}>
    <form
      edits={edit @draft}
      key={place.id}
      on.submit={
        await Server.places.update(place.id, form)
        on.close()
      }
    >
      <h2>"Edit {place.details.name}"</h2>
      <PlaceFields place={edit @draft}/>
      <SaveOrCancel on.cancel={on.close()}/>
    </form>
  </dialog.Dialog>
}

view PlaceFields(edit place: Draft<PlaceDetails>) {
  <Field label="Name" value={edit @place.name} required autofocus/>
  <Field label="Note" value={edit @place.note} placeholder="Shade by the north well"/>
  <div class="pair">
    <Field label="Latitude" value={edit @place.latitude} placeholder="2.00"/>
    <Field label="Longitude" value={edit @place.longitude} placeholder="37.51"/>
  </div>
  <small class="muted">"A position is optional, and only puts the place on the map."</small>
}
