// The dialogs that add a stay and change one.
import editing { Draft }
import widgets/dialog
import ../../share/days { Day, date_of, short }
import ../../share/itinerary { Stay }
import ../../src/places { PlaceName }
import ../../src/sightings { Visit }
import ../../src/stays { ListedStay, Movements, StayDetails }
import ./layout { Field, SaveOrCancel }
import ./place_names { PlaceOptions }

pub view NewStayDialog(movements: Movements, on.close) {
  var draft = Draft<StayDetails>.blank()
    .preset((edit new) => new.first_day.set(date_of(first_free_day(movements))))

  <dialog.Dialog aria-label="New stay" on.close={on.close()}>
    <form
      edits={edit @draft}
      key={movements.group_id}
      on.submit={
        await Server.stays.add(movements.group_id, form)
        on.close()
      }
    >
      <h2>"Where will {movements.group_name} be?"</h2>
      <StayFields stay={edit @draft} place_names={movements.place_names}/>
      <SaveOrCancel on.cancel={on.close()}/>
    </form>
  </dialog.Dialog>
}

// A new stay most often follows the last one.
fn first_free_day(movements: Movements) -> Day {
  last = movements.stays.last() else return movements.today
  max(movements.today, last.stay.last_day + 1)
}

pub view StayDialog(movements: Movements, listed: ListedStay, on.close) {
  var draft = Draft.of(listed.details)

  <dialog.Dialog aria-label="Change a stay" on.close={on.close()}>
    <form
      edits={edit @draft}
      key={listed.stay.id}
      on.submit={
        await Server.stays.update(movements.group_id, listed.stay.id, form)
        on.close()
      }
    >
      <h2>"Change this stay"</h2>
      <StayFields stay={edit @draft} place_names={movements.place_names}/>
      if @draft.value() is some(typed) {
        for visit in visits_in(movements, listed.stay) if not keeps(typed, visit) {
          advice = if visit.day < movements.today {
            "If the group has moved since, end this stay and add another."
          } else {
            "You can still save it, and the librarian will be told."
          }

          <p class="alert warning" role="status">
            "{describe_loss(visit, movements.today)} {advice}"
          </p>
        }
      }
      <SaveOrCancel on.cancel={on.close()}/>
    </form>
  </dialog.Dialog>
}

// These go back 90 days.
pub fn visits_in(movements: Movements, stay: Stay) -> List<Visit> {
  movements.library.visits.filter(visit => stay.has_day(visit.day))
}

fn keeps(typed: StayDetails, visit: Visit) -> Bool {
  typed.place_id == visit.place_id and typed.first_day <= date_of(visit.day) <= typed.last_day
}

pub fn describe_loss(visit: Visit, today: Day) -> Text {
  harm = if visit.day < today { "erase the visit" } else { "miss the library" }
  "This would {harm} on {short(visit.day)}."
}

view StayFields(edit stay: Draft<StayDetails>, place_names: List<PlaceName>) {
  <div>
    <label>
      "Watering place"
      <select value={edit @stay.place_id} required autofocus>
        <PlaceOptions place_names={place_names}/>
      </select>
    </label>
  </div>
  <div class="pair">
    <Field label="First day" type="date" value={edit @stay.first_day} required/>
    <Field label="Last day" type="date" value={edit @stay.last_day} required/>
  </div>
  <Field label="Note" placeholder="We'll leave early if it rains" value={edit @stay.note}/>
}
