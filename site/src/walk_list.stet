// The recorded walks, and the forms that change them.
import calls
import editing { Draft }
import icons
import widgets/dialog
import ../../share/atlas { Walk }
import ../../share/days { in_days }
import ../../src/delays { WalkChange }
import ../../src/places { PlaceName }
import ../../src/walks
import ./delay_forms { WalkDelayDialog, WalkOffer }
import ./layout { Field, RowButton, SaveOrCancel }
import ./place_names { PlaceOptions, name_in }

pub view WalkList(recorded: List<Walk>, place_names: List<PlaceName>) {
  live in_order = recorded.sorted_by(walk => title_of(walk, place_names))
  var offer: WalkOffer? = none

  if place_names.size >= 2 { <NewWalkForm place_names={place_names}/> }
  if recorded.is_empty() {
    <p class="empty">
      "Record the walks between neighbouring places. Longer journeys are worked out from those."
    </p>
  }
  <ul class="list walks" tabindex="-1">
    for walk in @in_order key (walk.from, walk.to) {
      <WalkRow walk={walk} title={title_of(walk, place_names)} on.offer={@offer = value}/>
    }
  </ul>
  if @offer is some(offer) {
    <WalkDelayDialog offer={offer} place_names={place_names} on.close={@offer = none}/>
  }
}

fn title_of(walk: Walk, place_names: [PlaceName]) -> Text {
  [name_in(place_names, walk.from), name_in(place_names, walk.to)].sorted().join(" ↔ ")
}

view NewWalkForm(place_names: List<PlaceName>) {
  <form
    class="new-walk"
    on.submit={
      await Server.walks.add(form)
      form.reset()
    }
  >
    <div>
      <label>
        "From" <select name="from" required><PlaceOptions place_names={place_names}/></select>
      </label>
    </div>
    <div>
      <label>
        "To" <select name="to" required><PlaceOptions place_names={place_names}/></select>
      </label>
    </div>
    <Field label="Walking days" name="days" inputmode="numeric" required/>
    <button>"Record"</button>
  </form>
}

// If a change would leave too few days, this offers a delay in place of the refusal.
view WalkRow(walk: Walk, title: Text, on.offer: WalkOffer) {
  live decision = calls.deciding_on(walk)
  var is_editing = false

  <li>
    <div>{title}</div>
    <span class="badge">{in_days(walk.days)}</span>
    <RowButton label="Edit the walk {title}" icon={icons.pencil} on.click={@is_editing = true}/>
    <RowButton
      label="Remove the walk {title}"
      icon={icons.trash_2}
      on.click={
        if await dialog.confirm(
          "Remove the walk {title}?",
          accept: "Remove",
          is_destructive: true,
        ) {
          if await offer_for(WalkChange { walk, new_days: none }, title) is some(offer) {
            await on.offer(offer)
          } else {
            await Server.walks.remove(@decision.seen)
          }
        }
      }
    />
    if @is_editing {
      <WalkDialog
        walk={walk}
        title={title}
        on.offer={on.offer(value)}
        on.close={@is_editing = false}
      />
    }
  </li>
}

fn offer_for(change: WalkChange, title: Text) -> WalkOffer? {
  problem = try await Server.delays.needed_for(change)
  WalkOffer { change, title, problem }
}

view WalkDialog(walk: Walk, title: Text, on.offer: WalkOffer, on.close) {
  var draft = Draft.of(walk.days)

  <dialog.Dialog aria-label="Edit a walk" on.close={on.close()}>
    <form
      edits={edit @draft}
      key={(walk.from, walk.to)}
      on.submit={
        if @draft.value() is some(new_days)
            and new_days > walk.days
            and await offer_for(WalkChange { walk, new_days }, title) is some(offer) {
          await on.offer(offer)
          form.reset()
        } else {
          await Server.walks.update(walk.from, walk.to, form)
        }
        on.close()
      }
    >
      <h2>{title}</h2>
      <Field
        label="Days"
        hint="Count whole days on the move, without the day of a stop."
        inputmode="numeric"
        value={edit @draft}
        required
        autofocus
      />
      <SaveOrCancel on.cancel={on.close()}/>
    </form>
  </dialog.Dialog>
}
