// The recorded walks, and the forms that change them.
import calls
import editing { Draft }
import icons
import widgets/dialog
import ../../share/atlas { Walk }
import ../../share/days { in_days }
import ../../src/places { Place }
import ../../src/walks
import ./layout { Field, RowButton, SaveOrCancel }
import ./place_names { PlaceOptions, name_in }

pub view WalkList(recorded: List<Walk>, all_places: List<Place>) {
  live in_order = recorded.sorted_by(walk => title_of(walk, all_places))

  if all_places.size >= 2 { <NewWalkForm all_places={all_places}/> }
  if recorded.is_empty() {
    <p class="empty">
      "Record the walks between neighbouring places. Longer journeys are worked out from those."
    </p>
  }
  <ul class="list walks" tabindex="-1">
    for walk in @in_order key (walk.from, walk.to) {
      <WalkRow walk={walk} title={title_of(walk, all_places)}/>
    }
  </ul>
}

fn title_of(walk: Walk, all_places: [Place]) -> Text {
  [name_in(all_places, walk.from), name_in(all_places, walk.to)].sorted().join(" ↔ ")
}

view NewWalkForm(all_places: List<Place>) {
  <form
    class="new-walk"
    on.submit={
      await Server.walks.add(form)
      form.reset()
    }
  >
    <div>
      <label>
        "From" <select name="from" required><PlaceOptions all_places={all_places}/></select>
      </label>
    </div>
    <div>
      <label>
        "To" <select name="to" required><PlaceOptions all_places={all_places}/></select>
      </label>
    </div>
    <Field label="Walking days" name="days" inputmode="numeric" required/>
    <button>"Record"</button>
  </form>
}

view WalkRow(walk: Walk, title: Text) {
  live decision = calls.deciding_on(walk)
  var is_editing = false

  <li>
    <div>{title}</div>
    <span class="badge">{in_days(walk.days)}</span>
    <RowButton label="Edit the walk {title}" icon={icons.pencil} on.click={@is_editing = true}/>
    <RowButton
      label="Remove the walk {title}"
      icon={icons.trash_2}
      on.click={
        if await dialog.confirm(
          "Remove the walk {title}?",
          accept: "Remove",
          is_destructive: true,
        ) {
          await Server.walks.remove(@decision.seen)
        }
      }
    />
    if @is_editing {
      <WalkDialog walk={walk} title={title} on.close={@is_editing = false}/>
    }
  </li>
}

view WalkDialog(walk: Walk, title: Text, on.close) {
  var draft = Draft.of(walk.days)

  <dialog.Dialog aria-label="Edit a walk" on.close={on.close()}>
    <form
      edits={edit @draft}
      key={(walk.from, walk.to)}
      on.submit={
        await Server.walks.update(walk.from, walk.to, form)
        on.close()
      }
    >
      <h2>{title}</h2>
      <Field
        label="Days"
        hint="Count whole days on the move, without the day of a stop."
        inputmode="numeric"
        value={edit @draft}
        required
        autofocus
      />
      <SaveOrCancel on.cancel={on.close()}/>
    </form>
  </dialog.Dialog>
}
