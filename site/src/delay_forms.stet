// The dialogs that make a delay. They show all that it would do before it's confirmed.
import calls
import icons { Icon }
import widgets/dialog
import widgets/toasts
import ../../share/days { day_and_month, in_days, short }
import ../../share/delay { DaysLate }
import ../../share/route { Stop }
import ../../src/delays {
  Cause, Delay, LateStop, Move, Outcome, Preview, TouchedGroup, VisitChanges, WalkChange,
}
import ../../src/places { PlaceName }
import ./layout { Field }
import ./place_names { name_in }
import ./plan_facts { length_of }

pub view LateStopDialog(stop: Stop, place_names: List<PlaceName>, on.close) {
  var days_late: DaysLate? = 1
  live cause = @days_late.map(count => Cause.late(LateStop {
    day: stop.day,
    id: stop.id,
    place_id: stop.place_id,
    days: count,
  }))

  <dialog.Dialog aria-label="Running late" on.close={on.close()}>
    <div class="stack delay">
      <h2>"Running late for {name_in(place_names, stop.place_id)}, {short(stop.day)}"</h2>
      <Field label="Days late" inputmode="numeric" value={edit @days_late} autofocus/>
      <DelayChoices cause={@cause} place_names={place_names} on.close={on.close()}/>
    </div>
  </dialog.Dialog>
}

// `problem` says why the change can't be saved by itself.
pub data WalkOffer { change: WalkChange, title: Text, problem: Text }

pub view WalkDelayDialog(offer: WalkOffer, place_names: List<PlaceName>, on.close) {
  <dialog.Dialog aria-label="Delay for a walk" on.close={on.close()}>
    <div class="stack delay">
      <h2>
        if offer.change.new_days is some(count) {
          "Make {offer.title} {in_days(count)}, with a delay?"
        } else {
          "Remove {offer.title}, with a delay?"
        }
      </h2>
      <p>"{offer.problem} Nothing is saved until you confirm."</p>
      <DelayChoices
        cause={Cause.walk(offer.change)}
        place_names={place_names}
        on.close={on.close()}
      />
    </div>
  </dialog.Dialog>
}

view DelayChoices(cause: Cause?, place_names: List<PlaceName>, on.close) {
  var moves_fixed = false

  <label><input type="checkbox" checked={edit @moves_fixed}/>"Move fixed stops too"</label>
  if cause is some(given) {
    wanted = Delay { cause: given, moves_fixed: @moves_fixed }

    // Each choice is a new decision, or its preview would be taken for someone else's change.
    <Answer wanted={wanted} place_names={place_names} on.close={on.close()} key={wanted}/>
  } else {
    <p class="muted">"Enter a number of days from 1 to 30 to see what would move."</p>
    <Buttons is_ready={false} on.cancel={on.close()}/>
  }
}

view Answer(wanted: Delay, place_names: List<PlaceName>, on.close) {
  live preview = Server.delays.preview(wanted)

  if @preview.failure is some(refusal) {
    <p class="alert danger" role="alert">{refusal.message}</p>
    <Buttons is_ready={false} on.cancel={on.close()}/>
  } else if @preview is some(preview) {
    <Decision preview={preview} place_names={place_names} on.close={on.close()}/>
  } else {
    <p class="muted">"Working out what would move…"</p>
    <Buttons is_ready={false} on.cancel={on.close()}/>
  }
}

view Decision(preview: Preview, place_names: List<PlaceName>, on.close) {
  live decision = calls.deciding_on(preview.outcome)

  <form
    on.submit={
      await Server.delays.confirm(@decision.seen)
      toasts.show("The delay is now in the plan.", kind: :success)
      await on.close()
    }
  >
    <h3>"Stops"</h3>
    <ul class="preview moves">
      for move in preview.outcome.moves {
        <MoveLine move={move} place={name_in(place_names, move.place_id)}/>
      }
      if preview.outcome.moves.is_empty() { <li>"No stop has to move."</li> }
    </ul>
    <h3>"Visits"</h3>
    <ul class="preview touched">
      for group in preview.groups {
        <GroupLines group={group} outcome={preview.outcome} place_names={place_names}/>
      }
      if preview.groups.is_empty() { <li>"No group's visits change."</li> }
    </ul>
    <Buttons is_ready={true} on.cancel={on.close()}/>
  </form>
}

view Buttons(is_ready: Bool, on.cancel) {
  <footer>
    <button type="button" on.click={on.cancel()}>"Cancel"</button>
    <button class="primary" disabled={not is_ready}>"Confirm the delay"</button>
  </footer>
}

view MoveLine(move: Move, place: Text) {
  if move.new_day is some(day) {
    <li><Icon name={icons.clock}/>"{place} moves from {short(move.day)} to {short(day)}."</li>
  } else {
    <li class="danger"><Icon name={icons.ban}/>"{place} on {short(move.day)} is dropped."</li>
  }
}

view GroupLines(group: TouchedGroup, outcome: Outcome, place_names: List<PlaceName>) {
  changes = outcome.visits.first_where(it => it.group_id == group.id) else return

  <li>
    <strong>{group.name}</strong>
    for move in outcome.moves {
      words = describe(move, changes, name_in(place_names, move.place_id)) else continue
      <p class.danger={changes.lost.has(move.day)}>{words}</p>
    }
    <p class="muted">
      "Longest wait: {length_of(group.wait_before)} before, {length_of(group.wait_after)} after."
    </p>
  </li>
}

// Says what this move does to a group's visits, if anything.
fn describe(move: Move, changes: VisitChanges, place: Str) -> Text? {
  was = day_and_month(move.day)
  if changes.lost.has(move.day) { return "Loses the visit at {place} on {was}." }
  now = day_and_month(try move.new_day)
  if changes.gained.has(move.day) { return "Gains a visit at {place} on {now}." }
  if changes.shifted.has(move.day) { return "The visit at {place} shifts from {was} to {now}." }
  none
}
