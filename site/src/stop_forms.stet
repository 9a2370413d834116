// The dialog that adds a stop or changes one. It shows what the stop would do before it's saved.
import editing { Draft }
import icons { Icon }
import widgets/dialog
import ../../share/atlas { Atlas }
import ../../share/days { Day, date_of }
import ../../share/route { Leg, Stop }
import ../../src/plan { Plan }
import ../../src/stops { StopDetails }
import ./layout { Field, SaveOrCancel }
import ./place_names { PlaceOptions, name_in }
import ./plan_facts
import ./stop_list

// A new stop may begin with a place's id and a day filled in.
pub type StopChoice = new(Text?, Day?) | saved(Stop)

pub view StopDialog(plan: Plan, atlas: Atlas, choice: StopChoice, on.close) {
  <dialog.Dialog aria-label="Stop" on.close={on.close()}>
    match choice {
      :new(place_id, day) => {
        <NewStopForm
          plan={plan}
          atlas={atlas}
          place_id={place_id else ""}
          day={day}
          on.close={on.close()}
        />
      }
      :saved(opened) => {
        // The form follows someone else's change. If they've moved the stop, saving says so.
        stop = plan.stops.first_where(it => it.day == opened.day and it.id == opened.id) else opened
        <StopForm plan={plan} atlas={atlas} stop={stop} on.close={on.close()}/>
      }
    }
  </dialog.Dialog>
}

view NewStopForm(plan: Plan, atlas: Atlas, place_id: Text, day: Day?, on.close) {
  var draft = Draft<StopDetails>.blank().preset((edit new) => {
    new.place_id.set(place_id)
    if day is some(chosen) { new.day.set(date_of(chosen)) }
  })

  <form
    edits={edit @draft}
    key="new stop"
    on.submit={
      await Server.stops.add(form)
      on.close()
    }
  >
    <h2>"New stop"</h2>
    <StopFields stop={edit @draft} plan={plan} atlas={atlas} moved={none}/>
    <SaveOrCancel on.cancel={on.close()}/>
  </form>
}

view StopForm(plan: Plan, atlas: Atlas, stop: Stop, on.close) {
  var draft = Draft.of(StopDetails {
    place_id: stop.place_id,
    day: date_of(stop.day),
    is_fixed: stop.is_fixed,
    note: stop.note,
  })

  <form
    edits={edit @draft}
    key={stop.id}
    on.submit={
      await Server.stops.update(stop.day, stop.id, form)
      on.close()
    }
  >
    <h2>"Change this stop"</h2>
    <StopFields stop={edit @draft} plan={plan} atlas={atlas} moved={stop}/>
    <SaveOrCancel on.cancel={on.close()}/>
  </form>
}

// `moved` is the saved stop that this one will replace.
view StopFields(edit stop: Draft<StopDetails>, plan: Plan, atlas: Atlas, moved: Stop?) {
  <div class="pair">
    <div>
      <label>
        "Watering place"
        <select value={edit @stop.place_id} required autofocus>
          <PlaceOptions place_names={plan.place_names}/>
        </select>
      </label>
    </div>
    <Field label="Day" type="date" value={edit @stop.day} required/>
  </div>
  <ul class="preview" aria-live="polite">
    if @stop.place_id.value() is some(place_id)
        and not place_id.is_empty()
        and @stop.day.value() is some(date) {
      <Preview
        plan={plan}
        atlas={atlas}
        stop={Stop { day: date.day_number(), place_id }}
        moved={moved}
      />
    } else {
      <li class="muted">"Choose a place and a day to see who you'd meet."</li>
    }
  </ul>
  <Field label="Note" placeholder="Bring the Standard 4 readers" value={edit @stop.note}/>
  <label>
    <input type="checkbox" checked={edit @stop.is_fixed}/>
    "Fixed, so never suggest moving it"
  </label>
}

view Preview(plan: Plan, atlas: Atlas, stop: Stop, moved: Stop?) {
  live met = plan_facts.groups_met(plan, stop).map(group => group.name)
  live missed = if moved is some(old_stop) {
    plan_facts.groups_met(plan, old_stop)
      .map(group => group.name)
      .filter(name => not @met.has(name))
  } else {
    []
  }

  live others = plan.stops.filter(other => other.day != moved?.day)

  if @met.is_empty() {
    <li class="warning">
      <Icon name={icons.circle_alert}/>"No group expects to be there that day."
    </li>
  } else {
    <li class="success"><Icon name={icons.tent}/>"Meets {@met.join(" and ")}."</li>
  }
  if not @missed.is_empty() {
    <li class="warning">
      <Icon name={icons.triangle_alert}/>"{@missed.join(" and ")} would lose a visit."
    </li>
  }
  if @others.first_where(other => other.day == stop.day) is some(other) {
    <li class="danger">
      <Icon name={icons.ban}/>
      "The library is already at {plan_facts.place_of(plan, other)} that day."
    </li>
    return
  }
  for leg in route.legs_around(stop, @others) key leg.to.day {
    <LegPreview plan={plan} atlas={atlas} leg={leg} is_arriving={leg.to.day == stop.day}/>
  }
  if stop.day < plan.today {
    <li class="warning">
      <Icon name={icons.history}/>"That day has passed, so this counts as a stop that was made."
    </li>
  }
}

view LegPreview(plan: Plan, atlas: Atlas, leg: Leg, is_arriving: Bool) {
  live other_end = if is_arriving {
    "From {plan_facts.place_of(plan, leg.from)}"
  } else {
    "On to {plan_facts.place_of(plan, leg.to)}"
  }

  if leg.is_walkable(atlas) {
    <li><Icon name={icons.footprints}/>"{@other_end}: {stop_list.describe(plan, atlas, leg)}."</li>
  } else {
    <li class="danger">
      <Icon name={icons.ban}/>{leg.problem(atlas, id => name_in(plan.place_names, id))}
    </li>
  }
}
