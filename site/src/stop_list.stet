// The stops in order, with who each will meet and the walks between them.
import calls
import icons { Icon }
import widgets/dialog
import ../../share/atlas { Atlas }
import ../../share/days { short, weekday_name }
import ../../share/delay { late_days_back }
import ../../share/route { Leg, Stop }
import ../../src/plan { Plan }
import ../../src/stops { Removal }
import ./layout { RowButton }
import ./place_names { name_in }
import ./plan_facts { GroupChip }

pub view StopList(plan: Plan, atlas: Atlas, on.change: Stop, on.delay: Stop) {
  live coming = plan_facts.coming_stops(plan)
  live past = plan.stops.filter(stop => stop.day < plan.today).reversed()

  if @coming.is_empty() { <p class="empty">"No stops are planned."</p> }
  <ol class="stops coming" tabindex="-1">
    for stop in @coming {
      <li>
        if plan.stops.last_where(other => other.day < stop.day) is some(from) {
          <p class="leg">
            <Icon name={icons.footprints}/>{describe(plan, atlas, Leg { from, to: stop })}
          </p>
        }
        <StopRow plan={plan} stop={stop} on.change={on.change(stop)} on.delay={on.delay(stop)}/>
      </li>
    }
  </ol>
  if not @past.is_empty() {
    <details>
      <summary>"Earlier stops"</summary>
      <p class="muted">"These count as visits, so change or remove any that wasn't made."</p>
      <ol class="stops" tabindex="-1">
        for stop in @past {
          <li>
            <StopRow plan={plan} stop={stop} on.change={on.change(stop)} on.delay={on.delay(stop)}/>
          </li>
        }
      </ol>
    </details>
  }
}

// Gives words such as "5 days' walk by Kargi, 1 to spare".
pub fn describe(plan: Plan, atlas: Atlas, leg: Leg) -> Text {
  way = leg.way(atlas) else return "No recorded walk"
  if way.steps.is_empty() { return "Staying on" }
  var words: Text = if way.days() == 1 { "1 day's walk" } else { "{way.days()} days' walk" }
  passed = way.steps[1..].map(step => name_in(plan.place_names, step.from))
  if not passed.is_empty() { words.add(" by {passed.join(" and ")}") }
  if leg.to.is_late { return "{words}, running late" }
  if leg.free_days() > way.days() { words.add(", {leg.free_days() - way.days()} to spare") }
  words
}

view StopRow(plan: Plan, stop: Stop, on.change, on.delay) {
  live place = plan_facts.place_of(plan, stop)
  live met = plan_facts.groups_met(plan, stop)
  live title = "{@place}, {short(stop.day)}"
  live decision = calls.deciding_on(Removal { stop, group_ids: @met.map(it => it.id).sorted() })

  action remove() {
    skip if running

    names = @met.map(group => group.name).join(" and ")
    detail: Text = if names.is_empty() { "It meets nobody." } else { "{names} will lose a visit." }
    if await dialog.confirm("Remove {@title}?", detail, accept: "Remove", is_destructive: true) {
      await Server.stops.remove(@decision.seen)
    }
  }

  <div class="stop">
    <DateTile day={stop.day} is_today={stop.day == plan.today}/>
    <div>
      <p>
        <strong>{@place}</strong>
        if stop.is_fixed { " " <span class="badge">"Fixed"</span> }
        if not stop.note.is_blank() { " " <small class="muted">{stop.note}</small> }
      </p>
      <p class="met">
        for group in @met { <GroupChip group={group}/> }
        if @met.is_empty() { <span class="nobody">"Meets nobody"</span> }
      </p>
    </div>
    if stop.day >= plan.today - late_days_back {
      <RowButton label="Running late for {@title}" icon={icons.clock} on.click={on.delay()}/>
    }
    <RowButton label="Change {@title}" icon={icons.pencil} on.click={on.change()}/>
    <RowButton label="Remove {@title}" icon={icons.trash_2} on.click={remove()}/>
  </div>
}

pub view DateTile(day: days.Day, is_today: Bool) {
  <span class="date-tile" class.today={is_today}>
    <small>
      if is_today { "Today" } else { {weekday_name(day).first_bytes(3)} }
    </small>
    <b>{days.day_and_month(day)}</b>
  </span>
}
