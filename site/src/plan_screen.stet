// A librarian's first screen.
import icons { Icon }
import ../../share/atlas { Atlas }
import ../../share/days { long, short }
import ../../share/route { Stop }
import ../../src/notices
import ../../src/places
import ../../src/plan { Plan }
import ./chart { Chart }
import ./delay_forms { LateStopDialog }
import ./getting_started { GettingStarted, RemoveSampleButton }
import ./layout { Shell }
import ./notice_list { Notices }
import ./plan_facts
import ./stop_forms { StopChoice, StopDialog }
import ./stop_list { StopList }
import ./wait_list { WaitList }
import ../../src/account

view PlanScreen() at "/plan" in Shell {
  live plan = await Server.plan.whole()
  live changes = await Server.notices.list()
  live all_places = await Server.places.list()
  live me = await Server.account.me()
  live atlas = Atlas(@plan.walks)
  live has_stays = @plan.groups.any(group => not group.itinerary.stays.is_empty())
  var choice: StopChoice? = none
  var late_stop: Stop? = none

  <title>"Route plan"</title>
  <header>
    <hgroup><h1>"Route plan"</h1><p>{long(@plan.today)}</p></hgroup>
    if @plan.is_sample and @me.role is :admin { <RemoveSampleButton/> }
    if not @plan.place_names.is_empty() {
      <button class="primary" on.click={@choice = :new(none, none)}>
        <Icon name={icons.plus}/>"Add a stop"
      </button>
    }
  </header>
  if not @has_stays {
    <GettingStarted plan={@plan} is_admin={@me.role is :admin}/>
  }
  if not @plan.place_names.is_empty() { <Figures plan={@plan}/> }

  // A notice can outlast the library's last place.
  if not @changes.is_empty() { <Notices plan={@plan} changes={@changes}/> }
  if @plan.place_names.is_empty() { return }
  <Chart plan={@plan} atlas={@atlas} all_places={@all_places} on.choose={@choice = value}/>
  <div class="columns">
    <section>
      <h2>"Who would wait longest"</h2>
      <WaitList plan={@plan}/>
    </section>
    <section>
      <h2>"Stops"</h2>
      <StopList
        plan={@plan}
        atlas={@atlas}
        on.change={@choice = :saved(value)}
        on.delay={@late_stop = value}
      />
    </section>
  </div>
  if @choice is some(choice) {
    <StopDialog plan={@plan} atlas={@atlas} choice={choice} on.close={@choice = none}/>
  }
  if @late_stop is some(stop) {
    <LateStopDialog stop={stop} place_names={@plan.place_names} on.close={@late_stop = none}/>
  }
}

view Figures(plan: Plan) {
  live coming = plan_facts.coming_stops(plan)
  live unplanned = plan.groups.count(group => plan_facts.next_visit(group) is none)
  live empty = @coming.count(stop => plan_facts.groups_met(plan, stop).is_empty())

  <dl class="stats">
    <div>
      <dt>"Next stop"</dt>
      if @coming.first() is some(stop) {
        <dd>{plan_facts.place_of(plan, stop)}</dd>
        <dd>{short(stop.day)}</dd>
      } else {
        <dd>"None"</dd>
      }
    </div>
    <div>
      <dt>"Longest wait"</dt>
      if plan.groups.first() is some(group) {
        <dd>{plan_facts.longest_wait(group)}</dd>
        <dd>{group.name}</dd>
      } else {
        <dd>"None"</dd>
      }
    </div>
    <div>
      <dt>"No visit planned"</dt>
      <dd class.danger={@unplanned > 0}>"{@unplanned}"</dd>
      <dd>"of {plan.groups.size.with_noun("group", "groups")}"</dd>
    </div>
    <div>
      <dt>"Stops that meet nobody"</dt>
      <dd>"{@empty}"</dd>
      <dd>"of {@coming.size} to come"</dd>
    </div>
  </dl>
}
