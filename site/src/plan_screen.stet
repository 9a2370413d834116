// A librarian's first screen.
import icons { Icon }
import ../../share/atlas { Atlas }
import ../../share/days { long, short }
import ../../src/plan { Plan }
import ./layout { Shell }
import ./plan_facts
import ./stop_forms { StopChoice, StopDialog }
import ./stop_list { StopList }
import ./wait_list { WaitList }

view PlanScreen() at "/plan" in Shell {
  live whole = await Server.plan.whole()

  <PlanView plan={@whole}/>
}

view PlanView(plan: Plan) {
  live atlas = Atlas(plan.walks)
  var choice: StopChoice? = none

  <title>"Route plan"</title>
  <header>
    <hgroup><h1>"Route plan"</h1><p>{long(plan.today)}</p></hgroup>
    <button class="primary" on.click={@choice = :new(none, none)}>
      <Icon name={icons.plus}/>"Add a stop"
    </button>
  </header>
  <Figures plan={plan}/>
  <div class="columns">
    <section>
      <h2>"Stops"</h2>
      <StopList plan={plan} atlas={@atlas} on.change={@choice = :saved(value)}/>
    </section>
    <section>
      <h2>"Who would wait longest"</h2>
      <WaitList plan={plan}/>
    </section>
  </div>
  if @choice is some(choice) {
    <StopDialog plan={plan} atlas={@atlas} choice={choice} on.close={@choice = none}/>
  }
}

view Figures(plan: Plan) {
  live coming = plan_facts.coming_stops(plan)
  live unplanned = plan.groups.count(group => plan_facts.next_visit(group) is none)
  live empty = @coming.count(stop => plan_facts.groups_met(plan, stop).is_empty())

  <dl class="stats">
    <div>
      <dt>"Next stop"</dt>
      if @coming.first() is some(stop) {
        <dd>{plan_facts.place_of(plan, stop)}</dd>
        <dd>{short(stop.day)}</dd>
      } else {
        <dd>"None"</dd>
      }
    </div>
    <div>
      <dt>"Longest wait"</dt>
      if plan.groups.first() is some(group) {
        <dd>{plan_facts.longest_wait(group)}</dd>
        <dd>{group.name}</dd>
      } else {
        <dd>"None"</dd>
      }
    </div>
    <div>
      <dt>"No visit planned"</dt>
      <dd class.danger={@unplanned > 0}>"{@unplanned}"</dd>
      <dd>"of {plan.groups.size.with_noun("group", "groups")}"</dd>
    </div>
    <div>
      <dt>"Stops that meet nobody"</dt>
      <dd>"{@empty}"</dd>
      <dd>"of {@coming.size} to come"</dd>
    </div>
  </dl>
}
