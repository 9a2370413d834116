// The groups, ranked by their longest wait for books.
import ../../share/days { Day, day_and_month, start_of_wait }
import ../../share/visits { Wait }
import ../../src/plan { Plan, PlannedGroup }
import ./plan_facts

pub view WaitList(plan: Plan) {
  live scale = max(1, plan.groups.map(group => visits.longest(group.waits).days()).max() else 0)

  if plan.groups.is_empty() {
    <p class="empty">"There are no groups yet."</p>
    return
  }
  <ol class="waits">
    for group in plan.groups { <WaitRow plan={plan} group={group} scale={@scale}/> }
  </ol>
  <p class="footnote">
    "The solid part of a bar has already been waited. A + means that no stop ends the wait, so it's counted to the end of the plan."
  </p>
}

view WaitRow(plan: Plan, group: PlannedGroup, scale: Int) {
  live wait = visits.longest(group.waits)
  live waited = max(0, plan.today - @wait.from)

  <li class="camp-{plan_facts.hue_of(group)}">
    <a href="/groups/{group.id}">{group.name}</a>
    <strong>{plan_facts.length_of(@wait)}</strong>
    <div class="wait-bar" class.open={@wait.is_open} aria-hidden="true">
      <span class="waited" style.width="{100 * @waited / scale}%"></span>
      <span class="to-come" style.width="{100 * (@wait.days() - @waited) / scale}%"></span>
    </div>
    <small class.danger={plan_facts.next_visit(group) is none}>
      {describe(group, @wait, plan.today)}
    </small>
  </li>
}

fn describe(group: PlannedGroup, wait: Wait, today: Day) -> Text {
  from = start_of_wait(wait.from, today)
  if not wait.is_open { return "From {from} to {day_and_month(wait.until)}" }
  if plan_facts.next_visit(group) is none {
    "Since {from}, and no visit is planned"
  } else {
    "After the visit on {from}"
  }
}
