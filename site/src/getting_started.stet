// What a librarian sees until there's something to plan, and the notice that goes with the sample.
import icons { Icon }
import widgets/dialog
import ../../src/plan { Plan }
import ../../src/sample

pub view GettingStarted(plan: Plan, is_admin: Bool) {
  live has_stays = plan.groups.any(group => not group.itinerary.stays.is_empty())

  <div class="card stack getting-started">
    <h2>"Before the camels set out"</h2>
    <ol>
      <Step href="/places" is_done={not plan.place_names.is_empty()}>
        "Name the watering places"
      </Step>
      <Step href="/places" is_done={not plan.walks.is_empty()}>
        "Record the walking days between them"
      </Step>
      <Step href="/groups" is_done={not plan.groups.is_empty()}>
        "Add the groups that you serve"
      </Step>
      <Step href="/people" is_done={@has_stays}>"Invite their contacts to enter their dates"</Step>
    </ol>
    if is_admin and plan.place_names.is_empty() and plan.groups.is_empty() {
      <div class="row">
        <button on.click={await Server.sample.load()}>"Load a sample season"</button>
        <span class="muted">"You can remove it afterward."</span>
      </div>
    }
  </div>
}

view Step(href: Href, is_done: Bool, children: view()) {
  <li class.success={is_done}>
    <Icon name={if is_done { icons.circle_check } else { icons.circle }}/>
    <a href={href}>children()</a>
    if is_done { <span class="sr-only">"Done"</span> }
  </li>
}

pub view RemoveSampleButton() {
  <button
    class="ghost"
    on.click={
      detail =
        "This removes every place, walk, group and stop, with any changes that you've made to them."
      if await dialog.confirm(
        "Remove the sample?",
        detail,
        accept: "Remove",
        is_destructive: true,
      ) {
        await Server.sample.remove()
      }
    }
  >
    "Remove the sample"
  </button>
}
