// One group, as a librarian sees it.
import calls
import icons { Icon }
import router
import widgets/dialog
import ../../share/days { Day }
import ../../src/groups { ListedGroup }
import ./calendar { Calendar }
import ./group_forms { GroupDialog }
import ./layout { Shell }
import ./offer_list { OfferList }
import ./stay_list { StaysSection }
import ./visit_views { NextVisit, VisitsSection }
import ../../src/stays
import ../../src/suggestions

view GroupScreen(id: Text) at "/groups/{id}" in Shell {
  live listed = await Server.groups.one(id)
  live movements = await Server.stays.of_group(id)
  live offers = await Server.suggestions.for_group(id)

  <title>{@listed.group.details.name}</title>
  <GroupHeader listed={@listed} today={@movements.today}/>
  <NextVisit movements={@movements}/>
  <section>
    <h2>"Suggested stops"</h2>
    <OfferList
      offers={@offers}
      place_names={@movements.place_names}
      today={@movements.today}
      on.accept={await Server.suggestions.accept(id, value)}
    />
  </section>
  <div class="columns">
    <StaysSection movements={@movements} heading="Where they'll be"/>
    <section><h2>"The next six weeks"</h2><Calendar movements={@movements}/></section>
    <VisitsSection movements={@movements}/>
  </div>
}

view GroupHeader(listed: ListedGroup, today: Day) {
  live details = listed.group.details
  live decision = calls.deciding_on(listed.group)
  var is_editing = false

  action remove() {
    skip if running

    detail = "Their movements and the record of their visits will be lost."
    if await dialog.confirm(
      "Remove {@details.name}?",
      detail,
      accept: "Remove",
      is_destructive: true,
    ) {
      await Server.groups.remove(@decision.seen)
      router.replace("/groups")
    }
  }

  <header>
    <hgroup>
      <h1>{@details.name}</h1>
      <p>
        if listed.contacts.is_empty() {
          "No contact yet. "
          <a href="/people">"Invite one"</a>
        } else {
          "Contact: {listed.contacts.join(", ")}"
        }
        if not @details.note.is_blank() { " · {@details.note}" }
      </p>
    </hgroup>
    <button class="ghost" aria-label="Edit {@details.name}" on.click={@is_editing = true}>
      <Icon name={icons.pencil}/>"Edit"
    </button>
    <button class="ghost" aria-label="Remove {@details.name}" on.click={remove()}>
      <Icon name={icons.trash_2}/>"Remove"
    </button>
  </header>
  if @is_editing {
    <GroupDialog group={listed.group} today={today} on.close={@is_editing = false}/>
  }
}
