// The dialogs that add a group and edit one.
import editing { Draft }
import router
import time { Date }
import widgets/dialog
import ../../share/days { Day }
import ../../share/visits
import ../../src/groups { Group, GroupDetails }
import ./layout { Field, SaveOrCancel }

pub view NewGroupDialog(today: Day, on.close) {
  var draft = Draft<GroupDetails>.blank()

  <dialog.Dialog aria-label="New group" on.close={on.close()}>
    <form
      edits={edit @draft}
      key="new group"
      on.submit={
        id = await Server.groups.add(form)
        router.push("/groups/{id}")
      }
    >
      <h2>"New group"</h2>
      <GroupFields group={edit @draft} saved_day={none} today={today}/>
      <SaveOrCancel on.cancel={on.close()}/>
    </form>
  </dialog.Dialog>
}

pub view GroupDialog(group: Group, today: Day, on.close) {
  var draft = Draft.of(group.details)

  <dialog.Dialog aria-label="Edit a group" on.close={on.close()}>
    <form
      edits={edit @draft}
      key={group.id}
      on.submit={
        await Server.groups.update(group.id, form)
        on.close()
      }
    >
      <h2>"Edit {group.details.name}"</h2>
      <GroupFields
        group={edit @draft}
        saved_day={group.details.waiting_since.day_number()}
        today={today}
      />
      <SaveOrCancel on.cancel={on.close()}/>
    </form>
  </dialog.Dialog>
}

view GroupFields(edit group: Draft<GroupDetails>, saved_day: Day?, today: Day) {
  // The form never sends a year such as 0026, and its own message wouldn't give the earliest day.
  live typed = Date.parse(@group.waiting_since.text())
  live problem = if @typed is some(date) {
    visits.too_early(date.day_number(), saved_day, today)
  } else {
    none
  }

  <Field label="Name" value={edit @group.name} required autofocus/>
  <Field
    label="Waiting since"
    hint="When they last had books, or else when they asked for them."
    type="date"
    value={edit @group.waiting_since}
    form-problem={@problem}
    required
  />
  <Field label="Note" hint="Only librarians see this." value={edit @group.note}/>
}
