// The dialogs that add a group and edit one.
import editing { Draft }
import router
import widgets/dialog
import ../../src/groups { Group, GroupDetails }
import ./layout { Field, SaveOrCancel }

pub view NewGroupDialog(on.close) {
  var draft = Draft<GroupDetails>.blank()

  <dialog.Dialog aria-label="New group" on.close={on.close()}>
    <form
      edits={edit @draft}
      key="new group"
      on.submit={
        id = await Server.groups.add(form)
        router.push("/groups/{id}")
      }
    >
      <h2>"New group"</h2>
      <GroupFields group={edit @draft}/>
      <SaveOrCancel on.cancel={on.close()}/>
    </form>
  </dialog.Dialog>
}

pub view GroupDialog(group: Group, on.close) {
  var draft = Draft.of(group.details)

  <dialog.Dialog aria-label="Edit a group" on.close={on.close()}>
    <form
      edits={edit @draft}
      key={group.id}
      on.submit={
        await Server.groups.update(group.id, form)
        on.close()
      }
    >
      <h2>"Edit {group.details.name}"</h2>
      <GroupFields group={edit @draft}/>
      <SaveOrCancel on.cancel={on.close()}/>
    </form>
  </dialog.Dialog>
}

view GroupFields(edit group: Draft<GroupDetails>) {
  <Field label="Name" value={edit @group.name} required autofocus/>
  <Field
    label="Waiting since"
    hint="When they last had books, or else when they asked for them."
    type="date"
    value={edit @group.waiting_since}
    required
  />
  <Field label="Note" hint="Only librarians see this." value={edit @group.note}/>
}
