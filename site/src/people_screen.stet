// The librarians' list of accounts. For a contact the query is refused, and they get the error
// page.
import fields
import icons { Icon }
import extra/data_table { DataTable }
import widgets/dialog
import widgets/menus
import widgets/toasts
import ../../src/account
import ../../src/groups { Group }
import ../../src/people { Person }
import ../../src/roles { Role }
import ./layout { Field, Shell }

data Row { person: Person, group: Text }

Row is fields.Fields

fn Row.new(person: Person, all_groups: [Group]) -> Row {
  group = all_groups.first_where(group => group.id == person.group_id)?.details.name else ""
  Row { person, group }
}

view PeopleScreen() at "/people" in Shell {
  live everyone = await Server.people.list()
  live listed = await Server.groups.list()
  live me = await Server.account.me()
  live all_groups = @listed.map(it => it.group)
  live columns = [
    data_table.column("person.name", "Name"),
    data_table.column("person.email", "Email"),
    data_table.column("person.role", "Role"),
    data_table.column("group", "Speaks for"),
    data_table.actions_column("Change"),
  ]
  live rows = @everyone.map(person => Row(person, @all_groups))
  live table = data_table.table(@rows, row => row.person.id, @columns, default_sort: "person.name")
  var is_inviting = false

  <title>"People"</title>
  <header>
    <hgroup>
      <h1>"People"</h1>
      <p>"A contact sees and changes only the movements of the group that they speak for."</p>
    </hgroup>
    <button class="primary" on.click={@is_inviting = true}>
      <Icon name={icons.user_plus}/>"Invite someone"
    </button>
  </header>
  <DataTable table={@table} label="People">
    view cell(row, field) {
      match field {
        "person.name" => <NameCell person={row.person}/>
        "actions" => <PersonMenu person={row.person} all_groups={@all_groups} my_role={@me.role}/>
        else => "{@table.cell_text(row, field)}"
      }
    }
  </DataTable>
  if @is_inviting {
    <InviteDialog all_groups={@all_groups} my_role={@me.role} on.close={@is_inviting = false}/>
  }
}

view NameCell(person: Person) {
  "{person.name} "
  if person.is_invited { <span class="badge">"Invited"</span> }
  if person.is_disabled { <span class="badge danger">"Disabled"</span> }
}

view PersonMenu(person: Person, all_groups: List<Group>, my_role: Role) {
  if not person.may_change { return }
  <menus.Menu class="ghost icon small" aria-label="Change {person.email}">
    view label() { <Icon name={icons.ellipsis}/> }
    if person.role is :contact or person.group_id is not none {
      <GroupChoices person={person} all_groups={all_groups}/>
    }
    for role in Role.all.filter(it => my_role is :admin and it != person.role) key role {
      <menus.MenuItem on.click={await Server.people.set_role(person.id, role)}>
        "Make {role.name}"
      </menus.MenuItem>
    }
    <menus.MenuItem on.click={await Server.people.set_disabled(person.id, not person.is_disabled)}>
      if person.is_disabled { "Enable" } else { "Disable" }
    </menus.MenuItem>
    if person.is_invited {
      <menus.MenuItem on.click={await Server.people.withdraw(person.id)}>
        "Withdraw the invitation"
      </menus.MenuItem>
    }
  </menus.Menu>
}

view GroupChoices(person: Person, all_groups: List<Group>) {
  <menus.Submenu>
    view label() { "Choose their group" }
    for group in all_groups {
      <menus.RadioItem
        checked={person.group_id == group.id}
        on.click={await Server.people.set_group(person.id, group.id)}
      >
        {group.details.name}
      </menus.RadioItem>
    }
    <menus.RadioItem
      checked={person.group_id is none}
      on.click={await Server.people.set_group(person.id, none)}
    >
      "No group"
    </menus.RadioItem>
  </menus.Submenu>
}

view InviteDialog(all_groups: List<Group>, my_role: Role, on.close) {
  <dialog.Dialog aria-label="Invitation" on.close={on.close()}>
    <form
      on.submit={
        await Server.people.invite(form)
        toasts.show("We're mailing them a link to choose a password.", kind: :success)
        on.close()
      }
    >
      <h2>"Invitation"</h2>
      <Field label="Their name" name="name" required autocomplete="off" autofocus/>
      <Field label="Their email" name="email" type="email" required autocomplete="off"/>
      <div class="pair">
        <label>
          "Their role"
          <select name="role">
            for role in Role.all.filter(it => my_role is :admin or it is :contact) key role {
              <option value={role}>{role.name}</option>
            }
          </select>
        </label>
        <label>
          "Their group"
          <select name="group_id">
            <option value="">"No group"</option>
            for group in all_groups { <option value={group.id}>{group.details.name}</option> }
          </select>
        </label>
      </div>
      if my_role is :admin {
        <small class="muted">
          "A librarian sees every group. An admin can also demote or disable any other admin, including you."
        </small>
      }
      <footer>
        <button type="button" on.click={on.close()}>"Cancel"</button>
        <button class="primary">"Invite"</button>
      </footer>
    </form>
  </dialog.Dialog>
}
