// Every group, for a librarian.
import fields
import icons { Icon }
import extra/data_table { DataTable }
import ../../src/groups { ListedGroup }
import ./group_forms { NewGroupDialog }
import ./layout { Shell }

data Row { id: Text, name: Text, contacts: Text }

Row is fields.Fields

fn Row.new(listed: ListedGroup) -> Row {
  Row { id: listed.group.id, name: listed.group.details.name, contacts: listed.contacts.join(", ") }
}

view GroupsScreen() at "/groups" in Shell {
  live listed = await Server.groups.list()
  live columns = [data_table.column("name", "Group"), data_table.column("contacts", "Contacts")]
  live table = data_table.table(@listed.map(group => Row(group)), row => row.id, @columns)
  var is_adding = false

  <title>"Groups"</title>
  <header>
    <hgroup><h1>"Groups"</h1><p>"The herding families that the library serves."</p></hgroup>
    <button class="primary" on.click={@is_adding = true}>
      <Icon name={icons.plus}/>"Add a group"
    </button>
  </header>
  <DataTable table={@table} label="Groups" empty="Add each group that moves together.">
    view cell(row, field) {
      match field {
        "name" => <a class="row-link" href="/groups/{row.id}">{row.name}</a>
        else => "{@table.cell_text(row, field)}"
      }
    }
  </DataTable>
  if @is_adding { <NewGroupDialog on.close={@is_adding = false}/> }
}
