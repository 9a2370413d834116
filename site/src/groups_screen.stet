// Every group, for a librarian.
import fields
import icons { Icon }
import extra/data_table { DataTable }
import ../../share/days { Day, in_days, short }
import ../../share/visits
import ../../src/groups { ListedGroup }
import ../../src/plan { Plan, PlannedGroup }
import ./group_forms { NewGroupDialog }
import ./layout { Shell }
import ./place_names { name_in }
import ./plan_facts

// The table sorts by the numbers, and its cells draw them as words.
data Row {
  id: Text,
  name: Text,
  place: Text,
  waited: Int,
  next_visit: Day?,
  longest: Int,
  longest_text: Text,
  contacts: Text,
}

Row is fields.Fields

fn Row.new(plan: Plan, group: PlannedGroup, listed: [ListedGroup]) -> Row {
  stay = group.itinerary.stay_on(plan.today)
  Row {
    id: group.id,
    name: group.name,
    place: stay.map(it => name_in(plan.place_names, it.place_id)) else "Not known",
    waited: plan_facts.waited_so_far(plan, group),
    next_visit: plan_facts.next_visit(group),
    longest: visits.longest(group.waits).severity(),
    longest_text: plan_facts.longest_wait(group),
    contacts: listed.first_where(it => it.group.id == group.id)?.contacts.join(", ") else "",
  }
}

view GroupsScreen() at "/groups" in Shell {
  live plan = await Server.plan.whole()
  live listed = await Server.groups.list()
  live columns = [
    data_table.column("name", "Group"),
    data_table.column("place", "Today at"),
    data_table.column("waited", "Waited so far", searchable: false),
    data_table.column("next_visit", "Next visit", searchable: false),
    data_table.column("longest", "Longest wait", searchable: false),
    data_table.column("contacts", "Contacts"),
  ]
  live rows = @plan.groups.map(group => Row(@plan, group, @listed))
  live table = data_table.table(@rows, row => row.id, @columns, default_sort: "-longest")
  var is_adding = false

  <title>"Groups"</title>
  <header>
    <hgroup><h1>"Groups"</h1><p>"The herding families that the library serves."</p></hgroup>
    <button class="primary" on.click={@is_adding = true}>
      <Icon name={icons.plus}/>"Add a group"
    </button>
  </header>
  <DataTable table={@table} label="Groups" empty="Add each group that moves together.">
    view cell(row, field) {
      match field {
        "name" => <a class="row-link" href="/groups/{row.id}">{row.name}</a>
        "waited" => "{in_days(row.waited)}"
        "next_visit" => if row.next_visit is some(day) {
          {short(day)}
        } else {
          <span class="danger">"None planned"</span>
        }
        "longest" => "{row.longest_text}"
        else => "{@table.cell_text(row, field)}"
      }
    }
  </DataTable>
  if @is_adding {
    <NewGroupDialog today={@plan.today} on.close={@is_adding = false}/>
  }
}
