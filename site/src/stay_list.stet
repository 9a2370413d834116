// A group's stays, for its contacts and for librarians.
import calls
import icons { Icon }
import widgets/dialog
import ../../share/days { in_days, span }
import ../../src/stays { ListedStay, Movements }
import ./layout { RowButton }
import ./place_names { name_in }
import ./stay_forms { NewStayDialog, StayDialog, describe_loss, visits_in }

pub view StaysSection(movements: Movements, heading: Str) {
  live coming = movements.stays.filter(it => it.stay.last_day >= movements.today)
  live past = movements.stays.filter(it => it.stay.last_day < movements.today).reversed()
  var is_adding = false

  <section>
    <header>
      <h2>{heading}</h2>
      <button class="primary" on.click={@is_adding = true}>
        <Icon name={icons.plus}/>"Add a stay"
      </button>
    </header>
    if @coming.is_empty() {
      <p class="empty">"No dates yet. The library can only come once it knows where to look."</p>
    }
    <ul class="list stays" tabindex="-1">
      for listed in @coming key listed.stay.id { <StayRow movements={movements} listed={listed}/> }
    </ul>
    if not @past.is_empty() {
      <details>
        <summary>"Earlier stays"</summary>
        <ul class="list" tabindex="-1">
          for listed in @past key listed.stay.id {
            <StayRow movements={movements} listed={listed}/>
          }
        </ul>
      </details>
    }
    if @is_adding {
      <NewStayDialog movements={movements} on.close={@is_adding = false}/>
    }
  </section>
}

view StayRow(movements: Movements, listed: ListedStay) {
  live stay = listed.stay
  live place = name_in(movements.place_names, @stay.place_id)
  live dates = span(@stay.first_day, @stay.last_day)
  live decision = calls.deciding_on(@stay)
  var is_editing = false

  action remove() {
    skip if running

    detail = visits_in(movements, @stay).map(it => describe_loss(it, movements.today)).join(" ")
    if await dialog.confirm(
      "Remove {@place}, {@dates}?",
      detail,
      accept: "Remove",
      is_destructive: true,
    ) {
      await Server.stays.remove(movements.group_id, @decision.seen)
    }
  }

  <li>
    <div>
      <p>
        <strong>{@place}</strong>
        if @stay.has_day(movements.today) { " " <span class="badge">"Here now"</span> }
      </p>
      <small class="stay-dates">"{@dates} · {in_days(@stay.day_count())}"</small>
      if not @stay.note.is_blank() { <small>"“{@stay.note}”"</small> }
    </div>
    <RowButton label="Change {@place}, {@dates}" icon={icons.pencil} on.click={@is_editing = true}/>
    <RowButton label="Remove {@place}, {@dates}" icon={icons.trash_2} on.click={remove()}/>
    if @is_editing {
      <StayDialog movements={movements} listed={listed} on.close={@is_editing = false}/>
    }
  </li>
}
