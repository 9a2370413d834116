// Six weeks of one group's stays and visits.
import icons { Icon }
import ../../share/days { Day, date_of, day_and_month, weekday_name }
import ../../src/stays { Movements }
import ./place_names { name_in }

pub view Calendar(movements: Movements) {
  live monday = days.monday_of(movements.today)

  // The lists beside this say all the same things to a screen reader.
  <div class="calendar" aria-hidden="true">
    for day in @monday..(@monday + 7) { <small>{weekday_name(day).first_bytes(3)}</small> }
    for day in @monday..(@monday + 42) { <Square movements={movements} day={day}/> }
  </div>
}

view Square(movements: Movements, day: Day) {
  live position = movements.stays.find_where(listed => listed.stay.has_day(day))
  live is_visit = movements.library.visits.any(visit => visit.day == day)

  // Stays take turns at two colors, so that a move shows even if there's no day between them.
  <div
    class="camp-{(@position else 0) % 2}"
    class.staying={@position is not none}
    class.visit={@is_visit}
    class.today={day == movements.today}
  >
    <span class="day-number">
      if date_of(day).day == 1 { {day_and_month(day)} } else { "{date_of(day).day}" }
    </span>
    if @is_visit {
      <Icon name={icons.book_open}/>
    } else if @position is some(at) and movements.stays.get(at) is some(listed) {
      if day == listed.stay.first_day or day == days.monday_of(day) {
        <b>{name_in(movements.place_names, listed.stay.place_id)}</b>
      }
    }
  </div>
}
