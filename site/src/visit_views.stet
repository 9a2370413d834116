// When the library meets one group, for its contacts and for librarians.
import icons { Icon }
import ../../share/days { day_and_month, in_days, long, short, start_of_wait }
import ../../src/sightings { Visit }
import ../../src/stays { Movements }
import ./camel { Camel }
import ./place_names { name_in, name_or_removed }
import ./stop_list { DateTile }

pub view NextVisit(movements: Movements) {
  live since = movements.library.waiting_since
  live waited = movements.today - @since

  <div class="next-visit">
    <div>
      if movements.library.visits.first_where(visit => visit.day >= movements.today)
          is some(visit) {
        days_left = visit.day - movements.today
        place = name_in(movements.place_names, visit.place_id)
        <p>"The library comes {from_now(days_left)}"</p>
        <h2>
          if days_left == 0 { "Today, at {place}" } else { "{long(visit.day)}, at {place}" }
        </h2>
        if put_off_mark(visit) is some(mark) { <p class="put-off">{mark}</p> }
      } else {
        <h2>"No visit is planned yet"</h2>
      }
      for line in movements.called_off key line {
        <p class="called-off">
          "The visit at {name_or_removed(movements.place_names, line.visit.place_id())} on {day_and_month(line.visit.day())} is called off."
          if line.next_stop is some(day) { " The library will be there on {day_and_month(day)}." }
        </p>
      }
      if @waited > 0 {
        <p>
          "The wait so far is {in_days(@waited)}, since {start_of_wait(@since, movements.today)}."
        </p>
      }
    </div>
    <Camel/>
  </div>
}

fn put_off_mark(visit: Visit) -> Text? {
  visit.put_off_from.map(day => "Put off from {day_and_month(day)}")
}

table from_now(days_left: Int) -> Text {
  0    => "today"
  1    => "tomorrow"
  else => "in {days_left} days"
}

pub view VisitsSection(movements: Movements) {
  <section>
    <h2>"Library visits"</h2>
    if movements.library.visits.is_empty() {
      <p class="empty">"A visit shows here once a stop has the same place and day as a stay."</p>
    }
    <ol class="stops visits">
      for visit in movements.library.visits { <VisitRow movements={movements} visit={visit}/> }
    </ol>
    for missed in movements.library.near_misses {
      place = name_in(movements.place_names, missed.place_id)
      <p class="near-miss">
        <Icon name={icons.info}/>
        "The library will be at {place} on {short(missed.day)}, which is just outside the group's dates there."
      </p>
    }
  </section>
}

view VisitRow(movements: Movements, visit: Visit) {
  <li class="stop" class.past={visit.day < movements.today}>
    <DateTile day={visit.day} is_today={visit.day == movements.today}/>
    <div>
      <p>
        <strong>{name_in(movements.place_names, visit.place_id)}</strong>
        if put_off_mark(visit) is some(mark) {
          " " <span class="badge warning put-off">{mark}</span>
        }
      </p>
      if visit.days_waited is some(count) {
        <small class="gap muted">"After {in_days(count)}"</small>
      }
    </div>
    if visit.day < movements.today { <span class="badge">"Past"</span> }
  </li>
}
