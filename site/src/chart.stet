// The route drawn across the groups' stays. A stop meets the groups whose bars it crosses.
import icons
import page
import ../../share/atlas { Atlas }
import ../../share/days { Day, date_of, days_ahead, days_back, short, span }
import ../../share/route { Stop }
import ../../src/places { Place }
import ../../src/plan { Plan }
import ./chart_layout { Bar, Layout, Row, day_count }
import ./layout { RowButton }
import ./plan_facts
import ./stop_forms { StopChoice }

const days_a_step = 14

// In pixels. A screen this wide shows all of the chart, or nearly all.
const wide_screen = 1000

pub view Chart(plan: Plan, atlas: Atlas, all_places: List<Place>, on.choose: StopChoice) {
  var offset = 0
  live first_day = days.monday_of(plan.today) - 7 + @offset
  live last_day = @first_day + day_count - 1
  live layout = Layout(plan, all_places, @first_day)

  // A phone has room for only a few of the days, so the ones that have passed begin out of sight.
  task open_at_today {
    if Window.size().0 >= wide_screen { return }
    await next_draw()
    past = page.rect(".chart-past") else return
    Window.scroll("chart-scroller", past.width.floor().to_int() else 0, 0)
  }

  <section class="chart">
    <header>
      <h2>"The route and the camps"</h2>
      <div class="row">
        <RowButton
          label="Earlier weeks"
          icon={icons.chevron_left}
          disabled={@first_day - days_a_step < plan.today - days_back}
          on.click={@offset -= days_a_step}
        />
        <span class="chart-span">{span(@first_day, @last_day)}</span>
        <RowButton
          label="Later weeks"
          icon={icons.chevron_right}
          disabled={@last_day >= plan.today + days_ahead}
          on.click={@offset += days_a_step}
        />
      </div>
    </header>
    <div id="chart-scroller" class="chart-scroller">
      <div class="chart-names">
        for row in @layout.rows {
          <div style.height="{row.height}px"><span>{row.name}</span></div>
        }
      </div>
      <div class="chart-days">
        <Ruler first_day={@first_day} today={plan.today}/>
        <Plot plan={plan} atlas={atlas} layout={@layout} on.choose={on.choose(value)}/>
      </div>
    </div>
    <Legend/>
  </section>
}

view Ruler(first_day: Day, today: Day) {
  <div class="chart-ruler" aria-hidden="true">
    for day in first_day..(first_day + day_count) {
      <span class.today={day == today}>
        <b>
          if day == first_day or date_of(day).day == 1 { {days.month_name(day).first_bytes(3)} }
        </b>
        <i>"{date_of(day).day}"</i>
      </span>
    }
  </div>
}

view Plot(plan: Plan, atlas: Atlas, layout: Layout, on.choose: StopChoice) {
  <div class="chart-plot">
    <div class="chart-past" style.width="{layout.left(plan.today)}%"></div>
    for row in layout.rows {
      <div class="chart-row" style.height="{row.height}px">
        for bar in row.bars key bar.stay.id { <StayBar layout={layout} bar={bar}/> }
        for day in layout.first_day..(layout.first_day + day_count) {
          <Cell plan={plan} atlas={atlas} row={row} day={day} on.choose={on.choose(value)}/>
        }
      </div>
    }
    <svg viewBox="0 0 {day_count} {layout.height}" preserveAspectRatio="none" aria-hidden="true">
      <polyline points={layout.line_through(plan.stops)}/>
    </svg>
  </div>
}

view StayBar(layout: Layout, bar: Bar) {
  <div
    class="chart-bar camp-{plan_facts.hue_of(bar.group)}"
    style.left="{layout.left(bar.stay.first_day)}%"
    style.width="{layout.width(bar.stay)}%"
    style.top="{bar.top()}px"
  >
    <span>{bar.group.name}</span>
  </div>
}

// One place on one day. The keyboard reaches only the stops, since "Add a stop" does all the rest.
view Cell(plan: Plan, atlas: Atlas, row: Row, day: Day, on.choose: StopChoice) {
  live saved = plan.stops.first_where(stop => stop.day == day and stop.place_id == row.place_id)
  live present = row.bars.filter(bar => bar.stay.has_day(day)).map(bar => bar.group.name)
  live title = "{row.name}, {short(day)}: {if @present.is_empty() { "nobody" } else { @present.join(" and ") }}"

  if @saved is some(stop) {
    <button
      class="chart-cell is-stop"
      class.is-empty={@present.is_empty()}
      aria-label="Stop at {@title}"
      data-tip="Stop at {@title}"
      on.click={on.choose(:saved(stop))}
    ></button>
  } else {
    wanted = Stop { day, place_id: row.place_id }
    <button
      class="chart-cell"
      class.has-room={
        not @present.is_empty()
          and route.has_room_for(wanted, plan.stops, atlas, plan.today)
          and not route.next_is_late(day, plan.stops)
      }
      tabindex="-1"
      aria-hidden="true"
      aria-label={@title}
      data-tip={@title}
      on.click={on.choose(:new(row.place_id, day))}
    ></button>
  }
}

view Legend() {
  <div class="chart-legend">
    <span><i class="is-stop"></i>"Meets a group"</span>
    <span><i class="is-stop is-empty"></i>"Meets nobody"</span>
    <span><i class="has-room"></i>"A stop would fit, and meet a group"</span>
    <span>"Press any day to plan a stop there."</span>
  </div>
}
