// Where things go on the chart, which has a row for each place and a column for each day.
import ../../share/days { Day }
import ../../share/itinerary { Stay }
import ../../share/route { Stop }
import ../../src/places { Place }
import ../../src/plan { Plan, PlannedGroup }

pub const day_count = 42

// In pixels. The stops go along a track at the top of a row, and the stays in lanes below it.
const track_height = 20
const lane_height = 20

pub data Bar { group: PlannedGroup, stay: Stay, lane: Int }
pub data Row { key place_id: Text, name: Text, top: Int, height: Int, bars: List<Bar> }
pub data Layout { first_day: Day, rows: List<Row>, height: Int }

// The places go from north to south, so that the route's line looks like the journey.
pub fn Layout.new(plan: Plan, all_places: [Place], first_day: Day) -> Layout {
  var layout = Layout { first_day, rows: [], height: 0 }
  for place in all_places.sorted_by(southness) {
    bars = bars_at(plan, place.id, first_day)
    lanes = (bars.map(bar => bar.lane).max() else 0) + 1
    height = track_height + lanes * lane_height + 2
    layout.rows.push(Row {
      place_id: place.id,
      name: place.details.name,
      top: layout.height,
      height,
      bars,
    })

    layout.height += height
  }

  layout
}

// A place that has no position goes last.
fn southness(place: Place) -> Int {
  latitude = place.details.latitude else return Int.max_value()
  (-1000.0 * latitude).to_int_clamped(-90_000, 90_000)
}

// Each stay takes the first lane that's free for all of its days.
fn bars_at(plan: Plan, place_id: Str, first_day: Day) -> List<Bar> {
  var bars = List<Bar>()
  for group in plan.groups.sorted_by(it => it.hue) {
    for stay in group.itinerary.since(first_day).stays {
      if stay.place_id != place_id or stay.first_day >= first_day + day_count { continue }
      var lane = 0
      while bars.any(bar => bar.lane == lane and bar.stay.overlaps(stay)) { lane += 1 }
      bars.push(Bar { group, stay, lane })
    }
  }

  bars
}

pub fn Bar.top(self) -> Int { track_height + @lane * lane_height }

pub fn Layout.has_day(self, day: Day) -> Bool { @first_day <= day < @first_day + day_count }

// How far across the chart this day begins, in percent, or the nearer edge if it's off the chart.
pub fn Layout.left(self, day: Int) -> F64 {
  100.0 * F64((day - @first_day).clamp(0, day_count)) / F64(day_count)
}

pub fn Layout.width(self, stay: Stay) -> F64 { @left(stay.last_day + 1) - @left(stay.first_day) }

// The points of a line through the stops, in days across and pixels down.
pub fn Layout.line_through(self, stops: [Stop]) -> Text {
  points = stops.filter_map(stop => {
    row = try @rows.first_where(it => it.place_id == stop.place_id)
    some("{F64(stop.day - @first_day) + 0.5},{row.top + track_height / 2}")
  })

  points.join(" ")
}
