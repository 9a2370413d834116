// A sketch map of the places that have a position, with the walking days between them.
import extra/zoomable { Zoomable }
import ../../share/atlas { Walk }
import ../../src/places { Place }

const width = 400.0
const height = 520.0
const margin = 50.0

data Pin { key id: Text, name: Text, x: F64, y: F64 }

pub view PlaceMap(all_places: List<Place>, recorded: List<Walk>) {
  live pins = fit(all_places.filter_map(unscaled_pin))

  if @pins.size < 2 {
    <p class="empty">"Give two places a latitude and a longitude, and they'll be drawn here."</p>
    return
  }
  <Zoomable label="Map of the places" class="map">
    <svg viewBox="0 0 {width} {height}" role="img" aria-label="The places, with north at the top">
      for walk in recorded key (walk.from, walk.to) {
        from = @pins.first_where(pin => pin.id == walk.from) else continue
        to = @pins.first_where(pin => pin.id == walk.to) else continue
        <Trail from={from} to={to} days={walk.days}/>
      }
      for pin in @pins {
        <g class="pin" transform="translate({pin.x.round()} {pin.y.round()})">
          <circle r="6"/>
          <text y="-11">{pin.name}</text>
        </g>
      }
      <text class="north" x="{width - 28.0}" y="28">"N ↑"</text>
    </svg>
  </Zoomable>
}

view Trail(from: Pin, to: Pin, days: Int) {
  <g class="trail">
    <line x1={from.x} y1={from.y} x2={to.x} y2={to.y}/>
    <g transform="translate({(from.x + to.x) / 2.0} {(from.y + to.y) / 2.0})">
      <circle r="8"/>
      <text y="3.5">"{days}"</text>
    </g>
  </g>
}

// So near the equator, a degree is as long from east to west as from north to south.
fn unscaled_pin(place: Place) -> Pin? {
  (latitude, longitude) = (try place.details.latitude, try place.details.longitude)
  Pin { id: place.id, name: place.details.name, x: longitude, y: -latitude }
}

// Centers the pins, and spreads them as far as the margins allow.
fn fit(pins: [Pin]) -> List<Pin> {
  ((middle_x, spread_x), (middle_y, spread_y)) =
    (extent(pins.map(it => it.x)), extent(pins.map(it => it.y)))
  scale = min((width - 2.0 * margin) / spread_x, (height - 2.0 * margin) / spread_y)
  pins.map(pin => Pin {
    ..pin,
    x: width / 2.0 + (pin.x - middle_x) * scale,
    y: height / 2.0 + (pin.y - middle_y) * scale,
  })
}

// Returns the middle of the values and their spread, which is never quite 0.
fn extent(values: [F64]) -> (F64, F64) {
  var least = values.first() else 0.0, most = values.first() else 0.0
  for value in values { (least, most) = (min(least, value), max(most, value)) }
  ((least + most) / 2.0, max(most - least, 0.001))
}
