import ./atlas { Walk }
import ./days { march }

pub fn stop_at(place_id: Str, day: Int) -> Stop { Stop { day: march(day), place_id } }

// Three places in a line.
pub fn line_atlas() -> Atlas {
  Atlas([
    Walk { from: "korr", to: "kargi", days: 2 },
    Walk { from: "kargi", to: "maikona", days: 3 },
  ])
}

fn allows(stops: [Stop], earlier: [Stop] = [], today: Int = 1) -> Bool {
  rushed_leg(stops, earlier, line_atlas(), march(today)) is none
}

test "a two-day walk needs two whole days between the stops" {
  expect allows([stop_at("korr", 1), stop_at("kargi", 4)])
  expect not allows([stop_at("korr", 1), stop_at("kargi", 3)])
}

test "a journey through other places needs all of its days" {
  expect allows([stop_at("maikona", 1), stop_at("korr", 7)])
  expect not allows([stop_at("maikona", 1), stop_at("korr", 6)])
}

test "the library can stay on at a place, but can't reach one that no walk leads to" {
  expect allows([]) and allows([stop_at("balesa", 1), stop_at("balesa", 2)])
  expect not allows([stop_at("korr", 1), stop_at("balesa", 100)])
}

test "stops on one day, or out of order, are never allowed" {
  expect not allows([stop_at("korr", 5), stop_at("korr", each(4, 5))])
}

test "a leg that's over is only left alone if both of its stops were there before" {
  rushed = [stop_at("korr", 1), stop_at("kargi", 3)]
  expect allows(rushed, earlier: rushed, today: 4)
  expect not allows(rushed, earlier: rushed, today: 3)
  expect not allows(rushed, earlier: [rushed[each(0, 1)]], today: 4)
  expect not allows(rushed, earlier: [stop_at("korr", 1), stop_at("korr", 3)], today: 4)
}
