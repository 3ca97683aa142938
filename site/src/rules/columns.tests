import ./river { Reading, River, Spot, Station }
import ./shift { Settings }

// Station 0 is a hill gauge, and the towns follow it from 1, each with a flood line and a reading.
fn hour_with(towns: [(Int, Reading)]) -> Situation {
  hill = Station { name: "", spot: Spot { x: 0, y: 0 }, inflows: [], usual_level: 0, flood_line: 9 }
  stations = [hill] + towns.map(town => Station { ..hill, inflows: [0], flood_line: town.0 })
  Situation {
    river: River { name: "River Test", stations },
    hour: 0,
    log: [[some(99)] + towns.map(town => town.1)],
    safe_run: 3,
    advice: Map(),
    forecasts: Map(),
  }
}

fn new_shift() -> Shift {
  Shift(Settings { river: 1, weather: :single, safe_run: 3, shows_advice: false })
}

fn order_of(towns: [(Int, Reading)]) -> List<Int> { column(hour_with(towns), new_shift(), :normal) }

test "flooded towns come first, then one at its line, then the rest by their room" {
  expect order_of([(200, 150), (200, 200), (200, 201), (200, 199), (200, 230)]) == [5, 3, 2, 4, 1]
}

test "room is in centimeters, however high the water or the line is" {
  expect order_of([(400, 340), (100, 50)]) == [2, 1]
  expect order_of([(100, 120), (400, 430)]) == [2, 1]
}

test "ties keep the river's order" {
  expect order_of([(300, 290), (200, 205), (200, 190), (300, 305)]) == [2, 4, 1, 3]
}

test "silent towns come after those at or over their lines, and before any that's dry" {
  expect order_of([(200, 199), (300, none), (200, 200), (200, none), (200, 201)]) == [5, 3, 2, 4, 1]
}

test "a silent town isn't placed by its last reading" {
  var now = hour_with([(200, 199), (200, none)])
  now.log.insert(0, [99, 199, 0])
  expect column(now, new_shift(), :normal) == [2, 1]
}

test "each column has just the towns at its level" {
  now = hour_with([(200, 100), (200, 150), (200, 190)])
  var shift = new_shift()
  for town in [3, 1] { shift.move(town, :warning) }
  expect Level.all.map(level => column(now, shift, level)) == [[2], [], [3, 1], []]
}
