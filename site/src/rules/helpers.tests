// A river that's small enough to work out by hand.
import ./river { Readings, River, Spot, Station }

pub const hill = 0
pub const town = 1

// One hill gauge flows to one town. Both are usually at 100, and flood at 200.
pub fn brook() -> River {
  spot = Spot { x: 0, y: 0 }
  River {
    name: "River Test",
    stations: [
      Station { name: "Hill", spot, inflows: [], usual_level: 100, flood_line: 200 },
      Station { name: "Town", spot, inflows: [hill], usual_level: 100, flood_line: 200 },
    ],
  }
}

// Makes the brook's log from a line of readings for each gauge, where ? is a silence.
pub fn log_of(at_hill: Str, at_town: Str) -> List<Readings> {
  hill_readings = at_hill.words().list().map(word => word.to_int())
  town_readings = at_town.words().list().map(word => word.to_int())
  List.filled_by(hill_readings.size, hour => [hill_readings[hour], town_readings[hour]])
}
