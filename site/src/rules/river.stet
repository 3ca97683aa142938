// What everyone knows about a river before the shift begins. Its travel times and its weather are
// kept elsewhere, out of the adviser's reach.
import ./spans { numbers }

// A change of this many centimeters or less may be only a gauge's wobble.
pub const wobble = 3

// A place on the map. x runs from 0 in the hills to 100 at the last town, and y from 0 to 100.
pub data Spot { x: Int, y: Int }

// A gauge in the hills, or a town with a gauge of its own. Water levels are in centimeters.
// `inflows` has the ids of the stations directly upstream, and a hill gauge has none.
pub data Station { name: Text, spot: Spot, inflows: List<Int>, usual_level: Int, flood_line: Int }

// A station's id is its place in the list, where it comes after all that flow into it.
pub data River { name: Text, stations: List<Station> }

// A gauge's level in centimeters, or none if it was silent.
pub type Reading = Int?

// One hour's readings, by station id.
pub type Readings = List<Reading>

pub fn Station.is_town(self) -> Bool { not @inflows.is_empty() }

pub fn River.ids(self) -> List<Int> { numbers(0, @stations.size) }

pub fn River.towns(self) -> List<Int> {
  // No town is left out or listed twice, so none goes unadvised or has its floods counted again.
  claim every id in result { 0 <= id < @stations.size }
  claim every id, station in @stations { result.has(id) == (station.inflows.size > 0) }
  claim every at in 1..result.size { result[at - 1] < result[at] }

  @ids().filter(id => @stations[id].is_town())
}

pub fn River.hill_gauges(self) -> List<Int> { @ids().filter(id => not @stations[id].is_town()) }

// Every station whose water reaches this one, however far up it is.
pub fn River.upstream(self, id: Int) -> List<Int> {
  claim every above in result { 0 <= above < @stations.size }

  // It has the inflows, and the inflows of whatever it has, and nothing else.
  claim every inflow in @stations[id].inflows { result.has(inflow) }
  claim every above in result {
    every inflow in @stations[above].inflows { result.has(inflow) }
  }

  claim every above in result {
    @stations[id].inflows.has(above) or any below in result { @stations[below].inflows.has(above) }
  }

  inflows = @stations[id].inflows
  inflows + inflows.flat_map(inflow => @upstream(inflow))
}

// The town that a station's water reaches next. The last town has none.
pub fn River.downstream(self, id: Int) -> Int? {
  @stations.find_where(station => station.inflows.has(id))
}
