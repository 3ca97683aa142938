fn every_river() -> List<River> { List.filled_by(999, at => invent_river(at + 1)) }

test "a number always gives the same river, and the next number another" {
  expect invent_river(7) == invent_river(7)
  expect invent_river(7) != invent_river(8)
}

test "every river is a tree of four hill gauges and six towns, all with different names" {
  for river in every_river() {
    expect river.towns() == [4, 5, 6, 7, 8, 9]
    expect Set.of(river.stations.map(station => station.name)).size == 10
    expect river.stations.flat_map(station => station.inflows).sorted() == river.ids()[..9]
    for id, station in river.stations { expect station.inflows.all(inflow => inflow < id) }
  }
}

test "every river flows from left to right, with room around each station" {
  for river in every_river() {
    for id, station in river.stations {
      expect station.inflows.all(inflow => river.stations[inflow].spot.x + 15 <= station.spot.x)
      for other in river.stations[..id] {
        expect (other.spot.x - station.spot.x).abs() >= 15
          or (other.spot.y - station.spot.y).abs() >= 20
      }
    }
  }
}
