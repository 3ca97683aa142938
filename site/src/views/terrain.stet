// Where things go on the map: stations, the winding reaches between them, and the scenery.
import random
import ../rules/river { River, Spot }

pub const width = 760
pub const height = 360

pub data Point { x: F64, y: F64 }

pub type Landmark = mountain | hill | tree

pub data Scenery { kind: Landmark, at: Point }

const points_per_reach = 32

pub fn Point.text(self) -> Text { "{@x.to_fixed(1)} {@y.to_fixed(1)}" }

fn Point.distance(self, other: Point) -> F64 { (@x - other.x).hypot(@y - other.y) }

// The data of an SVG path through these points.
pub fn path_through(points: [Point]) -> Text {
  if points.is_empty() { return "" }
  "M " + points.map(point => point.text()).join(" L ")
}

pub fn place(spot: Spot) -> Point {
  Point { x: 70.0 + 5.8 * F64(spot.x), y: 44.0 + 2.7 * F64(spot.y) }
}

// The course of the water that leaves a station, which for the last town runs out to sea.
pub fn reach(river: River, id: Int) -> List<Point> {
  from = place(river.stations[id].spot)
  to = match river.downstream(id) {
    some(next) => place(river.stations[next].spot)
    none => Point { x: F64(width) - 20.0, y: from.y + 14.0 }
  }

  bends = (to.x - from.x) / 13.0
  List.filled_by(points_per_reach + 1, step => {
    along = F64(step) / F64(points_per_reach)
    eased = along * along * (3.0 - 2.0 * along)
    meander = 26.0 * along * (1.0 - along) * (bends * along + 2.0 * F64(id)).sin()
    Point { x: from.x + (to.x - from.x) * along, y: from.y + (to.y - from.y) * eased + meander }
  })
}

// Scatters mountains, then hills and then trees from the sources to the sea, wherever there's room.
pub fn scenery(river: River) -> List<Scenery> {
  water = river.ids().flat_map(id => reach(river, id))
  var rng = random.new(river.stations.sum(station => station.flood_line * station.spot.y))
  var placed = List<Scenery>()
  for _ in 0..260 {
    at = Point { x: 770.0 * rng.float() - 100.0, y: 460.0 * rng.float() - 50.0 }
    has_room = water.all(point => point.distance(at) > 26.0)
      and river.stations.all(station => place(station.spot).distance(at) > 54.0)
      and placed.all(other => other.at.distance(at) > 34.0)
    if has_room {
      placed.push(Scenery { kind: landmark_at(at.x + 90.0 * rng.float()), at })
    }
  }

  placed
}

fn landmark_at(x: F64) -> Landmark {
  if x < 210.0 { :mountain } else if x < 400.0 { :hill } else { :tree }
}

// The part of a round gauge that's under water, as the data of a path around the origin.
pub fn water_in_gauge(radius: F64, percent: Int) -> Text {
  surface = radius * (1.0 - 2.0 * F64(percent.clamp(15, 99)) / 100.0)
  half = (radius * radius - surface * surface).sqrt()
  (left, right) = (Point { x: -half, y: surface }, Point { x: half, y: surface })
  "M {left.text()} A {radius} {radius} 0 {if surface < 0.0 { 1 } else { 0 }} 0 {right.text()} Z"
}
