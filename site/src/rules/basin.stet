// Invents a branching river from its number.
import random { Rng }
import ./river { River, Spot, Station }

pub const river_count = 999

pub type RiverNumber = Int where 1 <= it <= river_count

const hill_gauges = 4

// Three towns stand where two streams meet, and these others stand along a single stream.
const wayside_towns = 3

// No water passes more towns than this, which leaves room on the map for their names.
const longest_chain = 4

const river_names: List<Text> = [
  "Arle", "Brenn", "Carrow", "Dunna", "Ellen", "Farrow", "Isen", "Lidd", "Merrin", "Orre", "Senn",
  "Tavy", "Ulla", "Wend", "Yarrel",
]

const gauge_names: List<Text> = [
  "Black Fell", "Crow Tarn", "Grey Scar", "Hart Moss", "High Force", "Kite Crag", "Lark Moor",
  "Raven Gill", "Stag Beck", "Wolf Edge",
]

// Each has its own first letter, so that they're easy to tell apart in a hurry.
const town_names: List<Text> = [
  "Ashford", "Bramwell", "Cotter", "Dunmere", "Elmstow", "Fenwick", "Garsby", "Holt", "Ivybank",
  "Kelby", "Lynmoor", "Marlby", "Norwick", "Otterby", "Penny", "Quarley", "Rushden", "Selwyn",
  "Thorpe", "Upwell", "Wexley", "Yarnton",
]

// For each station, the ids of those that flow into it.
type Branches = List<List<Int>>

pub fn invent_river(number: RiverNumber) -> River {
  var rng = random.stream(number, 0)
  var branches = grow_branches(edit rng)
  while towns_above(branches, branches.size - 1) > longest_chain {
    branches = grow_branches(edit rng)
  }

  names = rng.sample(gauge_names, hill_gauges) + rng.sample(town_names, branches.size - hill_gauges)
  var stations = List<Station>()
  for id, inflows in branches {
    usual_level = 10 * (rng.between(4, 8) + 3 * towns_above(branches, id))
    spot = Spot {
      x: distance_along(branches, id) + rng.between(-2, 2),
      y: distance_across(id, inflows, stations) + rng.between(-3, 3),
    }

    flood_line = usual_level + 10 * rng.between(15, 21)
    stations.push(Station { name: names[id], spot, inflows, usual_level, flood_line })
  }

  River { name: "River {river_names[rng.below(river_names.size)]}", stations }
}

// Only neighboring streams are joined, so no two ever cross.
fn grow_branches(edit rng: Rng) -> Branches {
  var branches: Branches = List.filled(hill_gauges, [])
  var stream_ends = List.filled_by(hill_gauges, id => id)
  var joins = List.filled(hill_gauges - 1, true) + List.filled(wayside_towns, false)
  rng.shuffle(edit joins)
  for is_join in joins {
    width = if is_join { 2 } else { 1 }
    at = rng.below(stream_ends.size - width + 1)
    branches.push(stream_ends[at..at + width].list())
    stream_ends.remove_range(at, at + width)
    stream_ends.insert(at, branches.size - 1)
  }

  branches
}

// The most towns that water can pass on its way here, counting this one.
fn towns_above(branches: Branches, id: Int) -> Int {
  branches[id].map(inflow => towns_above(branches, inflow) + 1).max() else 0
}

fn towns_below(branches: Branches, id: Int) -> Int {
  next = branches.find_where(inflows => inflows.has(id)) else return 0
  towns_below(branches, next) + 1
}

fn distance_along(branches: Branches, id: Int) -> Int {
  above = towns_above(branches, id)
  2 + 96 * above / (above + towns_below(branches, id))
}

fn distance_across(id: Int, inflows: [Int], placed: [Station]) -> Int {
  if inflows.is_empty() { return 3 + 94 * id / (hill_gauges - 1) }
  inflows.sum(inflow => placed[inflow].spot.y) / inflows.size
}
