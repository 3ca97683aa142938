// Which towns each of the board's columns has, and in what order.
import ./adviser { look_alike }
import ./level { Level }
import ./replay { replay_at }
import ./scenario { Scenario, lead_in }
import ./shift { Settings, Shift }
import ./situation { Situation, situation_at }

// The centimeters by which a town reads over its line in the hour shown, or none if it's silent.
spec fn depth(now: Situation, town: Int) -> Int? {
  level = try try now.log.last()?.get(town)
  level - (try now.river.stations.get(town)).flood_line
}

// Stations are numbered from the hills down.
spec fn belongs_above(now: Situation, upper: Int, lower: Int) -> Bool {
  match (depth(now, upper), depth(now, lower)) {
    (some(a), some(b)) => a > b or (a == b and upper < lower)
    (some(a), none) => a >= 0
    (none, some(b)) => b < 0
    (none, none) => upper < lower
  }
}

spec fn reads_dry(now: Situation, town: Int) -> Bool { depth(now, town) is some(over) and over < 0 }

// Towns are sorted by this. A silent gauge may be hiding a flood, so it has no room to spare, and
// only gives way to the towns that are known to be at or over their lines.
fn rank(now: Situation, town: Int) -> (Int, Bool, Int) {
  room = now.room(town)
  (room else 0, room is none, town)
}

// The towns at this level, from the top of their column down.
pub fn column(now: Situation, shift: Shift, level: Level) -> List<Int> {
  // Every town is on the board just once, in the column of its level, and nothing else is.
  claim every id: Int {
    result.has(id) == (now.river.towns().has(id) and shift.level(id) == level)
  }

  claim every lower in 0..result.size {
    every upper in 0..lower { result[upper] != result[lower] }
  }

  claim every lower in 0..result.size {
    every upper in 0..lower { belongs_above(now, result[upper], result[lower]) }
  }

  // Working down from the top, nobody meets a dry town before one that's flooded, or may be.
  claim every lower in 0..result.size {
    every upper in 0..lower {
      if reads_dry(now, result[upper]) { reads_dry(now, result[lower]) }
    }
  }

  towns = now.river.towns()
  prove every later in 0..towns.size {
    every earlier in 0..later { towns[earlier] < towns[later] }
  }

  here = towns.filter(town => shift.level(town) == level)
  prove here.all_distinct(town => town)
  ordered = here.sorted_by(town => rank(now, town))
  prove every lower in 0..ordered.size {
    every upper in 0..lower { rank(now, ordered[upper]) <= rank(now, ordered[lower]) }
  }

  ordered
}

// `shift` is the shift as it stood when an hour ended, and `finished` is what it went on to be.
pub proof fn replay_has_the_same_columns(
  scenario: Scenario,
  shift: Shift,
  finished: Shift,
  level: Level,
) {
  require every town: Int { finished.level_at(town, shift.hour) == shift.level(town) }
  require situation_at(scenario, shift.settings, shift.hour) returns _
  require replay_at(scenario, finished, shift.hour) returns _

  spec now = situation_at(scenario, shift.settings, shift.hour)
  spec then = replay_at(scenario, finished, shift.hour)

  require column(now, shift, level) returns _ and column(then.now, then.shift, level) returns _

  claim column(now, shift, level) == column(then.now, then.shift, level)

  prove now.river == then.now.river and now.log == then.now.log
  prove every town: Int { then.shift.level(town) == shift.level(town) }
  proof same_members_sorted(
    column(now, shift, level),
    column(then.now, then.shift, level),
    (upper, lower) => belongs_above(now, upper, lower),
  )
}

// Neither the adviser, nor what comes later, nor what a silent gauge hides, has any say in the
// order.
pub proof fn columns_follow_only_the_readings(
  a: Scenario,
  b: Scenario,
  one: Settings,
  other: Settings,
  shift: Shift,
  level: Level,
) {
  require 0 <= shift.hour < min(a.samples.size, b.samples.size) - lead_in
  require look_alike(a, b, shift.hour)
  require situation_at(a, one, shift.hour) returns _
    and situation_at(b, other, shift.hour) returns _

  spec first = situation_at(a, one, shift.hour)
  spec second = situation_at(b, other, shift.hour)

  require column(first, shift, level) returns _ and column(second, shift, level) returns _

  claim column(first, shift, level) == column(second, shift, level)

  // These are all that a column reads of a situation.
  prove first.river == second.river and first.log == second.log
}
