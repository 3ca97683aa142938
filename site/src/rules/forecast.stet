// Estimates a station's level in the hours to come, and in any hours when its gauge was silent.
import ./river { Reading, Readings, River }
import ./routing { Rise, Routing, learn_routing, rises_of }

// The adviser looks this many hours ahead.
pub const horizon = 8

// `levels` has an entry for each hour of the log, and then one for each hour up to the horizon.
pub data Forecast { routing: Routing, levels: List<Int> }

pub fn readings_at(log: [Readings], id: Int) -> List<Reading> { log.map(readings => readings[id]) }

// Whether a gauge gives any ground to think that its water falls in this hour. It has to report in
// this hour and the one before, and unless the hour is still to come, to have read lower.
spec fn may_fall(log: [Readings], id: Int, hour: Int) -> Bool {
  if hour < 1 { return false }
  some(some(before)) = log.get(min(hour - 1, log.size - 1))?.get(id) else return false
  some(some(level)) = log.get(min(hour, log.size - 1))?.get(id) else return false
  hour >= log.size or level < before
}

pub fn forecast(river: River, log: [Readings], id: Int) -> Forecast {
  require log.size > 0
  claim result.levels.size == log.size + horizon
  claim every hour, readings in log {
    if readings[id] is some(level) { result.levels[hour] == level }
  }

  // While a gauge is silent, its water is never taken to be any lower than the hour before.
  claim every hour in 1..result.levels.size {
    if log[min(hour, log.size - 1)][id] is none { result.levels[hour] >= result.levels[hour - 1] }
  }

  // One that has never reported is taken to be in flood.
  claim if log[0][id] is none { result.levels[0] >= river.stations[id].flood_line }

  // A silence upstream never drains a town. Its estimate only falls if a gauge directly upstream
  // gave ground for that, one travel time earlier.
  claim result.routing.delays.size == river.stations[id].inflows.size
  claim every hour in log.size..result.levels.size {
    if river.stations[id].is_town() and result.levels[hour] < result.levels[hour - 1] {
      any at, inflow in river.stations[id].inflows {
        may_fall(log, inflow, hour - result.routing.delays[at])
      }
    }
  }

  station = river.stations[id]
  readings = readings_at(log, id)
  routing = learn_routing(
    rises_of(readings),
    station.inflows.map(inflow => rises_of(readings_at(log, inflow))),
  )
  expected = if station.is_town() {
    sent = station.inflows.map(inflow => rises_sent(river, log, inflow))
    prove every at, inflow in station.inflows {
      every hour, rise in sent[at] { rise >= 0 or may_fall(log, inflow, hour) }
    }

    routed_rises(routing, sent, log.size)
  } else {
    hill_rises(river, log, id)
  }

  // A fall that's expected at a town can be traced back to the gauge that sent it.
  prove every hour, rise in expected {
    if station.is_town() and rise < 0 {
      any at, inflow in station.inflows { may_fall(log, inflow, hour - routing.delays[at]) }
    }
  }

  Forecast { routing, levels: follow(readings, expected, station.flood_line) }
}

// A gauge that's silent in the last hour of its readings is taken to stay silent.
fn is_silent(readings: [Reading], hour: Int) -> Bool {
  readings[min(hour, readings.size - 1)] is none
}

// Follows the readings where there are any, and the expected rises elsewhere. A gauge that has
// never reported is taken to be at its flood line.
fn follow(readings: [Reading], expected: [Int], flood_line: Int) -> List<Int> {
  require 0 < readings.size <= expected.size
  claim result.size == expected.size
  claim every hour, reading in readings {
    if reading is some(level) { result[hour] == level }
  }

  claim if readings[0] is none { result[0] >= flood_line }
  claim every hour in 1..result.size {
    if is_silent(readings, hour) { result[hour] >= result[hour - 1] }
  }

  claim every hour in readings.size..result.size {
    result[hour] >= result[hour - 1] + expected[hour]
  }

  var levels = List<Int>()
  for hour, rise in expected {
    invariant if hour > 0 and readings[0] is none { levels[0] >= flood_line }

    before = levels.last() else flood_line
    if hour < readings.size and readings[hour] is some(level) {
      levels.push(level)
    } else if is_silent(readings, hour) {
      levels.push(before + max(rise, 0))
    } else {
      levels.push(before + rise)
    }
  }

  levels
}

// Nothing upstream tells of a hill gauge, so each hour it's expected to keep most of its last rise.
// A storm covers all the hills, so one that's silent is also taken to keep up with the others.
fn hill_rises(river: River, log: [Readings], id: Int) -> List<Int> {
  hills = river.hill_gauges().map(hill => rises_of(readings_at(log, hill)))
  seen = rises_of(readings_at(log, id))
  var rises = List<Int>()
  for hour in 0..log.size + horizon {
    fading = (rises.last() else 0) * 2 / 3
    if hour < log.size {
      rises.push(seen[hour] else max(fading, average_rise(hills, hour)))
    } else {
      rises.push(fading)
    }
  }

  rises
}

fn average_rise(gauges: [List<Rise>], hour: Int) -> Int {
  known = gauges.filter_map(rises => rises[hour])
  known.sum() / max(known.size, 1)
}

// The hourly rises that a station sends downstream.
fn rises_sent(river: River, log: [Readings], id: Int) -> List<Int> {
  require log.size > 0

  // A silence upstream is never passed on as falling water.
  claim every hour in 1..result.size {
    if log[min(hour, log.size - 1)][id] is none or log[min(hour - 1, log.size - 1)][id] is none {
      result[hour] >= 0
    }
  }

  // Nor is water that was seen to hold or rise.
  claim every hour, rise in result { rise >= 0 or may_fall(log, id, hour) }

  readings = readings_at(log, id)
  levels = forecast(river, log, id).levels
  List.filled_by(levels.size, hour => {
    rise = levels[hour] - levels[max(hour - 1, 0)]
    if is_silent(readings, hour) {
      rise + share_of_surprise(readings, levels, hour)
    } else if is_silent(readings, max(hour - 1, 0)) {
      share_of_surprise(readings, levels, hour)
    } else {
      rise
    }
  })
}

// When a gauge comes back higher than was feared, the extra water is spread over its silence, since
// some has already gone by. When it comes back lower, that's only a correction and not a fall.
fn share_of_surprise(readings: [Reading], levels: [Int], hour: Int) -> Int {
  claim result >= 0

  if hour >= readings.size { return 0 }
  last_heard = readings[..hour].find_last_where(reading => reading is not none) else return 0
  heard_again = hour + (readings[hour..].find_where(reading => reading is not none) else return 0)
  max(levels[heard_again] - levels[heard_again - 1], 0) / (heard_again - last_heard)
}

// What each inflow sent one travel time before this hour. Nothing was sent before the log began.
spec fn due_in(hour: Int, delays: [Int], inflows: [List<Int>]) -> [Int] {
  range_list(0, delays.size).map(at => inflows.get(at)?.get(hour - delays[at]) else 0)
}

fn routed_rises(routing: Routing, inflows: [List<Int>], hours_logged: Int) -> List<Int> {
  proved require routing.percent >= 0
  claim result.size == hours_logged + horizon
  claim every hour, rise in result {
    rise == due_in(hour, routing.delays, inflows).sum() * routing.percent / 100
  }

  // A fall only arrives if one was sent.
  claim every hour, rise in result {
    rise >= 0 or any at, delay in routing.delays {
      inflows.get(at)?.get(hour - delay) is some(sent) and sent < 0
    }
  }

  List.filled_by(hours_logged + horizon, hour => {
    var arriving = 0
    for at, delay in routing.delays {
      if hour >= delay { arriving += inflows[at][hour - delay] }
    }

    arriving * routing.percent / 100
  })
}
