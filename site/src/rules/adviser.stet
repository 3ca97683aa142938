// The adviser, from the revealed readings through to a level for each hour.
import ./forecast { forecast, readings_at }
import ./river { Readings, River, Station, wobble }
import ./routing { rises_of }
import ./scenario { Scenario, lead_in }
import ./stance { Advice, Evidence, SafeRun, advise }

spec fn reports(readings: Readings, id: Int) -> Bool { readings.get(id) is some(some(_)) }

spec fn all_report(readings: Readings, station: Station, id: Int) -> Bool {
  reports(readings, id) and every inflow in station.inflows { reports(readings, inflow) }
}

spec fn reads_flood(readings: Readings, station: Station, id: Int) -> Bool {
  readings.get(id) is some(some(level)) and level >= station.flood_line
}

// A town is rising if its latest reading is more than 3 cm above the one before, or if the estimate
// for any of the next 8 hours is more than 3 cm above that reading.
pub spec fn is_rising(river: River, log: [Readings], town: Int) -> Bool {
  now = log.size - 1
  some(some(level)) = log.get(now)?.get(town) else return false
  (log.get(now - 1)?.get(town) is some(some(before)) and level > before + 3)
    or any ahead in 1..=8 { forecast(river, log, town).levels[now + ahead] > level + 3 }
}

spec fn is_faithful(evidence: Evidence, readings: Readings, station: Station, id: Int) -> Bool {
  evidence.is_blind() != all_report(readings, station, id)
    and evidence.is_flooded() == reads_flood(readings, station, id)
}

// The evidence about a town in the last hour of the log.
fn evidence_from(river: River, log: [Readings], town: Int) -> Evidence {
  require log.size > 0 and 0 <= town < river.stations.size
  claim is_faithful(result, log[log.size - 1], river.stations[town], town)
  claim if reports(log[log.size - 1], town) { result.is_rising() == is_rising(river, log, town) }

  station = river.stations[town]
  latest = log[log.size - 1]
  ahead = forecast(river, log, town).levels[log.size - 1..].list()
  crest = ahead.max() else panic("a forecast reaches past its log")
  Evidence {
    reading: latest[town],
    has_risen: rises_of(readings_at(log, town))[log.size - 1] is some(rise) and rise > wobble,
    flood_line: station.flood_line,
    is_upstream_silent: station.inflows.any(inflow => latest[inflow] is none),
    floods_in: ahead.find_where(level => level >= station.flood_line),
    crest,
    is_expected_to_rise: crest > ahead[0] + wobble,
  }
}

// The advice for a town in each hour of the shift that the log reaches.
pub fn counsel(river: River, log: [Readings], town: Int, safe_run: SafeRun) -> List<Advice> {
  require log.size >= lead_in and 0 <= town < river.stations.size
  spec station = river.stations[town]
  claim result.size == log.size - lead_in

  // A level is only lowered after the chosen run of hours in which the town read below its flood
  // line, and neither its gauge nor any directly upstream was silent.
  claim every hour in 1..result.size {
    if result[hour].level.urgency < result[hour - 1].level.urgency {
      hour + 1 >= safe_run and every at in hour + 1 - safe_run..=hour {
        all_report(log[lead_in + at], station, town)
          and not reads_flood(log[lead_in + at], station, town)
      }
    }
  }

  claim every hour, advice in result {
    if not all_report(log[lead_in + hour], station, town) { advice.level is :watch | :warning }
  }

  claim every hour, advice in result {
    if reads_flood(log[lead_in + hour], station, town) { advice.level == :warning }
  }

  // A town is only told that the worst has passed when its gauge reports and it isn't rising.
  claim every hour, advice in result {
    if advice.level == :receding {
      reports(log[lead_in + hour], town) and not is_rising(river, log[..=lead_in + hour], town)
    }
  }

  // Each hour is judged on the log as it stood then, so that hindsight can't improve old advice.
  var hours = List<Evidence>()
  for now in lead_in..log.size {
    invariant hours.size == now - lead_in
    invariant every at, evidence in hours {
      is_faithful(evidence, log[lead_in + at], station, town)
    }

    invariant every at, evidence in hours {
      if is_rising(river, log[..=lead_in + at], town) { evidence.is_rising() }
    }

    hours.push(evidence_from(river, log[..=now], town))
  }

  advise(hours, safe_run)
}

// The advice that has been given for a town, up to and including this hour.
pub fn advice_until(scenario: Scenario, hour: Int, town: Int, safe_run: SafeRun) -> List<Advice> {
  counsel(scenario.river, scenario.revealed(hour), town, safe_run)
}

// Whether two scenarios have looked the same so far. They may differ in any later hour, and in the
// water behind any silent gauge.
spec fn look_alike(a: Scenario, b: Scenario, hour: Int) -> Bool {
  a.river == b.river and every at in 0..=lead_in + hour {
    a.samples[at].size == b.samples[at].size and every id, sample in a.samples[at] {
      other = b.samples[at][id]
      sample.is_silent == other.is_silent and (sample.is_silent or sample.level == other.level)
    }
  }
}

pub proof fn advice_uses_only_what_is_revealed(
  a: Scenario,
  b: Scenario,
  hour: Int,
  town: Int,
  safe_run: SafeRun,
) {
  require 0 <= hour < min(a.samples.size, b.samples.size) - lead_in
  require look_alike(a, b, hour)
  claim advice_until(a, hour, town, safe_run) == advice_until(b, hour, town, safe_run)
}
