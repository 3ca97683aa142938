// The adviser, from the revealed readings through to a level for each hour.
import ./forecast { forecast, readings_at }
import ./level { Level }
import ./river { Readings, River, Station, wobble }
import ./routing { rises_of }
import ./scenario { Scenario, lead_in }
import ./stance {
  Advice, Evidence, SafeRun, advise, is_given_in_turn, same_evidence_gives_same_advice,
  warning_lead,
}

spec fn reports(readings: Readings, id: Int) -> Bool { readings.get(id) is some(some(_)) }

spec fn all_report(readings: Readings, station: Station, id: Int) -> Bool {
  reports(readings, id) and every inflow in station.inflows { reports(readings, inflow) }
}

spec fn is_silent_anywhere_upstream(river: River, readings: Readings, town: Int) -> Bool {
  any above in river.upstream(town) { not reports(readings, above) }
}

spec fn reads_flood(readings: Readings, station: Station, id: Int) -> Bool {
  readings.get(id) is some(some(level)) and level >= station.flood_line
}

// Whether a town's card shows ▲ in the log's last hour.
spec fn shows_rise(log: [Readings], town: Int) -> Bool {
  log.get(log.size - 1)?.get(town) is some(some(level))
    and log.get(log.size - 2)?.get(town) is some(some(before))
    and level > before + 3
}

// A town is rising if its latest reading is more than 3 cm above the one before, or if the estimate
// for any of the next 8 hours is more than 3 cm above that reading.
pub spec fn is_rising(river: River, log: [Readings], town: Int) -> Bool {
  now = log.size - 1
  some(some(level)) = log.get(now)?.get(town) else return false
  shows_rise(log, town)
    or any ahead in 1..=8 { forecast(river, log, town).levels[now + ahead] > level + 3 }
}

// Whether a town's estimate reaches this level in the log's last hour, or within `hours` of it.
spec fn should_reach(river: River, log: [Readings], town: Int, level: Int, hours: Int) -> Bool {
  any ahead in 0..=hours {
    forecast(river, log, town).levels[log.size - 1 + ahead] >= level
  }
}

spec fn should_rise(river: River, log: [Readings], town: Int) -> Bool {
  should_reach(river, log, town, forecast(river, log, town).levels[log.size - 1] + 4, 8)
}

// Whether a town has been silent since a reading that was more than 3 cm up, and the same rise in
// every hour since would have it at its line 6 hours from now.
spec fn could_flood_unseen(river: River, log: [Readings], town: Int) -> Bool {
  now = log.size - 1
  any heard in 1..now {
    log[heard - 1].get(town) is some(some(before))
      and log[heard].get(town) is some(some(level))
      and level > before + 3
      and (every at in heard + 1..=now { not reports(log[at], town) })
      and level + (level - before) * (now + 6 - heard) >= river.stations[town].flood_line
  }
}

// The next four are about one hour of the shift, and only look at the log as it stood then.
spec fn is_flood_near(river: River, log: [Readings], town: Int, hour: Int) -> Bool {
  should_reach(river, log[..=lead_in + hour], town, river.stations[town].flood_line, 6)
}

spec fn is_flood_in_sight(river: River, log: [Readings], town: Int, hour: Int) -> Bool {
  should_reach(river, log[..=lead_in + hour], town, river.stations[town].flood_line, 8)
}

spec fn is_line_close(river: River, log: [Readings], town: Int, hour: Int) -> Bool {
  should_reach(river, log[..=lead_in + hour], town, river.stations[town].flood_line - 40, 8)
}

// A reading is safe if the town is below its line, no flood is near, and neither its gauge nor one
// directly upstream is silent.
spec fn has_safe_run(river: River, log: [Readings], town: Int, hour: Int, safe_run: Int) -> Bool {
  hour + 1 >= safe_run and every at in hour + 1 - safe_run..=hour {
    all_report(log[lead_in + at], river.stations[town], town)
      and not reads_flood(log[lead_in + at], river.stations[town], town)
      and not is_flood_near(river, log, town, at)
  }
}

// Whether this is the evidence about a town in the last hour of the log.
spec fn is_faithful(evidence: Evidence, river: River, log: [Readings], town: Int) -> Bool {
  (station, latest) = (river.stations[town], log[log.size - 1])
  evidence.is_blind() != all_report(latest, station, town)
    and evidence.is_silent_anywhere_upstream == is_silent_anywhere_upstream(river, latest, town)
    and evidence.is_flooded() == reads_flood(latest, station, town)
    and evidence.is_flood_near() == should_reach(river, log, town, station.flood_line, 6)
    and evidence.could_flood_unseen == could_flood_unseen(river, log, town)
    and (evidence.floods_in is not none) == should_reach(river, log, town, station.flood_line, 8)
    and (evidence.crest >= evidence.flood_line - 40)
      == should_reach(river, log, town, station.flood_line - 40, 8)
    and evidence.has_risen == shows_rise(log, town)
    and evidence.is_expected_to_rise == should_rise(river, log, town)
    and if reports(latest, town) { evidence.is_rising() == is_rising(river, log, town) }
}

// Whether a gauge went silent on a rise which, if it never slackened, would reach the flood line
// soon enough to warn of.
fn carries_to_line(river: River, log: [Readings], town: Int) -> Bool {
  claim result == could_flood_unseen(river, log, town)

  readings = readings_at(log, town)
  now = log.size - 1
  heard = readings.find_last_where(reading => reading is not none) else return false
  (some(level), some(rise)) = (readings[heard], rises_of(readings)[heard]) else return false
  heard < now
    and rise > wobble
    and level + rise * (now + warning_lead - heard) >= river.stations[town].flood_line
}

fn evidence_from(river: River, log: [Readings], town: Int) -> Evidence {
  require log.size > 0 and 0 <= town < river.stations.size
  claim is_faithful(result, river, log, town)

  station = river.stations[town]
  latest = log[log.size - 1]
  ahead = forecast(river, log, town).levels[log.size - 1..].list()
  crest = ahead.max() else panic("a forecast reaches past its log")
  Evidence {
    reading: latest[town],
    has_risen: rises_of(readings_at(log, town))[log.size - 1] is some(rise) and rise > wobble,
    could_flood_unseen: carries_to_line(river, log, town),
    flood_line: station.flood_line,
    is_silent_just_upstream: station.inflows.any(inflow => latest[inflow] is none),
    is_silent_anywhere_upstream: river.upstream(town).any(above => latest[above] is none),
    floods_in: ahead.find_where(level => level >= station.flood_line),
    crest,
    is_expected_to_rise: crest > ahead[0] + wobble,
  }
}

// Whether these are the evidence for each hour of the shift, from the log as it stood then.
pub spec fn is_evidence_of(hours: [Evidence], river: River, log: [Readings], town: Int) -> Bool {
  hours.size == log.size - lead_in and every hour, evidence in hours {
    evidence == evidence_from(river, log[..=lead_in + hour], town)
  }
}

// The advice for a town in each hour of the shift that the log reaches. Its claims are grouped by
// rule.
pub fn counsel(river: River, log: [Readings], town: Int, safe_run: SafeRun) -> List<Advice> {
  require log.size >= lead_in and 0 <= town < river.stations.size
  spec station = river.stations[town]
  claim result.size == log.size - lead_in

  // Rule 1. Advice uses only readings already revealed. Each hour's evidence is from the log as it
  // stood then, and the advice follows from that alone. The proofs below this function compare two
  // exercises.
  claim is_evidence_of(result.map(advice => advice.evidence), river, log, town)
  claim advise(result.map(advice => advice.evidence), safe_run) returns _
  claim result == advise(result.map(advice => advice.evidence), safe_run)

  // Rule 2. A silent gauge is never treated as a low one. Rule 5 covers this, but it's one of
  // SPEC.md's, so it's said plainly too.
  claim every hour, advice in result {
    if not all_report(log[lead_in + hour], station, town) { advice.level is :watch | :warning }
  }

  // Rule 3. A level is only lowered after the chosen run of safe readings.
  claim every hour in 1..result.size {
    if result[hour].level.urgency < result[hour - 1].level.urgency {
      has_safe_run(river, log, town, hour, safe_run)
    }
  }

  // Rule 4. A town is warned in just the hours when a flood is near or could come unseen, and then
  // until the chosen run is full and no gauge upstream is silent.
  claim every hour, advice in result {
    is_called_for = is_flood_near(river, log, town, hour)
      or could_flood_unseen(river, log[..=lead_in + hour], town)
    is_kept = hour > 0
      and result[hour - 1].level == :warning
      and (not has_safe_run(river, log, town, hour, safe_run)
        or is_silent_anywhere_upstream(river, log[lead_in + hour], town))
    (advice.level == :warning) == (is_called_for or is_kept)
  }

  // That goes by the estimate. Whatever the estimate is, a town that reads flooded has a warning.
  claim every hour, advice in result {
    if reads_flood(log[lead_in + hour], station, town) { advice.level == :warning }
  }

  // Rule 5. A flood in sight, a silence, or water that should rise to within 40 cm of the line is
  // at least watched, and nothing else takes a town off normal.
  claim every hour, advice in result {
    has_cause = is_flood_in_sight(river, log, town, hour)
      or not all_report(log[lead_in + hour], station, town)
      or (is_line_close(river, log, town, hour)
        and should_rise(river, log[..=lead_in + hour], town))
    if has_cause {
      advice.level is :watch | :warning
    } else if hour == 0 or result[hour - 1].level == :normal {
      advice.level == :normal
    }
  }

  // After a full run, with the line far off, a town is back at normal, unless its warning has only
  // just ended or its card shows ▲.
  claim every hour in 1..result.size {
    if has_safe_run(river, log, town, hour, safe_run)
        and not is_line_close(river, log, town, hour)
        and result[hour - 1].level != :warning {
      is_held = result[hour - 1].level != :normal and shows_rise(log[..=lead_in + hour], town)
      result[hour].level == if is_held { Level.watch } else { Level.normal }
    }
  }

  // Rule 6. A town is only told that the worst has passed when its gauge reports and it isn't
  // rising.
  claim every hour, advice in result {
    if advice.level == :receding {
      reports(log[lead_in + hour], town) and not is_rising(river, log[..=lead_in + hour], town)
    }
  }

  // When a warning ends, the town is on watch if it's rising or another flood is in sight, and is
  // otherwise receding.
  claim every hour in 1..result.size {
    if result[hour - 1].level == :warning and result[hour].level != :warning {
      is_at_risk =
        is_rising(river, log[..=lead_in + hour], town) or is_flood_in_sight(river, log, town, hour)
      result[hour].level == if is_at_risk { Level.watch } else { Level.receding }
    }
  }

  // Nobody is given the all clear while the water is seen to climb.
  claim every hour in 1..result.size {
    if result[hour - 1].level != :normal and shows_rise(log[..=lead_in + hour], town) {
      result[hour].level is :watch | :warning
    }
  }

  // This is no rule, but a step that `hindsight_changes_no_advice` needs.
  claim is_given_in_turn(result, safe_run)

  // Each hour is judged on the log as it stood then, so that hindsight can't improve old advice.
  var hours = List<Evidence>()
  for now in lead_in..log.size {
    invariant hours.size == now - lead_in
    invariant every at, evidence in hours {
      is_faithful(evidence, river, log[..=lead_in + at], town)
    }

    hours.push(evidence_from(river, log[..=now], town))
  }

  advise(hours, safe_run)
}

// The advice that has been given for a town, up to and including this hour.
pub fn advice_until(scenario: Scenario, hour: Int, town: Int, safe_run: SafeRun) -> List<Advice> {
  counsel(scenario.river, scenario.revealed(hour), town, safe_run)
}

// Whether two scenarios have looked the same so far. They may differ in any later hour, and in the
// water behind any silent gauge.
pub spec fn look_alike(a: Scenario, b: Scenario, hour: Int) -> Bool {
  a.river == b.river and every at in 0..=lead_in + hour {
    a.samples[at].size == b.samples[at].size and every id, sample in a.samples[at] {
      other = b.samples[at][id]
      sample.is_silent == other.is_silent and (sample.is_silent or sample.level == other.level)
    }
  }
}

pub proof fn advice_uses_only_what_is_revealed(
  a: Scenario,
  b: Scenario,
  hour: Int,
  town: Int,
  safe_run: SafeRun,
) {
  require 0 <= hour < min(a.samples.size, b.samples.size) - lead_in
  require look_alike(a, b, hour)
  claim advice_until(a, hour, town, safe_run) == advice_until(b, hour, town, safe_run)
}

// Advice that's asked for later, as the debrief's is, begins with just what was given at the time.
pub proof fn hindsight_changes_no_advice(
  scenario: Scenario,
  hour: Int,
  later: Int,
  town: Int,
  safe_run: SafeRun,
) {
  require 0 <= hour <= later < scenario.samples.size - lead_in
  require advice_until(scenario, hour, town, safe_run) returns _
  require advice_until(scenario, later, town, safe_run) returns _
  claim advice_until(scenario, later, town, safe_run)[..=hour]
    == advice_until(scenario, hour, town, safe_run)

  then = advice_until(scenario, hour, town, safe_run)
  now = advice_until(scenario, later, town, safe_run)
  prove every at in 0..=hour {
    scenario.revealed(later)[..=lead_in + at] == scenario.revealed(hour)[..=lead_in + at]
  }

  same_evidence_gives_same_advice(then, now, safe_run, hour + 1)
}
