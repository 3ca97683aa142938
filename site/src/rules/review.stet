// Looks back over a finished shift, and scores the trainee and the adviser against the real river.
import ./adviser { advice_until, is_rising }
import ./level { Level }
import ./river { Station }
import ./scenario { Scenario, lead_in }
import ./score { Hour, Totals, TownScore, add_up, score_town }
import ./shift { Shift }
import ./spans { is_whole_run }
import ./stance { Evidence, SafeRun, advise }

// The level that one forecaster gave a town in each hour, and how that turned out.
pub data Calls { levels: List<Level>, score: TownScore }

pub data TownReview {
  station: Station,
  water: List<Int>,
  is_silent: List<Bool>,
  evidence: List<Evidence>,
  trainee: Calls,
  adviser: Calls,
}

pub data Review { towns: List<TownReview>, trainee: Totals, adviser: Totals }

// Whether each hour of real flooding is in exactly one scored flood and no other hour is in any,
// with no flood split in two and none made up.
spec fn scores_each_flood_once(calls: Calls, water: [Int], flood_line: Int) -> Bool {
  floods = calls.score.floods
  is_flooded = water.map(level => level >= flood_line)
  (every flood in floods { is_whole_run(flood.span, is_flooded) }) and every hour in 0..water.size {
    floods.count(flood => flood.span.covers(hour)) == if is_flooded[hour] { 1 } else { 0 }
  }
}

fn judge(levels: [Level], water: [Int], flood_line: Int) -> Calls {
  claim scores_each_flood_once(result, water, flood_line)

  hours = List.filled_by(water.size, at => Hour {
    is_flooded: water[at] >= flood_line,
    level: levels[at],
  })

  Calls { levels, score: score_town(hours) }
}

fn review_town(scenario: Scenario, shift: Shift, id: Int) -> TownReview {
  claim result.station == scenario.river.stations[id] and result.water == scenario.levels(id)
  claim scores_each_flood_once(result.trainee, result.water, result.station.flood_line)
  claim scores_each_flood_once(result.adviser, result.water, result.station.flood_line)

  // The debrief never has the adviser call a town receding in an hour when it was rising.
  claim every hour, level in result.adviser.levels {
    log = scenario.revealed(result.water.size - 1)
    if level == :receding { not is_rising(scenario.river, log[..=lead_in + hour], id) }
  }

  station = scenario.river.stations[id]
  water = scenario.levels(id)
  issued = List.filled_by(water.size, hour => shift.level_at(id, hour))
  advice = advice_until(scenario, water.size - 1, id, shift.settings.safe_run)
  TownReview {
    is_silent: scenario.samples[lead_in..].map(row => row[id].is_silent),
    evidence: advice.map(it => it.evidence),
    trainee: judge(issued, water, station.flood_line),
    adviser: judge(advice.map(it => it.level), water, station.flood_line),
    station,
    water,
  }
}

pub fn review_shift(scenario: Scenario, shift: Shift) -> Review {
  // Each town is reviewed once, and both forecasters answer for each of its floods once.
  claim result.towns.size == scenario.river.towns().size
  claim every at, id in scenario.river.towns() {
    town = result.towns[at]
    town.water == scenario.levels(id)
      and scores_each_flood_once(town.trainee, town.water, scenario.river.stations[id].flood_line)
      and scores_each_flood_once(town.adviser, town.water, scenario.river.stations[id].flood_line)
  }

  // The totals count each of those floods once, as warned or as missed.
  claim result.trainee.warned_floods + result.trainee.missed_floods
    == result.towns.map(town => town.trainee.score).flat_map(score => score.floods).size
  claim result.adviser.warned_floods + result.adviser.missed_floods
    == result.towns.map(town => town.adviser.score).flat_map(score => score.floods).size

  towns = scenario.river.towns().map(id => review_town(scenario, shift, id))
  Review {
    trainee: add_up(towns.map(town => town.trainee.score)),
    adviser: add_up(towns.map(town => town.adviser.score)),
    towns,
  }
}

// How the adviser would have done in the same shift if it had waited for another run.
pub fn Review.adviser_with(self, safe_run: SafeRun) -> Totals {
  add_up(@towns.map(town => {
    levels = advise(town.evidence, safe_run).map(advice => advice.level)
    judge(levels, town.water, town.station.flood_line).score
  }))
}
