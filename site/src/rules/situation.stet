// All that the board may show in one hour of a shift. Its views get this and never the scenario, so
// they can't give away a reading that hasn't been revealed.
import ./adviser { counsel, look_alike }
import ./forecast { Forecast, forecast, readings_at }
import ./level { Level }
import ./river { Reading, Readings, River }
import ./routing { Rise, rises_of }
import ./scenario { Scenario, lead_in }
import ./shift { Settings }
import ./stance { Advice, SafeRun }

// `advice` and `forecasts` are by town, and are empty if the trainee has chosen to work alone.
pub data Situation {
  river: River,
  hour: Int,
  log: List<Readings>,
  safe_run: SafeRun,
  advice: Map<Int, Advice>,
  forecasts: Map<Int, Forecast>,
}

spec fn heard(now: Situation, at: Int, id: Int) -> Reading { try now.log.get(at)?.get(id) }

// Whether the advice is free of any reassurance that the rest of the board contradicts.
spec fn agrees_with_board(level: Level, now: Situation, town: Int) -> Bool {
  last = now.log.size - 1
  station = now.river.stations.get(town) else return false
  estimate = now.forecasts.get(town) else return false
  reading = heard(now, last, town) else return level is :watch | :warning
  if reading >= station.flood_line { return level == :warning }
  if any inflow in station.inflows { heard(now, last, inflow) is none } {
    return level is :watch | :warning
  }

  if any ahead in 1..=8 {
    estimate.levels.get(last + ahead) is some(later) and later >= station.flood_line
  } {
    return level is :watch | :warning
  }

  has_risen = heard(now, last - 1, town) is some(before) and reading > before + 3
  climbs = any ahead in 1..=8 {
    estimate.levels.get(last + ahead) is some(later) and later > reading + 3
  }

  if has_risen or climbs { level != :receding }
}

pub fn situation_at(scenario: Scenario, settings: Settings, hour: Int) -> Situation {
  claim result.river == scenario.river and result.hour == hour
  claim result.log == scenario.revealed(hour) and result.safe_run == settings.safe_run

  // Every town has advice and an estimate, unless the trainee works alone, when none does.
  claim every id: Int {
    is_shown = settings.shows_advice and scenario.river.towns().has(id)
    result.advice.has(id) == is_shown and result.forecasts.has(id) == is_shown
  }

  // They're this hour's, from the board's own readings and the run that the trainee chose.
  claim every town, advice in result.advice {
    counsel(result.river, result.log, town, settings.safe_run) returns _
      and advice == counsel(result.river, result.log, town, settings.safe_run)[hour]
  }

  claim every town, estimate in result.forecasts {
    estimate == forecast(result.river, result.log, town)
  }

  claim every town, advice in result.advice { agrees_with_board(advice.level, result, town) }

  log = scenario.revealed(hour)
  var advice = Map<Int, Advice>(), forecasts = Map<Int, Forecast>()
  if settings.shows_advice {
    for town in scenario.river.towns() {
      invariant every id, given in advice {
        0 <= id < log[log.size - 1].size
          and 0 <= id < scenario.river.stations.size
          and counsel(scenario.river, log, id, settings.safe_run) returns _
          and given == counsel(scenario.river, log, id, settings.safe_run)[hour]
      }

      advice[town] = counsel(scenario.river, log, town, settings.safe_run)[hour]
      forecasts[town] = forecast(scenario.river, log, town)
    }
  }

  Situation { river: scenario.river, hour, log, safe_run: settings.safe_run, advice, forecasts }
}

// The readings, the advice, the estimates and the travel times give away nothing that's hidden.
pub proof fn board_has_only_what_is_revealed(
  a: Scenario,
  b: Scenario,
  settings: Settings,
  hour: Int,
) {
  require 0 <= hour < min(a.samples.size, b.samples.size) - lead_in
  require look_alike(a, b, hour)
  require situation_at(a, settings, hour) returns _ and situation_at(b, settings, hour) returns _
  claim situation_at(a, settings, hour) == situation_at(b, settings, hour)
}

pub fn Situation.readings(self, id: Int) -> List<Reading> { readings_at(@log, id) }

pub fn Situation.reading(self, id: Int) -> Reading { @log[@log.size - 1][id] }

pub fn Situation.rise(self, id: Int) -> Rise {
  // No rise or fall is shown into a silence or out of one.
  claim if heard(self, @log.size - 2, id) is some(before)
      and heard(self, @log.size - 1, id) is some(level) {
    result is some(rise) and rise == level - before
  } else {
    result is none
  }

  rises_of(@readings(id))[@log.size - 1]
}

pub fn Situation.reads_flood(self, id: Int) -> Bool {
  @reading(id) is some(level) and level >= @river.stations[id].flood_line
}

// The centimeters left below the flood line, which are negative over it. A silence doesn't say.
pub fn Situation.room(self, id: Int) -> Int? { @river.stations[id].flood_line - (try @reading(id)) }

// How far the water has come from its usual level to the flood line, which is 100.
pub fn Situation.percent_full(self, id: Int) -> Int? {
  // A silent gauge is never shown as an empty one.
  claim (result is none) == (heard(self, @log.size - 1, id) is none)

  station = @river.stations[id]
  max(
    100 * ((try @reading(id)) - station.usual_level) / (station.flood_line - station.usual_level),
    0,
  )
}
