// All that the board may show in one hour of a shift. Its views get this and never the scenario, so
// they can't give away a reading that hasn't been revealed.
import ./adviser { advice_until }
import ./forecast { Forecast, forecast, readings_at }
import ./river { Reading, Readings, River }
import ./routing { Rise, rises_of }
import ./scenario { Scenario }
import ./shift { Settings }
import ./stance { Advice, SafeRun }

// `advice` and `forecasts` are by town, and are empty if the trainee has chosen to work alone.
pub data Situation {
  river: River,
  hour: Int,
  log: List<Readings>,
  safe_run: SafeRun,
  advice: Map<Int, Advice>,
  forecasts: Map<Int, Forecast>,
}

pub fn situation_at(scenario: Scenario, settings: Settings, hour: Int) -> Situation {
  log = scenario.revealed(hour)
  var advice = Map<Int, Advice>(), forecasts = Map<Int, Forecast>()
  if settings.shows_advice {
    for town in scenario.river.towns() {
      advice[town] = advice_until(scenario, hour, town, settings.safe_run)[hour]
      forecasts[town] = forecast(scenario.river, log, town)
    }
  }

  Situation { river: scenario.river, hour, log, safe_run: settings.safe_run, advice, forecasts }
}

pub fn Situation.readings(self, id: Int) -> List<Reading> { readings_at(@log, id) }

pub fn Situation.reading(self, id: Int) -> Reading { @log[@log.size - 1][id] }

pub fn Situation.rise(self, id: Int) -> Rise { rises_of(@readings(id))[@log.size - 1] }

pub fn Situation.reads_flood(self, id: Int) -> Bool {
  @reading(id) is some(level) and level >= @river.stations[id].flood_line
}

// How far the water has come from its usual level to the flood line, which is 100.
pub fn Situation.percent_full(self, id: Int) -> Int? {
  station = @river.stations[id]
  max(
    100 * ((try @reading(id)) - station.usual_level) / (station.flood_line - station.usual_level),
    0,
  )
}
