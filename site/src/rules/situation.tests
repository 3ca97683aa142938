import ./basin { RiverNumber }
import ./weather { Weather, invent_scenario }

test "no town is called receding beside a card or a chart that shows it rising" (
  river: RiverNumber,
  weather: Weather,
  safe_run: SafeRun,
) {
  set_time_limit(2m)
  settings = Settings { river, weather, safe_run, shows_advice: true }
  scenario = invent_scenario(river, weather)
  for hour in 0..weather.hours {
    now = situation_at(scenario, settings, hour)
    for town, advice in now.advice {
      if advice.level != :receding { continue }
      reading = now.reading(town) else panic("a silent town was called receding")
      if now.rise(town) is some(rise) { expect rise <= 3 }
      expect now.forecasts[town].levels.last_items(8).all(level => level <= reading + 3)
    }
  }
}
