import ./basin { RiverNumber }
import ./weather { Weather, invent_scenario }

test "no town is called receding beside a card or a chart that shows it rising" (
  river: RiverNumber,
  weather: Weather,
  safe_run: SafeRun,
) {
  set_time_limit(2m)
  settings = Settings { river, weather, safe_run, shows_advice: true }
  scenario = invent_scenario(river, weather)
  for hour in 0..weather.hours {
    now = situation_at(scenario, settings, hour)
    for town, advice in now.advice {
      if advice.level != :receding { continue }
      reading = now.reading(town) else panic("a silent town was called receding")
      if now.rise(town) is some(rise) { expect rise <= 3 }
      expect now.forecasts[town].levels.last_items(8).all(level => level <= reading + 3)
    }
  }
}

// The proof is about calls that return, so this also shows that it applies to a real exercise.
test "the board is the same if the river is dry wherever nobody has seen it" {
  settings = Settings { river: 212, weather: :wild, safe_run: 2, shows_advice: true }
  hour = each(0, 11, 47)
  real = invent_scenario(settings.river, settings.weather)
  var drained = copy real
  for at, edit row in drained.samples {
    for edit sample in row {
      if sample.is_silent or at > lead_in + hour { sample.level = 0 }
    }
  }

  expect drained != real
  expect situation_at(drained, settings, hour) == situation_at(real, settings, hour)
}
