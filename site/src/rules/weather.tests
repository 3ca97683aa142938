test "a number and a weather always give the same exercise, on the same river" {
  expect invent_scenario(7, :twin) == invent_scenario(7, :twin)
  expect invent_scenario(7, :twin).river == invent_scenario(7, :wild).river
}

test "a crest arrives after its delay, as its share of the rise" {
  passage = Passage { delay: 3, share: 0.5 }
  upstream = [0.0, 0.0, 100.0, 0.0, 0.0, 0.0, 0.0, 0.0]
  arrived = List.filled_by(8, hour => passage.carried(upstream, hour).round())
  expect arrived == [0.0, 0.0, 0.0, 0.0, 10.0, 30.0, 10.0, 0.0]
}

test "every exercise is worth playing, and has gauges that fall silent" (weather: Weather) {
  for number in 1..=999 {
    scenario = invent_scenario(number, weather)
    expect is_worth_playing(scenario, weather)
    expect scenario.samples.size == lead_in + weather.hours
    silent = scenario.river.ids().count(id => scenario.samples.any(row => row[id].is_silent))
    expect silent == weather.outages
  }
}
