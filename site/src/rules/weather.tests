test "a number and a weather always give the same exercise, on the same river" {
  expect invent_scenario(7, :twin) == invent_scenario(7, :twin)
  expect invent_scenario(7, :twin).river == invent_scenario(7, :wild).river
}

test "a crest arrives after its delay, as its share of the rise" {
  passage = Passage { delay: 3, share: 0.5 }
  upstream = [0.0, 0.0, 100.0, 0.0, 0.0, 0.0, 0.0, 0.0]
  arrived = List.filled_by(8, hour => passage.carried(upstream, hour).round())
  expect arrived == [0.0, 0.0, 0.0, 0.0, 10.0, 30.0, 10.0, 0.0]
}

// A town's shift, with ~ for each flooded hour and . for each dry one.
fn wet_hours(scenario: Scenario, town: Int) -> Text {
  line = scenario.river.stations[town].flood_line
  scenario.levels(town).map(level => if level >= line { "~" } else { "." }).join("")
}

// This doesn't ask is_worth_playing, which chose the weather and so would always agree.
fn is_fair_exercise(scenario: Scenario, weather: Weather) -> Bool {
  towns = scenario.river.towns().map(town => wet_hours(scenario, town))
  towns.count(hours => hours.has('~')) >= 3
    and towns.any(hours => not hours.has('~'))
    and towns.all(hours => hours.starts_with(".....") and hours.ends_with("...."))
    and not towns.any(hours => [".~.", "~.~", "~..~", "~...~"].any(it => hours.contains(it)))
    and (weather == :single
      or towns.any(hours => hours.replace(".~", "!").bytes.count(it => it == '!') > 1))
}

test "every exercise is worth playing, and has gauges that fall silent" (weather: Weather) {
  for number in 1..=999 {
    scenario = invent_scenario(number, weather)
    expect is_worth_playing(scenario, weather)
    expect is_fair_exercise(scenario, weather)
    expect scenario.samples.size == lead_in + weather.hours
    silent = scenario.river.ids().count(id => scenario.samples.any(row => row[id].is_silent))
    expect silent == weather.outages
  }
}

fn fingerprint(weather: Weather) -> Int {
  var sum = 0
  for number in 1..=999 {
    for sample in invent_scenario(number, weather).samples.flatten() {
      sum = (31 * sum + 2 * sample.level + if sample.is_silent { 1 } else { 0 }) % 1_000_003
    }
  }

  sum
}

// A saved shift has only its river's number and weather, so a change to an exercise would score old
// calls against new water. These figures were recorded, and not worked out by hand.
test "no exercise has changed" {
  set_time_limit(2m)
  expect Weather.all.map(fingerprint) == [753898, 219155, 926304]
}
