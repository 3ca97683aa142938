import ./basin { RiverNumber }
import ./shift { Settings }
import ./verdict { headline }
import ./weather { Weather, invent_scenario }

// Works a whole shift, taking each town's level from its id and the hour.
fn played(scenario: Scenario, settings: Settings, choose: fn(Int, Int) -> Level) -> Review {
  var shift = Shift(settings)
  while not shift.is_over() {
    for id in scenario.river.towns() { shift.move(id, choose(id, shift.hour)) }
    shift.advance(shift.hour)
  }

  review_shift(scenario, shift)
}

test "a trainee who copies the advice each hour gets just the adviser's score" {
  settings = Settings {
    river: each(1..=3),
    weather: :twin,
    safe_run: each(1, 4),
    shows_advice: true,
  }

  scenario = invent_scenario(settings.river, settings.weather)
  review = played(
    scenario,
    settings,
    (id, hour) => advice_until(scenario, hour, id, settings.safe_run)[hour].level,
  )
  expect review.towns.all(town => town.trainee == town.adviser)
  expect review.adviser_with(settings.safe_run) == review.trainee
}

test "a replay with another run gives the totals of a shift for which it was chosen" {
  settings = Settings { river: 212, weather: :wild, safe_run: 3, shows_advice: false }
  safe_run: SafeRun = each(1, 2, 4, 5, 6)
  scenario = invent_scenario(settings.river, settings.weather)
  review = played(scenario, settings, (_, _) => :normal)
  other = played(scenario, Settings { ..settings, safe_run }, (_, _) => :warning)
  expect other.adviser != review.adviser
  expect review.adviser_with(safe_run) == other.adviser
}

test "doing nothing misses every flood, and warning everyone raises false alarms" (
  river: RiverNumber,
  weather: Weather,
) {
  settings = Settings { river, weather, safe_run: 3, shows_advice: true }
  scenario = invent_scenario(river, weather)
  asleep = played(scenario, settings, (_, _) => :normal)
  panicked = played(scenario, settings, (_, _) => :warning)
  floods = asleep.adviser.warned_floods() + asleep.adviser.missed_floods
  expect asleep.trainee.missed_floods == floods and asleep.trainee.notice == 0
  expect panicked.trainee.covered_floods == floods and panicked.trainee.false_alarms >= 1
  expect panicked.trainee.idle_hours > panicked.adviser.idle_hours
}

test "warning every town for the whole shift never outdoes the adviser" (weather: Weather) {
  for river in 1..=60 {
    settings = Settings { river, weather, safe_run: 1 + river % 6, shows_advice: true }
    review = played(invent_scenario(river, weather), settings, (_, _) => :warning)
    expect headline(review.trainee, review.adviser).ends_with("but cried wolf more.")
  }
}
