// The page as a whole. Each subject has a file of tests beside this one, and helpers.tests has the
// steps that they share.
import test_tabs { css }
import ./helpers {
  charted, move, open_first_attempt, replay_hour, start_shift, towns_at, work_again,
}
import ./rules/columns { column }
import ./rules/level { Level }
import ./rules/shift { Settings, Shift }
import ./rules/situation { Situation, situation_at }
import ./rules/weather { invent_scenario }

with test_tabs

test "a shift begins with every town at normal" {
  tab = start_shift(1, :single)
  expect towns_at(tab, "normal") == ["Yarnton", "Selwyn", "Quarley", "Lynmoor", "Penny", "Bramwell"]
  expect tab.is_visible("Mon 06:00") and tab.is_visible("Hour 1 of 30")
}

fn learned_travel_times(now: Situation) -> List<Text> {
  routings = now.river.towns().map(town => now.forecasts[town].routing)
  routings.filter(it => it.is_learned).flat_map(it => it.delays).map(hours => "≈{hours} h")
}

// The proofs stop at the situation, and this follows it onto the screen.
test "in every hour, the cards, the chart and the map show what the adviser worked out" {
  set_time_limit(2m)
  settings = Settings { river: 212, weather: :wild, safe_run: 2, shows_advice: true }
  scenario = invent_scenario(settings.river, settings.weather)
  towns = scenario.river.towns()
  tab = start_shift(settings.river, settings.weather, safe_run: settings.safe_run)

  // Every town is held at one level. The last to be moved is the one on the chart.
  held = each(Level.normal, Level.warning)
  for town in towns { move(tab, scenario.river.stations[town].name, held.label) }
  for hour in 0..settings.weather.hours {
    now = situation_at(scenario, settings, hour)
    in_order = column(now, Shift(settings), :normal)
    expect towns_at(tab, held.name) == in_order.map(town => scenario.river.stations[town].name)

    advised = in_order.map(town => now.advice[town].level).filter(level => level != held)
    expect tab.texts(css(".town-card .level-tag")) == advised.map(it => "Adviser: {it.label}")
    expect tab.count(css(".town-card.silent")) == towns.count(town => now.reading(town) is none)
    expect tab.texts(css(".travel")) == learned_travel_times(now)

    ahead = now.forecasts[towns[5]].levels.last_items(9)
    expect charted(tab, "path.estimate").last_items(9) == List.filled_by(9, at => (at, ahead[at]))
    expect tab.texts(css(".marker .reading")).map(text => text.ends_with("▲"))
      == now.river.ids().map(id => now.rise(id) is some(rise) and rise > 3)
    tab.press("n")
  }
}

test "random use breaks nothing" {
  set_time_limit(2m)
  start_shift(1, :single).run_random_steps(120)
}

test "random use of a debrief and its replay breaks nothing" {
  set_time_limit(2m)
  tab = open_first_attempt(30)
  work_again(tab, 29)
  tab.click("End the shift")
  if each(true, false) { replay_hour(tab, 28) }
  tab.run_random_steps(40)
}
