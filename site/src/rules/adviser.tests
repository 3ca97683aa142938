import ./basin { RiverNumber }
import ./helpers { brook, log_of, town }
import ./score { Hour, TownScore, add_up, score_town }
import ./weather { Weather, invent_scenario }

fn counsel_after_calm(at_hill: Str, at_town: Str) -> List<Advice> {
  calm = "100 ".repeat(lead_in)
  counsel(brook(), log_of(calm + at_hill, calm + at_town), town, 2)
}

test "it warns a town of a rise that's still upstream, and stands down once that has passed" {
  advice =
    counsel_after_calm("100 220 220 100 100 100 100 100 100", "100 100 100 100 220 220 100 100 100")
  expect advice.map(it => it.level.name).join(" ")
    == "normal warning warning warning warning warning warning receding normal"
  expect advice[2].evidence == Evidence {
    reading: 100,
    flood_line: 200,
    is_upstream_silent: false,
    floods_in: 2,
    crest: 220,
    is_rising: true,
  }
}

test "later readings never change earlier advice" {
  scenario = invent_scenario(each(1..=4), :wild)
  for id in scenario.river.towns() {
    whole = advice_until(scenario, 47, id, 3)
    for hour in 0..48 by 5 { expect advice_until(scenario, hour, id, 3) == whole[..=hour] }
  }
}

fn adviser_scores(number: RiverNumber, weather: Weather) -> List<TownScore> {
  scenario = invent_scenario(number, weather)
  scenario.river.towns().map(id => {
    flooded = scenario.flooded(id)
    advice = advice_until(scenario, weather.hours - 1, id, 3)
    score_town(List.filled_by(advice.size, at => Hour {
      is_flooded: flooded[at],
      level: advice[at].level,
    }))
  })
}

test "it's a worthy rival, but not a perfect one" (weather: Weather) {
  totals = add_up(List.filled_by(20, at => adviser_scores(at + 1, weather)).flatten())
  expect totals.missed_floods * 10 < totals.warned_floods
  expect totals.notice > 3 * totals.warned_floods
  expect 0 < totals.false_alarms < totals.warned_floods / 2
}
