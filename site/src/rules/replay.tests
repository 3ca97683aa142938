import ./level { Level }
import ./weather { invent_scenario }

test "each hour's replay is the board of that hour, with the adviser shown" {
  set_time_limit(2m)
  alone = Settings { river: 53, weather: :wild, safe_run: 2, shows_advice: false }
  scenario = invent_scenario(alone.river, alone.weather)
  towns = scenario.river.towns()
  var shift = Shift(alone), boards = List<List<Level>>()
  while not shift.is_over() {
    shift.move(towns[shift.hour % 6], Level.all[shift.hour * shift.hour / 5 % 4])
    boards.push(towns.map(town => shift.level(town)))
    shift.advance(shift.hour)
  }

  review = review_shift(scenario, shift)
  for hour, levels in boards {
    replay = replay_at(scenario, shift, hour)
    expect replay.now.log == situation_at(scenario, alone, hour).log
    expect towns.map(town => replay.shift.level(town)) == levels
    expect towns.map(town => replay.now.advice[town].level)
      == review.towns.map(town => town.adviser.levels[hour])
  }
}
