import ./basin { RiverNumber }
import ./helpers { brook, log_of, town }
import ./level { Level }
import ./score { Hour, TownScore, add_up, score_town }
import ./spans { Span }
import ./weather { Weather, invent_scenario }

fn counsel_after_calm(at_hill: Str, at_town: Str) -> List<Advice> {
  calm = "100 ".repeat(lead_in)
  counsel(brook(), log_of(calm + at_hill, calm + at_town), town, 2)
}

test "it warns a town of a rise that's still upstream, and stands down once that has passed" {
  advice =
    counsel_after_calm("100 220 220 100 100 100 100 100 100", "100 100 100 100 220 220 100 100 100")
  expect advice.map(it => it.level.name).join(" ")
    == "normal warning warning warning warning warning warning receding normal"
  expect advice[2].evidence == Evidence {
    reading: 100,
    has_risen: false,
    could_flood_unseen: false,
    flood_line: 200,
    is_silent_just_upstream: false,
    is_silent_anywhere_upstream: false,
    floods_in: 2,
    crest: 220,
    is_expected_to_rise: true,
  }
}

test "later readings never change earlier advice" {
  scenario = invent_scenario(each(1..=4), :wild)
  for id in scenario.river.towns() {
    whole = advice_until(scenario, 47, id, 3)
    for hour in 0..48 by 5 { expect advice_until(scenario, hour, id, 3) == whole[..=hour] }
  }
}

fn id_of(scenario: Scenario, name: Str) -> Int {
  scenario.river.stations.find_where(it => it.name == name) else panic("there's no such town")
}

// A town's reading and advice in one hour of an exercise. Hour 0 is Monday at 06:00.
fn advised(
  number: RiverNumber,
  weather: Weather,
  safe_run: SafeRun,
  name: Str,
  hour: Int,
) -> (Int?, Level) {
  scenario = invent_scenario(number, weather)
  advice = advice_until(scenario, hour, id_of(scenario, name), safe_run)[hour]
  (advice.evidence.reading, advice.level)
}

test "a town that has risen goes from warning to watch, though its estimate goes no higher" {
  expect advised(4, :single, 3, "Penny", 10) == (267, :watch)
  expect advised(4, :single, 3, "Penny", 11).1 == :watch
  expect advised(4, :single, 3, "Penny", 12).1 == :normal
}

test "a town that's up 3 cm may be receding, but one that's up 4 may not" {
  expect advised(39, :twin, 3, "Penny", 23).0 == 344
  expect advised(39, :twin, 3, "Penny", 24) == (347, :receding)
  expect advised(9, :twin, 3, "Penny", 12).0 == 312
  expect advised(9, :twin, 3, "Penny", 13) == (316, :watch)
}

test "a receding town goes back on watch when it rises again" {
  expect advised(216, :twin, 3, "Upwell", 12) == (303, :receding)
  expect advised(216, :twin, 3, "Upwell", 13) == (311, :watch)
}

test "just after a silence, only the estimate says whether a town is rising" {
  expect advised(3, :wild, 1, "Ashford", 10).0 is none
  expect advised(3, :wild, 1, "Ashford", 11) == (216, :receding)
  expect advised(24, :single, 1, "Norwick", 11).0 is none
  expect advised(24, :single, 1, "Norwick", 12) == (218, :watch)
}

test "a town that's falling, and should go no higher, is receding" {
  expect advised(1, :single, 3, "Selwyn", 14) == (194, :receding)
}

// Both have just dipped below their lines, and are estimated to be back at them in 7 hours.
test "a town that's expected to flood again isn't receding, though it has only 2 cm to rise" {
  expect advised(226, :wild, 1, "Holt", 15) == (248, :watch)

  // Black Fell, far upstream, is silent.
  expect advised(991, :wild, 1, "Bramwell", 26) == (289, :warning)
}

// A town's levels from one hour through another, with 3 safe readings.
fn levels_given(scenario: Scenario, name: Str, from: Int, to: Int) -> Text {
  advice_until(scenario, to, id_of(scenario, name), 3)[from..].map(it => it.level.name).join(" ")
}

fn adviser_score(scenario: Scenario, id: Int) -> TownScore {
  flooded = scenario.flooded(id)
  advice = advice_until(scenario, flooded.size - 1, id, 3)
  score_town(List.filled_by(advice.size, at => Hour {
    is_flooded: flooded[at],
    level: advice[at].level,
  }))
}

// Wexley reads 127 and then 159 in hour 8, is silent in hours 9 to 12, and floods at 280.
test "a town that goes silent on a steep rise is warned before it floods" {
  scenario = invent_scenario(53, :wild)
  expect levels_given(scenario, "Wexley", 8, 16) == "watch " + "warning ".repeat(7) + "receding"
  flood = adviser_score(scenario, id_of(scenario, "Wexley")).floods[0]
  expect flood.span.start == 10 and flood.notice == 1
}

// Yarnton reads 314 and then 318 in hour 24, and is silent in hours 25 to 28. That rise carries to
// 346 from hour 25, and to just its line of 350 from hour 26.
test "a slow rise is carried further in each silent hour, until it reaches the line" {
  scenario = invent_scenario(54, :twin)
  expect levels_given(scenario, "Yarnton", 25, 31) == "watch " + "warning ".repeat(5) + "receding"
  alarms = adviser_score(scenario, id_of(scenario, "Yarnton")).false_alarms
  expect alarms.has(Span { start: 26, end: 31 })
}

// Thorpe reads 322 and then 325 in hour 13, and floods at 330.
test "a rise of 3 cm isn't carried into a silence" {
  expect levels_given(invent_scenario(108, :wild), "Thorpe", 14, 15) == "watch watch"
}

fn carries(at_town: Str) -> Bool { carries_to_line(brook(), log_of(at_town, at_town), town) }

test "a rise is only carried from two readings in a row, into the silence that follows them" {
  expect carries("110 120 ? ?") and not carries("109 119 ? ?")
  expect not carries("100 190")
  expect not carries("100 ? 190 ?")
  expect not carries("100 190 ? 190 190 ?")
  expect not carries("? ?")
}

// Fenwick's run is full in hour 19, but Grey Scar, three gauges up, is silent in hours 19 to 21.
test "a warning stays up while a gauge far upstream is silent" {
  expect levels_given(invent_scenario(2, :single), "Fenwick", 18, 23)
    == "warning ".repeat(4) + "receding normal"
}

// Rushden is up 16 cm in hour 7, and floods in hour 10.
test "a town on watch isn't lowered to normal while it climbs" {
  scenario = invent_scenario(2, :single)
  expect levels_given(scenario, "Rushden", 2, 10) == "normal " + "watch ".repeat(7) + "warning"
  expect adviser_score(scenario, id_of(scenario, "Rushden")).reversals == []
}

fn adviser_scores(number: RiverNumber, weather: Weather) -> List<TownScore> {
  scenario = invent_scenario(number, weather)
  scenario.river.towns().map(id => adviser_score(scenario, id))
}

test "it's a worthy rival, but not a perfect one" (weather: Weather) {
  totals = add_up(List.filled_by(20, at => adviser_scores(at + 1, weather)).flatten())
  expect totals.missed_floods * 10 < totals.warned_floods()
  expect totals.notice > 3 * totals.warned_floods()
  expect 0 < totals.false_alarms < totals.warned_floods() / 2
}
