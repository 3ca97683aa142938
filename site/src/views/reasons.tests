import ../rules/adviser { advice_until }
import ../rules/basin { RiverNumber }
import ../rules/level { Level }
import ../rules/scenario { lead_in }
import ../rules/stance { SafeRun }
import ../rules/weather { Weather, invent_scenario }

const calm = Evidence {
  reading: 100,
  has_risen: false,
  could_flood_unseen: false,
  flood_line: 200,
  is_silent_just_upstream: false,
  is_silent_anywhere_upstream: false,
  floods_in: none,
  crest: 120,
  is_expected_to_rise: false,
}

fn said(level: Level, safe_hours: Int, evidence: Evidence) -> Text {
  reason(Advice { level, safe_hours, is_held_by_rise: false, evidence }, 3)
}

expect said(:normal, 1, calm)
  == "On the readings so far, the water should stay 80 cm or more below the flood line."

expect said(:watch, 5, Evidence { ..calm, crest: 185, is_expected_to_rise: true })
  == "The water should rise to within 15 cm of the flood line."

expect said(:watch, 1, Evidence { ..calm, floods_in: 7, crest: 210, is_expected_to_rise: true })
  == "I expect a flood in about 7 hours, reaching 2.10 m."

expect said(:warning, 0, Evidence { ..calm, reading: 205, floods_in: 0, crest: 205 })
  == "The town is flooded, and the water should rise no further."

expect said(:warning, 0, Evidence {
  ..calm,
  reading: 205,
  floods_in: 0,
  crest: 230,
  is_expected_to_rise: true,
}) == "The town is flooded, and the water should reach 2.30 m."

expect said(:warning, 0, Evidence { ..calm, reading: none, floods_in: 0, crest: 205 })
  == "The gauge is silent, and I have to assume that the town is flooded."

expect said(:watch, 0, Evidence { ..calm, reading: none })
  == "The gauge is silent, so I can't count this hour as safe."

expect said(:watch, 0, Evidence { ..calm, is_silent_just_upstream: true })
  == "A gauge just upstream is silent, so I can't count this hour as safe."

expect said(:warning, 2, Evidence { ..calm, crest: 190 })
  == "Safe readings in a row: 2 of the 3 that I need to stand down."

expect said(:warning, 0, Evidence { ..calm, reading: none, floods_in: 2, crest: 230 })
  == "I expect a flood in about 2 hours, reaching 2.30 m. The gauge is silent, so the water may go higher."

test "a silence on a rise is the reason only if the estimate doesn't call for the warning too" {
  unseen = Evidence { ..calm, reading: none, could_flood_unseen: true }
  expect said(:warning, 0, Evidence { ..unseen, floods_in: each(none, some(7)) })
    == "The gauge went silent on a rising river. At that rate, the water would be at the flood line within 6 hours."
  expect said(:warning, 0, Evidence { ..unseen, floods_in: 6, crest: 230 })
    == "I expect a flood in about 6 hours, reaching 2.30 m. The gauge is silent, so the water may go higher."
}

test "a distant silence is the reason only if nothing else keeps the warning up" {
  distant = Evidence { ..calm, is_silent_anywhere_upstream: true }
  expect said(:warning, 3, Evidence { ..distant, floods_in: each(none, some(7)) })
    == "A gauge further upstream is silent, so I can't lift the warning yet."
  expect said(:warning, 2, distant)
    == "Safe readings in a row: 2 of the 3 that I need to stand down."
  expect said(:normal, 3, distant) == said(:normal, 3, calm)
}

fn said_when_held(evidence: Evidence) -> Text {
  reason(Advice { level: :watch, safe_hours: 3, is_held_by_rise: true, evidence }, 3)
}

expect said_when_held(Evidence { ..calm, has_risen: true, is_expected_to_rise: each(true, false) })
  == "The water is still rising. On the readings so far, the water should stay 80 cm or more below the flood line."

expect said_when_held(Evidence { ..calm, is_expected_to_rise: true })
  == "The water is expected to rise. On the readings so far, the water should stay 80 cm or more below the flood line."

expect said_when_held(Evidence { ..calm, reading: 198, has_risen: true, floods_in: 7, crest: 201 })
  == "The water is still rising. I expect a flood in about 7 hours, reaching 2.01 m."

// Such an estimate is only flat because a silent gauge is held where it was last heard.
test "a flood isn't said to have crested because the gauge above it has gone silent" {
  flooded = Evidence {
    ..calm,
    reading: 205,
    floods_in: 0,
    crest: 205,
    is_silent_just_upstream: true,
  }

  expect said(:warning, 0, flooded)
    == "The town is flooded. A gauge just upstream is silent, so the water may go higher."
}

test "a reason owns up to each silence at the town or just above it, and then reassures nobody" (
  river: RiverNumber,
  weather: Weather,
  safe_run: SafeRun,
) {
  set_time_limit(2m)
  scenario = invent_scenario(river, weather)
  for town in scenario.river.towns() {
    for hour, advice in advice_until(scenario, weather.hours - 1, town, safe_run) {
      samples = scenario.samples[lead_in + hour]
      is_blind = samples[town].is_silent
        or scenario.river.stations[town].inflows.any(inflow => samples[inflow].is_silent)
      text = reason(advice, safe_run)
      outlasts_run = advice.level == :warning and advice.safe_hours >= safe_run
      expect text.contains("silent") == (is_blind or outlasts_run)
      expect text.contains("further upstream") == outlasts_run
      if is_blind or outlasts_run {
        expect not text.contains("no further") and not text.contains("should stay")
        expect not text.contains("near its crest")
      }
    }
  }
}

test "a reason never contradicts the arrow on its town's card" (
  river: RiverNumber,
  weather: Weather,
  safe_run: SafeRun,
) {
  set_time_limit(2m)
  scenario = invent_scenario(river, weather)
  for town in scenario.river.towns() {
    for hour, advice in advice_until(scenario, weather.hours - 1, town, safe_run) {
      before = scenario.samples[lead_in + hour - 1][town]
      now = scenario.samples[lead_in + hour][town]
      shows_rise = not before.is_silent and not now.is_silent and now.level > before.level + 3
      text = reason(advice, safe_run)
      expect not text.contains(if shows_rise { "no further" } else { "still rising" })

      // A flood that's climbing is either said to be, or is given a higher level to come.
      if shows_rise and now.level >= scenario.river.stations[town].flood_line {
        expect ["still rising", "should reach", "may go higher"].any(it => text.contains(it))
      }
    }
  }
}
