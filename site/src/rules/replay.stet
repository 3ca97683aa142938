// Goes back to one hour of a finished shift.
import ./adviser { advice_until, look_alike }
import ./forecast { horizon }
import ./review { review_shift }
import ./scenario { Scenario, lead_in }
import ./shift { Settings, Shift }
import ./situation { Situation, board_has_only_what_is_revealed, situation_at }

// What the board had in that hour, and the trainee's levels as far as then.
pub data Replay { now: Situation, shift: Shift }

pub fn replay_at(scenario: Scenario, shift: Shift, hour: Int) -> Replay {
  // It's the board of that hour, with the adviser in view even if the trainee worked alone.
  claim result.now
    == situation_at(scenario, Settings { ..shift.settings, shows_advice: true }, hour)
  claim result.now.hour == hour and result.now.log == scenario.revealed(hour)
  claim every town in scenario.river.towns() {
    result.now.advice.has(town) and result.now.forecasts.has(town)
  }

  claim every town, advice in result.now.advice {
    advice_until(scenario, hour, town, shift.settings.safe_run) returns _
      and advice_until(scenario, hour, town, shift.settings.safe_run).last() == advice
  }

  // Each town is at the level that was issued in that hour, and no later move can be read from it.
  claim every town: Int { result.shift.level(town) == shift.level_at(town, hour) }
  claim every town: Int {
    every at: Int {
      result.shift.level_at(town, at) == shift.level_at(town, min(at, hour))
    }
  }

  Replay {
    now: situation_at(scenario, Settings { ..shift.settings, shows_advice: true }, hour),
    shift: shift.rewound_to(hour),
  }
}

// Nothing that came later, or that a silent gauge hid, makes any difference to a replay.
pub proof fn replay_has_only_what_was_known(a: Scenario, b: Scenario, shift: Shift, hour: Int) {
  require 0 <= hour < min(a.samples.size, b.samples.size) - lead_in
  require look_alike(a, b, hour)
  require replay_at(a, shift, hour) returns _ and replay_at(b, shift, hour) returns _
  claim replay_at(a, shift, hour) == replay_at(b, shift, hour)

  board_has_only_what_is_revealed(a, b, Settings { ..shift.settings, shows_advice: true }, hour)
}

// A replay never contradicts the timelines that it's opened from.
pub proof fn replay_shows_what_was_scored(scenario: Scenario, shift: Shift, hour: Int) {
  require 0 <= hour < scenario.samples.size - lead_in
  require review_shift(scenario, shift) returns _ and replay_at(scenario, shift, hour) returns _
  claim every at, id in scenario.river.towns() {
    (town, replay) = (review_shift(scenario, shift).towns[at], replay_at(scenario, shift, hour))
    replay.shift.level(id) == town.trainee.levels[hour]
      and replay.now.advice.get(id)?.level == town.adviser.levels[hour]
  }
}

// A station's real level in each hour that a chart covers, from `lead_in` hours before this one.
// It's kept out of the Replay, so that only what asks for it can show it.
pub fn real_water(scenario: Scenario, id: Int, hour: Int) -> List<Int> {
  require 0 <= hour < scenario.samples.size - lead_in

  // It runs through any silence, and on for 8 hours or to the end of the shift.
  spec hours_left = scenario.samples.size - lead_in - 1 - hour
  claim result.size == lead_in + 1 + min(8, hours_left)
  claim every at, level in result { level == scenario.samples[hour + at][id].level }

  end = min(lead_in + hour + horizon + 1, scenario.samples.size)
  scenario.samples[hour..end].map(row => row[id].level)
}
