// Looks back over a finished shift, and scores the trainee and the adviser against the real river.
import ./adviser { advice_until, hindsight_changes_no_advice, is_evidence_of, is_rising }
import ./level { Level }
import ./river { Station }
import ./scenario { Scenario, lead_in }
import ./score { Hour, Totals, TownScore, add_up, score_town }
import ./shift { Shift }
import ./spans { is_whole_run }
import ./stance { Evidence, SafeRun, advise }

// The level that one forecaster gave a town in each hour, and how that turned out.
pub data Calls { levels: List<Level>, score: TownScore }

pub data TownReview {
  id: Int,
  station: Station,
  water: List<Int>,
  is_silent: List<Bool>,
  evidence: List<Evidence>,
  trainee: Calls,
  adviser: Calls,
}

pub data Review { towns: List<TownReview>, trainee: Totals, adviser: Totals }

// Whether each hour of real flooding is in exactly one scored flood and no other hour is in any,
// with no flood split in two and none made up.
spec fn scores_each_flood_once(calls: Calls, water: [Int], flood_line: Int) -> Bool {
  floods = calls.score.floods
  is_flooded = water.map(level => level >= flood_line)
  (every flood in floods { is_whole_run(flood.span, is_flooded) }) and every hour in 0..water.size {
    floods.count(flood => flood.span.covers(hour)) == if is_flooded[hour] { 1 } else { 0 }
  }
}

// Whether the score is of the levels beside it, against this water.
spec fn scores_its_levels(calls: Calls, water: [Int], flood_line: Int) -> Bool {
  calls.levels.size == water.size
    and hours_of(calls.levels, water, flood_line) returns _
    and score_town(hours_of(calls.levels, water, flood_line)) returns _
    and calls.score == score_town(hours_of(calls.levels, water, flood_line))
}

// Whether each forecaster answers for the level that they gave in each hour, at the time.
spec fn replays(town: TownReview, scenario: Scenario, shift: Shift, id: Int) -> Bool {
  (every hour, level in town.trainee.levels { level == shift.level_at(id, hour) })
    and every hour, level in town.adviser.levels {
      if advice_until(scenario, hour, id, shift.settings.safe_run) returns given {
        given.last()?.level == level
      }
    }
}

// Whether the evidence that's kept is what the adviser had, and leads to the levels that it gave.
spec fn keeps_the_evidence(
  town: TownReview,
  scenario: Scenario,
  safe_run: SafeRun,
  id: Int,
) -> Bool {
  is_evidence_of(town.evidence, scenario.river, scenario.revealed(town.water.size - 1), id)
    and advise(town.evidence, safe_run) returns _
    and town.adviser.levels == advise(town.evidence, safe_run).map(advice => advice.level)
}

// Whether no warning is lifted in an hour when the town is really under water.
spec fn holds_through_floods(levels: [Level], water: [Int], flood_line: Int) -> Bool {
  every hour in 1..levels.size {
    if levels[hour - 1] == :warning and water[hour] >= flood_line { levels[hour] == :warning }
  }
}

spec fn abandons_none(calls: Calls) -> Bool {
  every flood in calls.score.floods { flood.outcome() is not :abandoned(_) }
}

fn hours_of(levels: [Level], water: [Int], flood_line: Int) -> List<Hour> {
  require levels.size == water.size
  claim result.map(hour => hour.level) == levels
  claim result.map(hour => hour.is_flooded) == water.map(level => level >= flood_line)

  List.filled_by(water.size, at => Hour { is_flooded: water[at] >= flood_line, level: levels[at] })
}

fn judge(levels: [Level], water: [Int], flood_line: Int) -> Calls {
  claim result.levels == levels and scores_its_levels(result, water, flood_line)
  claim scores_each_flood_once(result, water, flood_line)
  claim if holds_through_floods(levels, water, flood_line) { abandons_none(result) }

  Calls { levels, score: score_town(hours_of(levels, water, flood_line)) }
}

fn review_town(scenario: Scenario, shift: Shift, id: Int) -> TownReview {
  claim result.id == id
  claim result.station == scenario.river.stations[id] and result.water == scenario.levels(id)
  claim scores_each_flood_once(result.trainee, result.water, result.station.flood_line)
  claim scores_each_flood_once(result.adviser, result.water, result.station.flood_line)
  claim scores_its_levels(result.trainee, result.water, result.station.flood_line)
  claim scores_its_levels(result.adviser, result.water, result.station.flood_line)
  claim replays(result, scenario, shift, id)
  claim keeps_the_evidence(result, scenario, shift.settings.safe_run, id)

  // The debrief never has the adviser call a town receding in an hour when it was rising.
  claim every hour, level in result.adviser.levels {
    log = scenario.revealed(result.water.size - 1)
    if level == :receding { not is_rising(scenario.river, log[..=lead_in + hour], id) }
  }

  // The adviser never abandons a flood, even one that a silent gauge hides.
  claim abandons_none(result.adviser)

  station = scenario.river.stations[id]
  water = scenario.levels(id)
  issued = List.filled_by(water.size, hour => shift.level_at(id, hour))
  advice = advice_until(scenario, water.size - 1, id, shift.settings.safe_run)
  prove every hour in 0..water.size {
    if advice_until(scenario, hour, id, shift.settings.safe_run) returns given {
      given.last() == advice[hour]
    }
  } by {
    hindsight_changes_no_advice(scenario, hour, water.size - 1, id, shift.settings.safe_run)
  }

  prove holds_through_floods(advice.map(it => it.level), water, station.flood_line)

  TownReview {
    is_silent: scenario.samples[lead_in..].map(row => row[id].is_silent),
    evidence: advice.map(it => it.evidence),
    trainee: judge(issued, water, station.flood_line),
    adviser: judge(advice.map(it => it.level), water, station.flood_line),
    id,
    station,
    water,
  }
}

pub fn review_shift(scenario: Scenario, shift: Shift) -> Review {
  // Each town is reviewed once, and both forecasters answer for each of its floods once.
  claim result.towns.size == scenario.river.towns().size
  claim every at, id in scenario.river.towns() {
    town = result.towns[at]
    town.water == scenario.levels(id)
      and scores_each_flood_once(town.trainee, town.water, scenario.river.stations[id].flood_line)
      and scores_each_flood_once(town.adviser, town.water, scenario.river.stations[id].flood_line)
  }

  // The table of floods pairs the two forecasters' notice by position.
  claim every town in result.towns {
    town.trainee.score.floods.map(flood => flood.span)
      == town.adviser.score.floods.map(flood => flood.span)
  }

  // What's scored is what each of them said at the time.
  claim every at, id in scenario.river.towns() {
    town = result.towns[at]
    town.id == id
      and town.station == scenario.river.stations[id]
      and replays(town, scenario, shift, id)
      and keeps_the_evidence(town, scenario, shift.settings.safe_run, id)
      and scores_its_levels(town.trainee, town.water, town.station.flood_line)
      and scores_its_levels(town.adviser, town.water, town.station.flood_line)
  }

  // Each gets the totals of their own scores.
  claim result.trainee == add_up(result.towns.map(town => town.trainee.score))
  claim result.adviser == add_up(result.towns.map(town => town.adviser.score))

  // The totals count each of those floods once, as covered, abandoned or missed.
  claim result.trainee.covered_floods
      + result.trainee.abandoned_floods
      + result.trainee.missed_floods
    == result.towns.map(town => town.trainee.score).flat_map(score => score.floods).size
  claim result.adviser.covered_floods
      + result.adviser.abandoned_floods
      + result.adviser.missed_floods
    == result.towns.map(town => town.adviser.score).flat_map(score => score.floods).size

  // The adviser abandons none of them.
  claim result.adviser.abandoned_floods == 0

  towns = scenario.river.towns().map(id => review_town(scenario, shift, id))
  prove every flood in towns.map(town => town.adviser.score).flat_map(score => score.floods) {
    flood.notice < 1 or flood.first_unwarned is none
  }

  Review {
    trainee: add_up(towns.map(town => town.trainee.score)),
    adviser: add_up(towns.map(town => town.adviser.score)),
    towns,
  }
}

fn TownReview.score_with(self, safe_run: SafeRun) -> TownScore {
  judge(advise(@evidence, safe_run).map(advice => advice.level), @water, @station.flood_line).score
}

// How the adviser would have done in the same shift if it had waited for another run.
pub fn Review.adviser_with(self, safe_run: SafeRun) -> Totals {
  add_up(@towns.map(town => town.score_with(safe_run)))
}

// Each row of "What patience costs" has just the totals that the adviser gets in a shift for which
// that run was chosen.
pub proof fn another_run_is_scored_as_if_chosen(scenario: Scenario, shift: Shift, other: Shift) {
  require review_shift(scenario, shift) returns _ and review_shift(scenario, other) returns _
  require review_shift(scenario, shift).adviser_with(other.settings.safe_run) returns _
  claim review_shift(scenario, shift).adviser_with(other.settings.safe_run)
    == review_shift(scenario, other).adviser

  (review, wanted) = (review_shift(scenario, shift), review_shift(scenario, other))
  safe_run = other.settings.safe_run
  prove every at, _ in scenario.river.towns() {
    review.towns[at].evidence == wanted.towns[at].evidence
  }

  prove every at, _ in scenario.river.towns() {
    review.towns[at].score_with(safe_run) == wanted.towns[at].adviser.score
  }

  prove review.towns.map(town => town.score_with(safe_run))
    == wanted.towns.map(town => town.adviser.score)
}

// A score depends on the levels alone, so an attempt that was worked again from another scores just
// as the same levels would if they'd been worked straight through.
pub proof fn same_levels_score_the_same(scenario: Scenario, shift: Shift, other: Shift) {
  require review_shift(scenario, shift) returns _ and review_shift(scenario, other) returns _
  require shift.settings == other.settings
  require every id in scenario.river.towns() {
    every hour in 0..scenario.samples.size - lead_in {
      shift.level_at(id, hour) == other.level_at(id, hour)
    }
  }

  claim every at, town in review_shift(scenario, shift).towns {
    twin = review_shift(scenario, other).towns[at]
    town.trainee == twin.trainee and town.adviser == twin.adviser
  }

  claim review_shift(scenario, shift).trainee == review_shift(scenario, other).trainee
  claim review_shift(scenario, shift).adviser == review_shift(scenario, other).adviser

  (review, wanted) = (review_shift(scenario, shift), review_shift(scenario, other))
  prove every at, _ in scenario.river.towns() {
    review.towns[at].trainee.levels == wanted.towns[at].trainee.levels
  }

  prove every at, _ in scenario.river.towns() {
    review.towns[at].evidence == wanted.towns[at].evidence
  }

  prove review.towns.map(town => town.trainee.score) == wanted.towns.map(town => town.trainee.score)
  prove review.towns.map(town => town.adviser.score) == wanted.towns.map(town => town.adviser.score)
}
