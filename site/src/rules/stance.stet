// Turns the evidence about a town, hour after hour, into the level that the adviser gives it.
import ./level { Level }
import ./river { Reading }

pub const longest_safe_run = 6

// How many safe readings in a row the adviser needs before it lowers a level.
pub type SafeRun = Int where 1 <= it <= longest_safe_run

// The adviser warns of a flood that's this many hours off or less. Further out, it only watches.
pub const warning_lead = 6

// It also watches a town whose water should come within this many centimeters of the flood line.
pub const watch_margin = 40

// What's known of one town in one hour. `floods_in` and `crest` are estimates, up to the horizon.
// `has_risen` says that the reading is up on the hour before by more than a wobble.
// `could_flood_unseen` says that the gauge went silent on a rise that would soon reach the line.
pub data Evidence {
  reading: Reading,
  has_risen: Bool,
  could_flood_unseen: Bool,
  flood_line: Int,
  is_silent_just_upstream: Bool,
  is_silent_anywhere_upstream: Bool,
  floods_in: Int?,
  crest: Int,
  is_expected_to_rise: Bool,
}

// `safe_hours` counts the safe readings in a row, up to and including this hour's.
// `is_held_by_rise` marks a watch that would have been receding, or lowered to normal, if the town
// weren't rising.
pub data Advice { level: Level, safe_hours: Int, is_held_by_rise: Bool, evidence: Evidence }

pub fn Evidence.is_blind(self) -> Bool { @reading is none or @is_silent_just_upstream }

pub fn Evidence.is_flooded(self) -> Bool { @reading is some(level) and level >= @flood_line }

pub fn Evidence.is_flood_near(self) -> Bool {
  @is_flooded() or (@floods_in is some(hours) and hours <= warning_lead)
}

pub fn Evidence.calls_for_warning(self) -> Bool { @is_flood_near() or @could_flood_unseen }

pub fn Evidence.is_flood_in_sight(self) -> Bool { @floods_in is not none }

pub fn Evidence.is_close(self) -> Bool { @crest >= @flood_line - watch_margin }

pub fn Evidence.is_rising(self) -> Bool { @has_risen or @is_expected_to_rise }

pub fn Evidence.is_safe(self) -> Bool {
  claim if result {
    @reading is some(level) and level < @flood_line and not @is_silent_just_upstream
  }

  not @is_blind() and not @calls_for_warning()
}

// The level that this hour's evidence asks for by itself.
fn wanted_level(current: Level, evidence: Evidence) -> Level {
  if evidence.calls_for_warning() { return :warning }
  if current == :warning and evidence.is_silent_anywhere_upstream { return :warning }
  if evidence.is_blind() or evidence.is_flood_in_sight() { return :watch }
  if evidence.is_close() and evidence.is_expected_to_rise { return :watch }
  match current {
    :warning => :receding
    :watch | :receding if evidence.is_close() => current
    else => :normal
  }
}

// Raising a level takes one reading, but lowering it takes a whole run of safe ones.
fn next_advice(current: Level, safe_before: Int, evidence: Evidence, safe_run: SafeRun) -> Advice {
  safe_hours = if evidence.is_safe() { safe_before + 1 } else { 0 }
  wanted = wanted_level(current, evidence)
  is_too_soon = wanted.urgency < current.urgency and safe_hours < safe_run
  level = if is_too_soon { current } else { wanted }

  // The worst hasn't passed while the water is rising, however far it is from the flood line.
  is_held_by_rise = match level {
    :receding => evidence.is_rising()
    :normal => current != :normal and evidence.has_risen
    :watch | :warning => false
  }

  Advice {
    level: if is_held_by_rise { :watch } else { level },
    safe_hours,
    is_held_by_rise,
    evidence,
  }
}

// Whether a level that's lowered in this hour has had its run of safe readings.
pub spec fn waits_for_safe_run(advice: [Advice], hour: Int, safe_run: Int) -> Bool {
  if hour > 0 and advice[hour].level.urgency < advice[hour - 1].level.urgency {
    hour + 1 >= safe_run
      and every at in hour + 1 - safe_run..=hour { advice[at].evidence.is_safe() }
  }
}

// Whether each hour's advice comes from its own evidence and the advice of the hour before.
pub spec fn is_given_in_turn(advice: [Advice], safe_run: SafeRun) -> Bool {
  every hour, given in advice {
    given
      == if hour == 0 {
        next_advice(:normal, 0, given.evidence, safe_run)
      } else {
        next_advice(advice[hour - 1].level, advice[hour - 1].safe_hours, given.evidence, safe_run)
      }
  }
}

// Two lists of advice agree for as long as their evidence does.
pub proof fn same_evidence_gives_same_advice(
  a: [Advice],
  b: [Advice],
  safe_run: SafeRun,
  hours: Int,
) {
  require 0 <= hours <= min(a.size, b.size)
  require is_given_in_turn(a, safe_run) and is_given_in_turn(b, safe_run)
  require every hour in 0..hours { a[hour].evidence == b[hour].evidence }
  claim every hour in 0..hours { a[hour] == b[hour] }

  if hours > 0 { same_evidence_gives_same_advice(a, b, safe_run, hours - 1) }
}

// The advice for each hour of evidence. Its claims are `counsel`'s rules 2 to 6, for any evidence
// at all, where those in adviser.stet are about the readings that it came from.
pub fn advise(hours: [Evidence], safe_run: SafeRun) -> List<Advice> {
  claim result.size == hours.size
    and every hour, advice in result { advice.evidence == hours[hour] }

  // Rule 2. A town is never told that all is well while the adviser can't see.
  claim every advice in result {
    if advice.evidence.is_blind() { advice.level is :watch | :warning }
  }

  // Rule 3. A level is only lowered after the chosen run of safe readings.
  claim every hour in 0..result.size { waits_for_safe_run(result, hour, safe_run) }

  // Rule 4. A town is warned in just the hours that call for it, and then until it has its run of
  // safe readings and no gauge upstream is silent.
  claim every hour, advice in result {
    was_warned = hour > 0 and result[hour - 1].level == :warning
    has_safe_run = hour + 1 >= safe_run
      and every at in hour + 1 - safe_run..=hour { hours[at].is_safe() }
    is_kept = was_warned and (not has_safe_run or hours[hour].is_silent_anywhere_upstream)
    (advice.level == :warning) == (hours[hour].calls_for_warning() or is_kept)
  }

  // Rule 5. A flood in sight, or water that's close and expected to rise, is at least watched, and
  // nothing is raised without cause.
  claim every hour, evidence in hours {
    if evidence.floods_in is not none
        or (evidence.crest >= evidence.flood_line - watch_margin and evidence.is_expected_to_rise) {
      result[hour].level is :watch | :warning
    } else if evidence.is_safe() and (hour == 0 or result[hour - 1].level == :normal) {
      result[hour].level == :normal
    }
  }

  // After a full run, with the line far off, a town that wasn't under warning is at normal, unless
  // that would lower it while it's seen to rise.
  claim every hour in max(safe_run - 1, 1)..result.size {
    if (every at in hour + 1 - safe_run..=hour { hours[at].is_safe() })
        and hours[hour].floods_in is none
        and hours[hour].crest < hours[hour].flood_line - watch_margin
        and result[hour - 1].level != :warning {
      is_held = result[hour - 1].level != :normal and hours[hour].has_risen
      result[hour].level == if is_held { Level.watch } else { Level.normal }
    }
  }

  // Rule 6. A rising town is never told that the worst has passed.
  claim every advice in result {
    if advice.evidence.is_rising() { advice.level != :receding }
  }

  // When a warning ends, the town is on watch if it's rising or another flood is in sight, and is
  // otherwise receding.
  claim every hour in 1..result.size {
    if result[hour - 1].level == :warning and result[hour].level != :warning {
      is_at_risk = hours[hour].is_rising() or hours[hour].floods_in is not none
      result[hour].level == if is_at_risk { Level.watch } else { Level.receding }
    }
  }

  // No town is lowered to normal while it's seen to rise.
  claim every hour in 1..result.size {
    if result[hour - 1].level != :normal and hours[hour].has_risen {
      result[hour].level is :watch | :warning
    }
  }

  // This is no rule, but a step that `same_evidence_gives_same_advice` needs.
  claim is_given_in_turn(result, safe_run)

  var given = List<Advice>(), level = Level.normal, safe_hours = 0
  for now, evidence in hours {
    invariant given.size == now and 0 <= safe_hours <= now
    invariant level == if now > 0 { given[now - 1].level } else { Level.normal }
    invariant safe_hours == if now > 0 { given[now - 1].safe_hours } else { 0 }
    invariant every at in now - safe_hours..now { hours[at].is_safe() }
    invariant safe_hours == now or not hours[now - safe_hours - 1].is_safe()

    advice = next_advice(level, safe_hours, evidence, safe_run)
    (level, safe_hours) = (advice.level, advice.safe_hours)
    given.push(advice)
  }

  given
}
