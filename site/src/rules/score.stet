// Scores a forecaster's levels against what the river really did. The trainee and the adviser are
// both scored here, by the same rules.
import ./level { Level }
import ./spans { Span, final_run, is_whole_run, numbers, runs }

// A town can't use more notice than this. Without a limit, warning everyone at once would win.
pub const most_notice = 8

// A move that's turned back within this many hours is a needless reversal.
pub const reversal_window = 4

// One hour at one town. `level` was issued after that hour's reading, and held until the next.
pub data Hour { is_flooded: Bool, level: Level }

// A flood with no notice was missed.
pub data Flood { span: Span, notice: Int }

pub data TownScore {
  floods: List<Flood>,
  false_alarms: List<Span>,
  reversals: List<Int>,
  unwarned_hours: Int,
  idle_hours: Int,
}

pub data Totals {
  notice: Int,
  warned_floods: Int,
  missed_floods: Int,
  false_alarms: Int,
  reversals: Int,
  unwarned_hours: Int,
  idle_hours: Int,
}

fn is_dry_warning(hour: Hour) -> Bool { hour.level == :warning and not hour.is_flooded }

// Only dry hours count, so notice never reaches back into an earlier flood.
fn notice_before(hours: [Hour], start: Int) -> Int {
  require 0 <= start <= hours.size
  claim 0 <= result <= min(start, most_notice)
  claim every at in start - result..start { is_dry_warning(hours[at]) }
  claim result == min(start, most_notice) or not is_dry_warning(hours[start - result - 1])

  min(final_run(hours[..start].map(is_dry_warning)), most_notice)
}

fn find_floods(hours: [Hour]) -> List<Flood> {
  runs(hours.map(hour => hour.is_flooded))
    .map(span => Flood { span, notice: notice_before(hours, span.start) })
}

// A warning is still in force for the reading after its last hour, so a flood then bears it out.
fn is_borne_out(warning: Span, hours: [Hour]) -> Bool {
  hours[warning.start..min(warning.end + 1, hours.size)].any(hour => hour.is_flooded)
}

fn find_false_alarms(hours: [Hour]) -> List<Span> {
  runs(hours.map(hour => hour.level == :warning)).filter(span => not is_borne_out(span, hours))
}

// How far the town was moved up in this hour. Every town begins at normal.
fn move_at(hours: [Hour], at: Int) -> Int {
  before = if at == 0 { Level.normal } else { hours[at - 1].level }
  hours[at].level.urgency - before.urgency
}

// Standing down after a flood is never needless, however short the flood was.
fn is_reversal(hours: [Hour], at: Int) -> Bool {
  recent = numbers(max(at - reversal_window, 0), at)
  last_move = recent.last_where(earlier => move_at(hours, earlier) != 0) else return false
  if move_at(hours, at) * move_at(hours, last_move) >= 0 { return false }
  move_at(hours, at) > 0 or not hours[last_move..=at].any(hour => hour.is_flooded)
}

pub fn score_town(hours: [Hour]) -> TownScore {
  // Each flood is scored exactly once: every flooded hour is in one scored flood, no dry hour is in
  // any, and no flood is split in two.
  claim every at in 0..hours.size {
    result.floods.count(flood => flood.span.covers(at)) == if hours[at].is_flooded { 1 } else { 0 }
  }

  claim every flood in result.floods { is_whole_run(flood.span, hours.map(it => it.is_flooded)) }

  // Nobody is credited with notice that the town didn't get, or blamed for a flood they warned of.
  claim every flood in result.floods {
    start = flood.span.start
    0 <= flood.notice <= min(start, most_notice)
      and (every at in start - flood.notice..start { hours[at].level == :warning })
      and (flood.notice > 0) == (start > 0 and hours[start - 1].level == :warning)
  }

  // A warning that stood during a flood is never called a false alarm.
  claim every alarm in result.false_alarms {
    every at in alarm.start..alarm.end { hours[at].level == :warning and not hours[at].is_flooded }
  }

  floods = find_floods(hours)
  TownScore {
    false_alarms: find_false_alarms(hours),
    reversals: numbers(0, hours.size).filter(at => is_reversal(hours, at)),
    unwarned_hours: hours.count(hour => hour.is_flooded and hour.level != :warning),
    idle_hours: hours.count(is_dry_warning) - floods.sum(flood => flood.notice),
    floods,
  }
}

pub fn add_up(towns: [TownScore]) -> Totals {
  // Every flood counts as warned or as missed, and never as both.
  claim result.warned_floods + result.missed_floods == towns.flat_map(town => town.floods).size

  floods = towns.flat_map(town => town.floods)
  Totals {
    notice: floods.sum(flood => flood.notice),
    warned_floods: floods.count(flood => flood.notice > 0),
    missed_floods: floods.count(flood => flood.notice <= 0),
    false_alarms: towns.sum(town => town.false_alarms.size),
    reversals: towns.sum(town => town.reversals.size),
    unwarned_hours: towns.sum(town => town.unwarned_hours),
    idle_hours: towns.sum(town => town.idle_hours),
  }
}
