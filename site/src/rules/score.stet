// Scores a forecaster's levels against what the river really did. The trainee and the adviser are
// both scored here, by the same rules.
import fields
import ./level { Level }
import ./spans { Span, are_in_order, final_run, is_whole_run, numbers, runs }

// A town can't use more notice than this. Without a limit, warning everyone at once would win.
pub const most_notice = 8

// A move that's turned back within this many hours is a needless reversal.
pub const reversal_window = 4

// One hour at one town. `level` was issued after that hour's reading, and held until the next.
pub data Hour { is_flooded: Bool, level: Level }

// `first_unwarned` is the first of the flood's hours that had no warning, if there was one.
pub data Flood { span: Span, notice: Int, first_unwarned: Int? }

// A flood with no notice was missed. One that had notice was either abandoned, in the hour that its
// warning was first lifted, or covered by a warning throughout.
pub type Outcome = missed | abandoned(hour: Int) | covered

pub data TownScore {
  floods: List<Flood>,
  false_alarms: List<Span>,
  reversals: List<Int>,
  unwarned_hours: Int,
  idle_hours: Int,
}

pub data Totals {
  notice: Int,
  covered_floods: Int,
  abandoned_floods: Int,
  missed_floods: Int,
  false_alarms: Int,
  reversals: Int,
  unwarned_hours: Int,
  idle_hours: Int,
}

pub Totals is fields.Fields

pub fn Flood.outcome(self) -> Outcome {
  if @notice <= 0 { return :missed }
  if @first_unwarned is some(hour) { :abandoned(hour) } else { :covered }
}

// The floods that had notice, whatever came after.
pub fn Totals.warned_floods(self) -> Int { @covered_floods + @abandoned_floods }

fn is_dry_warning(hour: Hour) -> Bool { hour.level == :warning and not hour.is_flooded }

// Only dry hours count, so notice never reaches back into an earlier flood.
fn notice_before(hours: [Hour], start: Int) -> Int {
  require 0 <= start <= hours.size
  claim 0 <= result <= min(start, most_notice)
  claim every at in start - result..start { is_dry_warning(hours[at]) }
  claim result == min(start, most_notice) or not is_dry_warning(hours[start - result - 1])

  min(final_run(hours[..start].map(is_dry_warning)), most_notice)
}

fn first_unwarned(hours: [Hour], flood: Span) -> Int? {
  flood.start + try hours[flood.start..flood.end].find_where(hour => hour.level != :warning)
}

fn find_floods(hours: [Hour]) -> List<Flood> {
  runs(hours.map(hour => hour.is_flooded)).map(span => Flood {
    span,
    notice: notice_before(hours, span.start),
    first_unwarned: first_unwarned(hours, span),
  })
}

// A warning is still in force for the reading after its last hour, so a flood then bears it out.
fn is_borne_out(warning: Span, hours: [Hour]) -> Bool {
  hours[warning.start..min(warning.end + 1, hours.size)].any(hour => hour.is_flooded)
}

fn find_false_alarms(hours: [Hour]) -> List<Span> {
  runs(hours.map(hour => hour.level == :warning)).filter(span => not is_borne_out(span, hours))
}

// How far the town was moved up in this hour. Every town begins at normal.
fn move_at(hours: [Hour], at: Int) -> Int {
  before = if at == 0 { Level.normal } else { hours[at - 1].level }
  hours[at].level.urgency - before.urgency
}

// Standing down after a flood is never needless, however short the flood was.
fn is_reversal(hours: [Hour], at: Int) -> Bool {
  require 0 <= at < hours.size
  claim result == turns_back(hours, at)

  recent = numbers(max(at - reversal_window, 0), at)
  prove every earlier in max(at - 4, 0)..at { recent[earlier - max(at - 4, 0)] == earlier }
  last_move = recent.last_where(earlier => move_at(hours, earlier) != 0) else return false
  if move_at(hours, at) * move_at(hours, last_move) >= 0 { return false }
  move_at(hours, at) > 0 or not hours[last_move..=at].any(hour => hour.is_flooded)
}

// A false alarm is a warning with no flood during it, or at the reading that ended it.
spec fn is_false_alarm(span: Span, hours: [Hour]) -> Bool {
  is_whole_run(span, hours.map(hour => hour.level == :warning))
    and every at in span.start..=span.end { at == hours.size or not hours[at].is_flooded }
}

// A town's place among the levels, from the lowest up. It's at normal before the shift.
spec fn rank_at(hours: [Hour], at: Int) -> Int {
  match hours.get(at)?.level else Level.normal {
    :normal => 0
    :receding => 1
    :watch => 2
    :warning => 3
  }
}

spec fn goes_up(hours: [Hour], at: Int) -> Bool { rank_at(hours, at) > rank_at(hours, at - 1) }

spec fn goes_down(hours: [Hour], at: Int) -> Bool { rank_at(hours, at) < rank_at(hours, at - 1) }

// Whether this hour goes against the town's last move, within 4 hours of it, and isn't a stand-down
// with a flood since that move.
spec fn turns_back(hours: [Hour], at: Int) -> Bool {
  any last in max(at - 4, 0)..at {
    is_last = every since in last + 1..at { rank_at(hours, since) == rank_at(hours, since - 1) }
    stayed_dry = every since in last..=at { not hours[since].is_flooded }
    is_last
      and ((goes_down(hours, last) and goes_up(hours, at))
        or (goes_up(hours, last) and goes_down(hours, at) and stayed_dry))
  }
}

// Floods that begin by `end` have no more notice in all than there were dry hours of warning.
proof fn notice_fits(hours: [Hour], floods: [Flood], end: Int) {
  require 0 <= end <= hours.size
  require every flood in floods {
    start = flood.span.start
    0 <= flood.notice <= start <= end
      and every at in start - flood.notice..start { is_dry_warning(hours[at]) }
  }

  require every at in 1..floods.size {
    floods[at - 1].span.start <= floods[at].span.start - floods[at].notice
  }

  claim floods.sum(flood => flood.notice) <= hours[..end].count(is_dry_warning)

  if floods.last() is some(last) {
    (first, start) = (last.span.start - last.notice, last.span.start)
    notice_fits(hours, floods[..floods.size - 1], first)
  }
}

pub fn score_town(hours: [Hour]) -> TownScore {
  // Each flood is scored exactly once: every flooded hour is in one scored flood, no dry hour is in
  // any, and no flood is split in two.
  claim every at in 0..hours.size {
    result.floods.count(flood => flood.span.covers(at)) == if hours[at].is_flooded { 1 } else { 0 }
  }

  claim every flood in result.floods { is_whole_run(flood.span, hours.map(it => it.is_flooded)) }

  // Nobody is credited with notice that the town didn't get, or blamed for a flood they warned of.
  claim every flood in result.floods {
    start = flood.span.start
    0 <= flood.notice <= min(start, most_notice)
      and (every at in start - flood.notice..start { hours[at].level == :warning })
      and (flood.notice > 0) == (start > 0 and hours[start - 1].level == :warning)
  }

  // Nor is anybody given less than they earned: notice is all the dry hours of unbroken warning
  // just before the flood, up to 8.
  claim every flood in result.floods {
    first = flood.span.start - flood.notice
    flood.notice <= 8
      and (every at in first..flood.span.start { not hours[at].is_flooded })
      and (flood.notice == 8
        or first == 0
        or hours[first - 1].level != :warning
        or hours[first - 1].is_flooded)
  }

  // A flood only counts as covered if the town had a warning from before it until its end.
  claim every flood in result.floods {
    (start, end) = (flood.span.start, flood.span.end)
    match flood.outcome() {
      :missed => flood.notice == 0
      :covered => flood.notice > 0 and every at in start..end { hours[at].level == :warning }
      :abandoned(lifted) => flood.notice > 0
        and start <= lifted < end
        and hours[lifted].level != :warning
        and every at in start..lifted { hours[at].level == :warning }
    }
  }

  // Every false alarm is found, and is listed once.
  claim every span: Span { result.false_alarms.has(span) == is_false_alarm(span, hours) }
  claim are_in_order(result.false_alarms)

  // So is every needless reversal.
  claim every at: Int {
    result.reversals.has(at) == (0 <= at < hours.size and turns_back(hours, at))
  }

  claim every at in 1..result.reversals.size { result.reversals[at - 1] < result.reversals[at] }

  // A flooded hour is warned or unwarned, and an hour of warning is notice, flood or idle.
  spec warned_flood_hours = hours.count(it => it.is_flooded and it.level == :warning)
  claim hours.count(it => it.is_flooded) == warned_flood_hours + result.unwarned_hours
  claim hours.count(it => it.level == :warning)
    == result.floods.sum(flood => flood.notice) + warned_flood_hours + result.idle_hours

  // No hour is counted as notice twice, which could leave fewer than none.
  claim result.idle_hours >= 0

  // This is no rule, but a step that `review_shift` needs to give both forecasters the same floods.
  claim result.floods.map(flood => flood.span) == runs(hours.map(it => it.is_flooded))

  floods = find_floods(hours)
  proof notice_fits(hours, floods, hours.size)
  TownScore {
    false_alarms: find_false_alarms(hours),
    reversals: numbers(0, hours.size).filter(at => is_reversal(hours, at)),
    unwarned_hours: hours.count(hour => hour.is_flooded and hour.level != :warning),
    idle_hours: hours.count(is_dry_warning) - floods.sum(flood => flood.notice),
    floods,
  }
}

pub fn add_up(towns: [TownScore]) -> Totals {
  // Every flood counts exactly once, as covered, abandoned or missed.
  spec all = towns.flat_map(town => town.floods)
  claim result.covered_floods + result.abandoned_floods + result.missed_floods == all.size

  // It's missed just if it had no notice, and otherwise abandoned just if it had an unwarned hour.
  claim result.missed_floods == all.count(flood => flood.notice < 1)
  claim result.abandoned_floods
    == all.count(flood => flood.notice >= 1 and flood.first_unwarned is not none)

  claim result.notice == towns.sum(town => town.floods.sum(flood => flood.notice))
  claim result.false_alarms == towns.flat_map(town => town.false_alarms).size
  claim result.reversals == towns.flat_map(town => town.reversals).size
  claim result.unwarned_hours == towns.sum(town => town.unwarned_hours)
  claim result.idle_hours == towns.sum(town => town.idle_hours)

  floods = towns.flat_map(town => town.floods)
  Totals {
    notice: floods.sum(flood => flood.notice),
    covered_floods: floods.count(flood => flood.outcome() is :covered),
    abandoned_floods: floods.count(flood => flood.outcome() is :abandoned(_)),
    missed_floods: floods.count(flood => flood.outcome() is :missed),
    false_alarms: towns.sum(town => town.false_alarms.size),
    reversals: towns.sum(town => town.reversals.size),
    unwarned_hours: towns.sum(town => town.unwarned_hours),
    idle_hours: towns.sum(town => town.idle_hours),
  }
}
