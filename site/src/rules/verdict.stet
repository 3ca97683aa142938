// Compares the trainee's totals with the adviser's.
import ./score { Totals }

// A false alarm or a reversal troubles a town as much as this many hours of idle warning.
const hours_per_upset = 3

// The figures that are given for a shift, in the order that they're shown.
pub table Measure | label: Str {
  notice          | "Hours of notice"
  missed          | "Missed floods"
  reversals       | "Needless reversals"
  false_alarms    | "False alarms"
  unwarned        | "Unwarned flood hours"
  idle            | "Idle warning hours"
  abandoned       | "Abandoned floods"
}

pub type Standing = ahead | level | behind

pub fn Measure.of(self, totals: Totals) -> Int {
  match self {
    :notice => totals.notice
    :missed => totals.missed_floods
    :reversals => totals.reversals
    :false_alarms => totals.false_alarms
    :unwarned => totals.unwarned_hours
    :idle => totals.idle_hours
    :abandoned => totals.abandoned_floods
  }
}

fn standing_by(lead: Int) -> Standing {
  if lead > 0 { :ahead } else if lead == 0 { :level } else { :behind }
}

// More notice is better, and less of everything else.
pub fn Measure.standing(self, trainee: Totals, adviser: Totals) -> Standing {
  more = @of(trainee) - @of(adviser)
  standing_by(if self == :notice { more } else { -more })
}

fn failures(totals: Totals) -> Int { totals.missed_floods + totals.abandoned_floods }

// How well the towns were protected. No amount of notice makes up for a flood that was missed or
// abandoned.
fn protection(trainee: Totals, adviser: Totals) -> Standing {
  fewer_failures = failures(adviser) - failures(trainee)
  if fewer_failures != 0 { return standing_by(fewer_failures) }
  standing_by(trainee.notice - trainee.unwarned_hours - (adviser.notice - adviser.unwarned_hours))
}

// How much the towns were troubled for nothing. The measures are weighed and not just counted, or
// a warning that was never lifted would win for its lack of reversals.
fn trouble(totals: Totals) -> Int {
  totals.idle_hours + hours_per_upset * (totals.false_alarms + totals.reversals)
}

table headline_for(protected: Standing, restrained: Standing) -> Str {
  :level           | :level           => "You matched the adviser."
  :ahead or :level | :ahead or :level => "You outdid the adviser."
  :ahead           | :behind          => "You kept the towns safer, but cried wolf more."
  :level           | :behind          => "You kept the towns as safe, but cried wolf more."
  :behind          | :ahead           => "You troubled the towns less, but the adviser kept them safer."
  :behind          | _                => "The adviser had the better shift."
}

spec fn sign_of(lead: Int) -> Standing {
  if lead < 0 { :behind } else if lead > 0 { :ahead } else { :level }
}

pub fn headline(trainee: Totals, adviser: Totals) -> Text {
  // Safety goes by floods missed or abandoned, and then by notice less unwarned hours.
  spec fewer_failed = adviser.missed_floods
    - trainee.missed_floods
    + adviser.abandoned_floods
    - trainee.abandoned_floods
  spec more_cover =
    trainee.notice - adviser.notice + adviser.unwarned_hours - trainee.unwarned_hours
  spec safer_by = if fewer_failed != 0 { fewer_failed } else { more_cover }

  // Trouble goes by idle hours, plus 3 for each false alarm or reversal.
  spec calmer_by = adviser.idle_hours
    - trainee.idle_hours
    + 3 * (adviser.false_alarms - trainee.false_alarms)
    + 3 * (adviser.reversals - trainee.reversals)
  claim result == headline_for(sign_of(safer_by), sign_of(calmer_by))

  // Nobody who missed or abandoned more floods than the adviser is told that they did as well.
  claim if trainee.missed_floods + trainee.abandoned_floods
      > adviser.missed_floods + adviser.abandoned_floods {
    result == "The adviser had the better shift."
      or result == "You troubled the towns less, but the adviser kept them safer."
  }

  headline_for(protection(trainee, adviser), standing_by(trouble(adviser) - trouble(trainee)))
}
