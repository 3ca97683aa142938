// Compares the trainee's totals with the adviser's.
import ./score { Totals }

pub table Measure | label: Str {
  notice          | "Hours of notice"
  missed          | "Missed floods"
  reversals       | "Needless reversals"
  false_alarms    | "False alarms"
  unwarned        | "Unwarned flood hours"
  idle            | "Idle warning hours"
}

pub type Standing = ahead | level | behind

pub fn Measure.of(self, totals: Totals) -> Int {
  match self {
    :notice => totals.notice
    :missed => totals.missed_floods
    :reversals => totals.reversals
    :false_alarms => totals.false_alarms
    :unwarned => totals.unwarned_hours
    :idle => totals.idle_hours
  }
}

fn standing_by(lead: Int) -> Standing {
  if lead > 0 { :ahead } else if lead == 0 { :level } else { :behind }
}

// More notice is better, and less of everything else.
pub fn Measure.standing(self, trainee: Totals, adviser: Totals) -> Standing {
  more = @of(trainee) - @of(adviser)
  standing_by(if self == :notice { more } else { -more })
}

// How well the towns were protected. No amount of notice makes up for a missed flood.
fn protection(trainee: Totals, adviser: Totals) -> Standing {
  if trainee.missed_floods != adviser.missed_floods {
    return Measure.missed.standing(trainee, adviser)
  }

  standing_by(trainee.notice - trainee.unwarned_hours - (adviser.notice - adviser.unwarned_hours))
}

// How little the towns were troubled for nothing.
fn restraint(trainee: Totals, adviser: Totals) -> Standing {
  standings =
    [Measure.reversals, Measure.false_alarms, Measure.idle].map(it => it.standing(trainee, adviser))
  standing_by(standings.count(it => it == :ahead) - standings.count(it => it == :behind))
}

table headline_for(protected: Standing, restrained: Standing) -> Str {
  :level           | :level           => "You matched the adviser."
  :ahead or :level | :ahead or :level => "You outdid the adviser."
  :ahead           | :behind          => "You kept the towns safer, but cried wolf more."
  :level           | :behind          => "You kept the towns as safe, but cried wolf more."
  :behind          | :ahead           => "You were calmer, but the adviser kept the towns safer."
  :behind          | _                => "The adviser had the better shift."
}

pub fn headline(trainee: Totals, adviser: Totals) -> Text {
  headline_for(protection(trainee, adviser), restraint(trainee, adviser))
}
