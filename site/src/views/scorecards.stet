// The trainee's totals beside the adviser's.
import ../rules/score { Totals, most_notice, reversal_window }
import ../rules/verdict { Measure, Standing }

pub fn definition(measure: Measure) -> Text {
  match measure {
    :notice => "Unbroken warning just before a flood, up to {most_notice} hours for each."
    :missed => "Floods that began with no warning in force."
    :reversals => "Moves that turned back one from the last {reversal_window} hours, except to stand down after a flood."
    :false_alarms => "Warnings during which the town never flooded."
    :unwarned => "Hours that a town spent flooded without a warning."
    :idle => "Hours of warning that were neither notice nor flood."
  }
}

table label(standing: Standing) -> Str {
  :ahead  => "You did better"
  :level  => "Tied"
  :behind => "Adviser did better"
}

pub view Scorecards(trainee: Totals, adviser: Totals) {
  <div class="scorecards">
    for measure in Measure.all {
      standing = measure.standing(trainee, adviser)
      most = max(max(measure.of(trainee), measure.of(adviser)), 1)
      <section class="panel" data-measure={measure.name}>
        <header>
          <h2>{measure.label}</h2>
          <span class="standing" data-standing={standing.name}>{label(standing)}</span>
        </header>
        <dl>
          <Bar who="You" amount={measure.of(trainee)} most={most}/>
          <Bar who="Adviser" amount={measure.of(adviser)} most={most}/>
        </dl>
        <p>{definition(measure)}</p>
      </section>
    }
  </div>
}

view Bar(who: Str, amount: Int, most: Int) {
  <div data-who={who}>
    <dt>{who}</dt>
    <dd>
      <b>"{amount}"</b><span class="track"><span style.width="{100 * amount / most}%"></span></span>
    </dd>
  </div>
}
