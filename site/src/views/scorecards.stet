// The trainee's totals beside the adviser's.
import ../rules/score { Totals }
import ../rules/verdict { Measure, Standing }
import ./words

// The adviser never abandons a flood, so there's nothing to compare there.
const compared = Measure.all.filter(measure => measure != :abandoned)

table label(standing: Standing) -> Str {
  :ahead  => "You did better"
  :level  => "Tied"
  :behind => "Adviser did better"
}

pub view Scorecards(trainee: Totals, adviser: Totals) {
  <div class="scorecards">
    for measure in compared {
      standing = measure.standing(trainee, adviser)
      most = max(max(measure.of(trainee), measure.of(adviser)), 1)
      <section class="panel" data-measure={measure.name}>
        <header>
          <h2>{measure.label}</h2>
          <span class="standing" data-standing={standing.name}>{label(standing)}</span>
        </header>
        <dl>
          <Bar who="You" amount={measure.of(trainee)} most={most}/>
          <Bar who="Adviser" amount={measure.of(adviser)} most={most}/>
        </dl>
        <p>{words.definition(measure)}</p>
      </section>
    }
  </div>
}

view Bar(who: Str, amount: Int, most: Int) {
  <div data-who={who}>
    <dt>{who}</dt>
    <dd>
      <b>"{amount}"</b><span class="track"><span style.width="{100 * amount / most}%"></span></span>
    </dd>
  </div>
}
