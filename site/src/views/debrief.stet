// The screen that follows a shift.
import icons { Icon }
import widgets/dialog
import ../rules/attempts { Attempt }
import ../rules/review { review_shift }
import ../rules/scenario { Scenario }
import ../rules/score { Totals }
import ../rules/verdict { headline }
import ./attempt_list { AttemptList, Hindsight }
import ./ledgers { AlarmLedger, FloodLedger, ReversalLedger, RunLedger }
import ./questions
import ./replay { Cue, Replay }
import ./scorecards { Scorecards }
import ./timeline { Timelines }

fn summary(totals: Totals) -> Text {
  floods = (totals.warned_floods() + totals.missed_floods).with_noun("flood", "floods")
  notice = totals.notice.with_noun("hour", "hours")
  alarms = totals.false_alarms.with_noun("false alarm", "false alarms")
  record = "You warned of {totals.warned_floods()} of {floods}, gave {notice} of notice in all, and raised {alarms}."
  if totals.abandoned_floods == 0 { return record }
  "{record} You abandoned {totals.abandoned_floods.with_noun("flood", "floods")}."
}

pub view Debrief(scenario: Scenario, finished: List<Attempt>) {
  var chosen = finished[finished.size - 1].number
  var cue: Cue? = none

  // Another tab may have dropped the one that was chosen.
  live attempt = finished.first_where(it => it.number == @chosen) else finished[finished.size - 1]
  live has_several = finished.size > 1
  live review = review_shift(scenario, @attempt.shift)
  live settings = @attempt.shift.settings

  <main id="screen" class="debrief">
    <header>
      <div>
        <p>
          "Debrief · {scenario.river.name} · River {@settings.river} · {@settings.weather.label}"
          if @has_several { " · Attempt {@attempt.number}" }
        </p>
        <div class="headline">
          <h1 tabindex="-1" autofocus>{headline(@review.trainee, @review.adviser)}</h1>
          if @attempt.has_hindsight() { <Hindsight/> }
        </div>
        <p class="summary">{summary(@review.trainee)}</p>
      </div>
      <div class="controls">
        <button on.click={@cue = Cue { hour: 0, town: scenario.river.towns()[0] }}>
          <Icon name={icons.history}/>"Replay the shift"
        </button>
        <button on.click={questions.begin(finished, none)}>
          <Icon name={icons.rotate_ccw}/>"Try it again"
        </button>
        <button class="primary" on.click={questions.leave_river(finished)}>"New river"</button>
      </div>
    </header>
    if @has_several {
      <section class="panel ledger">
        <h2>"Your attempts"</h2>
        <AttemptList
          scenario={scenario}
          finished={finished}
          chosen={@attempt.number}
          on.choose={@chosen = value}
        />
      </section>
    }
    <Scorecards trainee={@review.trainee} adviser={@review.adviser}/>
    <section>
      <h2>"What the river did, and what you each said"</h2>
      <p>
        "Pick an hour on a timeline, or a flood, a false alarm or a reversal below, to replay it."
      </p>
      <Timelines towns={@review.towns} on.replay={@cue = value}/>
    </section>
    <section class="panel ledger">
      <h2>"Every flood"</h2>
      <FloodLedger review={@review} on.replay={@cue = value}/>
    </section>
    <section class="panel ledger">
      <h2>"Every false alarm"</h2>
      <AlarmLedger review={@review} on.replay={@cue = value}/>
    </section>
    <section class="panel ledger">
      <h2>"Every reversal"</h2>
      <ReversalLedger review={@review} on.replay={@cue = value}/>
    </section>
    <section class="panel ledger">
      <h2>"What patience costs"</h2>
      <p>
        "This is the adviser's shift again, with each run of safe readings that you could have chosen. "
        "Waiting longer tends to save reversals, but keeps dry towns under warning."
      </p>
      <RunLedger review={@review} chosen={@settings.safe_run}/>
    </section>
  </main>
  if @cue is some(cue) {
    <Replay
      scenario={scenario}
      attempt={@attempt}
      cue={cue}
      on.work_again={questions.begin(finished, value)}
      on.close={@cue = none}
    />
  }
  <dialog.ConfirmDialog/>
}
