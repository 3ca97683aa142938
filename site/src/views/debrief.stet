// The screen that follows a shift.
import icons { Icon }
import widgets/dialog
import ../desk
import ../rules/review { review_shift }
import ../rules/scenario { Scenario }
import ../rules/score { Totals }
import ../rules/shift { Shift }
import ../rules/verdict { headline }
import ./ledgers { AlarmLedger, FloodLedger, ReversalLedger, RunLedger }
import ./replay { Cue, Replay }
import ./scorecards { Scorecards }
import ./timeline { Timelines }

fn summary(totals: Totals) -> Text {
  floods = (totals.warned_floods() + totals.missed_floods).with_noun("flood", "floods")
  notice = totals.notice.with_noun("hour", "hours")
  alarms = totals.false_alarms.with_noun("false alarm", "false alarms")
  record = "You warned of {totals.warned_floods()} of {floods}, gave {notice} of notice in all, and raised {alarms}."
  if totals.abandoned_floods == 0 { return record }
  "{record} You abandoned {totals.abandoned_floods.with_noun("flood", "floods")}."
}

pub view Debrief(scenario: Scenario, shift: Shift) {
  var cue: Cue? = none

  live review = review_shift(scenario, shift)
  live settings = shift.settings

  // The debrief can come up under a click that was meant for the board, so its buttons ask first.
  action leave(tries_again: Bool) {
    skip if running

    if await dialog.confirm(
      "Leave this debrief?",
      detail: "Your calls and your scores won't be kept.",
      accept: if tries_again { "Start again" } else { "Leave" },
      decline: "Stay",
      is_destructive: true,
    ) {
      if tries_again { desk.start_again(@settings) } else { desk.leave() }
    }
  }

  <main id="screen" class="debrief">
    <header>
      <div>
        <p>
          "Debrief · {scenario.river.name} · River {@settings.river} · {@settings.weather.label}"
        </p>
        <h1 tabindex="-1" autofocus>{headline(@review.trainee, @review.adviser)}</h1>
        <p class="summary">{summary(@review.trainee)}</p>
      </div>
      <div class="controls">
        <button on.click={@cue = Cue { hour: 0, town: scenario.river.towns()[0] }}>
          <Icon name={icons.history}/>"Replay the shift"
        </button>
        <button on.click={leave(tries_again: true)}>
          <Icon name={icons.rotate_ccw}/>"Try it again"
        </button>
        <button class="primary" on.click={leave(tries_again: false)}>"New river"</button>
      </div>
    </header>
    <Scorecards trainee={@review.trainee} adviser={@review.adviser}/>
    <section>
      <h2>"What the river did, and what you each said"</h2>
      <p>
        "Pick an hour on a timeline, or a flood, a false alarm or a reversal below, to replay it."
      </p>
      <Timelines towns={@review.towns} on.replay={@cue = value}/>
    </section>
    <section class="panel ledger">
      <h2>"Every flood"</h2>
      <FloodLedger review={@review} on.replay={@cue = value}/>
    </section>
    <section class="panel ledger">
      <h2>"Every false alarm"</h2>
      <AlarmLedger review={@review} on.replay={@cue = value}/>
    </section>
    <section class="panel ledger">
      <h2>"Every reversal"</h2>
      <ReversalLedger review={@review} on.replay={@cue = value}/>
    </section>
    <section class="panel ledger">
      <h2>"What patience costs"</h2>
      <p>
        "This is the adviser's shift again, with each run of safe readings that you could have chosen. "
        "Waiting longer tends to save reversals, but keeps dry towns under warning."
      </p>
      <RunLedger review={@review} chosen={@settings.safe_run}/>
    </section>
  </main>
  if @cue is some(cue) {
    <Replay scenario={scenario} shift={shift} cue={cue} on.close={@cue = none}/>
  }
  <dialog.ConfirmDialog/>
}
