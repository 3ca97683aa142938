// The screen that follows a shift.
import icons { Icon }
import widgets/dialog
import ../desk
import ../rules/attempts { Attempt, Origin, most_kept, next_to_go }
import ../rules/review { review_shift }
import ../rules/scenario { Scenario }
import ../rules/score { Totals }
import ../rules/verdict { headline }
import ./ledgers { AlarmLedger, FloodLedger, ReversalLedger, RunLedger }
import ./replay { Cue, Replay }
import ./scorecards { Scorecards }
import ./timeline { Timelines }

fn summary(totals: Totals) -> Text {
  floods = (totals.warned_floods() + totals.missed_floods).with_noun("flood", "floods")
  notice = totals.notice.with_noun("hour", "hours")
  alarms = totals.false_alarms.with_noun("false alarm", "false alarms")
  record = "You warned of {totals.warned_floods()} of {floods}, gave {notice} of notice in all, and raised {alarms}."
  if totals.abandoned_floods == 0 { return record }
  "{record} You abandoned {totals.abandoned_floods.with_noun("flood", "floods")}."
}

// Begins another attempt, and only asks first if one has to be dropped for it.
fn begin(take seen: List<Attempt>, origin: Origin?) {
  number = next_to_go(seen) else return desk.begin(seen, origin)
  if await dialog.confirm(
    "Drop attempt {number}?",
    detail: "Only {most_kept} attempts are kept. It will be dropped at once, to make room for the new one.",
    accept: "Drop it and begin",
    decline: "Keep it",
    is_destructive: true,
  ) {
    desk.make_room_and_begin(seen, origin)
  }
}

fn leave_river(take seen: List<Attempt>) {
  if await dialog.confirm(
    "Leave this debrief?",
    detail: "None of your attempts at this river will be kept.",
    accept: "Leave",
    decline: "Stay",
    is_destructive: true,
  ) {
    desk.drop_all(seen)
  }
}

pub view Debrief(scenario: Scenario, finished: List<Attempt>) {
  var cue: Cue? = none

  live attempt = finished[finished.size - 1]
  live review = review_shift(scenario, @attempt.shift)
  live settings = @attempt.shift.settings

  <main id="screen" class="debrief">
    <header>
      <div>
        <p>
          "Debrief · {scenario.river.name} · River {@settings.river} · {@settings.weather.label}"
        </p>
        <h1 tabindex="-1" autofocus>{headline(@review.trainee, @review.adviser)}</h1>
        <p class="summary">{summary(@review.trainee)}</p>
      </div>
      <div class="controls">
        <button on.click={@cue = Cue { hour: 0, town: scenario.river.towns()[0] }}>
          <Icon name={icons.history}/>"Replay the shift"
        </button>
        <button on.click={await begin(finished, none)}>
          <Icon name={icons.rotate_ccw}/>"Try it again"
        </button>
        <button class="primary" on.click={await leave_river(finished)}>"New river"</button>
      </div>
    </header>
    <Scorecards trainee={@review.trainee} adviser={@review.adviser}/>
    <section>
      <h2>"What the river did, and what you each said"</h2>
      <p>
        "Pick an hour on a timeline, or a flood, a false alarm or a reversal below, to replay it."
      </p>
      <Timelines towns={@review.towns} on.replay={@cue = value}/>
    </section>
    <section class="panel ledger">
      <h2>"Every flood"</h2>
      <FloodLedger review={@review} on.replay={@cue = value}/>
    </section>
    <section class="panel ledger">
      <h2>"Every false alarm"</h2>
      <AlarmLedger review={@review} on.replay={@cue = value}/>
    </section>
    <section class="panel ledger">
      <h2>"Every reversal"</h2>
      <ReversalLedger review={@review} on.replay={@cue = value}/>
    </section>
    <section class="panel ledger">
      <h2>"What patience costs"</h2>
      <p>
        "This is the adviser's shift again, with each run of safe readings that you could have chosen. "
        "Waiting longer tends to save reversals, but keeps dry towns under warning."
      </p>
      <RunLedger review={@review} chosen={@settings.safe_run}/>
    </section>
  </main>
  if @cue is some(cue) {
    <Replay
      scenario={scenario}
      attempt={@attempt}
      cue={cue}
      on.work_again={await begin(finished, value)}
      on.close={@cue = none}
    />
  }
  <dialog.ConfirmDialog/>
}
