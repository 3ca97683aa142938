// The screen on which a shift is worked.
import widgets/dialog
import widgets/shortcuts
import widgets/tooltips
import ../desk
import ../rules/attempts { Attempt }
import ../rules/scenario { Scenario }
import ../rules/situation { situation_at }
import ./board { Board }
import ./commands { Action, commands }
import ./help { Help }
import ./questions
import ./station { LevelButtons, StationPanel }
import ./top_bar { TopBar }
import ./workspace { Workspace, town_after }

const played_hour = 2500ms

pub view Duty(scenario: Scenario, attempt: Attempt) {
  var selected = scenario.river.towns()[0]
  var is_playing = false
  var is_holding_town = false
  var shows_help = false
  var listener = shortcuts.Listener()

  live shift = attempt.shift

  // These two are kept apart from the shift, so that moving a town doesn't run the adviser again.
  live settings = @shift.settings
  live hour = @shift.hour
  live now = situation_at(scenario, @settings, @hour)
  live towns = scenario.river.towns()

  // The clock waits for a town that's being dragged, and stops if nobody is looking.
  task play {
    run while @is_playing and not @is_holding_town and not @shows_help
    restart on @hour

    await sleep(played_hour)
    if Window.is_visible() { desk.advance(@hour) } else { @is_playing = false }
  }

  fn run(action: Action) {
    match action {
      :next_hour => desk.advance(@hour)
      :play => @is_playing = not @is_playing
      :select(step) => @selected = town_after(@towns, @selected, step)
      :move(level) => if @towns.has(@selected) { desk.move(@selected, level) }
      :help => @shows_help = true
    }
  }

  // An hour can't be taken back, so a key that's held down ends only one.
  fn press(key: KeyEvent) {
    action = @listener.press(key, commands) else return
    if not (key.repeat and action == :next_hour) { run(action) }
  }

  fn leave() {
    @is_playing = false
    questions.leave_shift(attempt)
  }

  <main id="screen" class="duty" on.keydown={press(event)}>
    <TopBar
      river_name={scenario.river.name}
      shift={@shift}
      is_playing={@is_playing}
      on.run={run(value)}
      on.leave={leave()}
    />
    <Workspace now={@now} shift={@shift} selected={edit @selected}>
      view chart() {
        <StationPanel now={@now} id={@selected}>
          <LevelButtons now={@now} id={@selected} level={@shift.level(@selected)}/>
        </StationPanel>
      }
      view board() {
        <Board
          now={@now}
          shift={@shift}
          selected={edit @selected}
          on.hold={@is_holding_town = value}
        />
      }
    </Workspace>
    if @shows_help { <Help on.close={@shows_help = false}/> }
    <dialog.ConfirmDialog/>
    <tooltips.Tooltips/>
  </main>
}
