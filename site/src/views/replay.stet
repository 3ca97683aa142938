// Steps through the hours of a finished shift. It's a dialog that fills the window, so the debrief
// behind it keeps its place, its sorting and its focus.
import icons { Icon }
import widgets/dialog
import widgets/shortcuts { Command }
import ../rules/attempts { Attempt, Origin }
import ../rules/replay { real_water, replay_at }
import ../rules/scenario { Scenario }
import ./board { FixedBoard }
import ./clock_face { ClockFace }
import ./station { StationPanel }
import ./words
import ./workspace { Workspace, town_after, town_commands }

// Where a replay opens.
pub data Cue { hour: Int, town: Int }

type Action = step(hours: Int) | select(step: Int)

const commands: List<Command<Action>> = [
  Command { id: :step(-1), label: "Go back an hour", keys: "left" },
  Command { id: :step(1), label: "Go on an hour", keys: "right" },
] + town_commands(step => Action.select(step))

pub view Replay(scenario: Scenario, attempt: Attempt, cue: Cue, on.close, on.work_again: Origin) {
  var hour = cue.hour
  var selected = cue.town
  var shows_real_water = false
  var listener = shortcuts.Listener()

  live hours = attempt.shift.settings.weather.hours
  live then = replay_at(scenario, attempt.shift, @hour)
  live water = if @shows_real_water { real_water(scenario, @selected, @hour) } else { [] }

  fn run(action: Action) {
    match action {
      :step(by) => if 0 <= @hour + by < @hours { @hour += by }
      :select(step) => @selected = town_after(scenario.river.towns(), @selected, step)
    }
  }

  <dialog.Dialog
    class="replay"
    aria-label="Replay"
    on.close={on.close()}
    on.keydown={if @listener.press(event, commands) is some(action) { run(action) }}
  >
    <div class="sheet">
      <header>
        <hgroup>
          <h1><Icon name={icons.history}/>"Replay"</h1>
          <p>"{scenario.river.name} · Attempt {attempt.number}"</p>
        </hgroup>
        <Stepper hour={edit @hour} hours={@hours} on.step={run(:step(value))}/>
        // "Work again" isn't where a shift has Next hour, or a double click would end that hour.
        <div class="controls">
          <button
            class="primary"
            on.click={on.work_again(Origin { attempt: attempt.number, hour: @hour })}
          >
            "Work again from here"
          </button>
          <button on.click={on.close()}>"Back to the debrief"</button>
        </div>
      </header>
      <Workspace now={@then.now} shift={@then.shift} selected={edit @selected}>
        view chart() {
          <StationPanel now={@then.now} id={@selected} real_water={@water}>
            <label>
              <input type="checkbox" role="switch" checked={edit @shows_real_water}/>
              "Show the real water"
            </label>
          </StationPanel>
        }
        view board() {
          <FixedBoard now={@then.now} shift={@then.shift} selected={edit @selected}/>
        }
      </Workspace>
    </div>
  </dialog.Dialog>
}

// A button that was really disabled would lose the focus, and with it the arrow keys.
view Stepper(edit hour: Int, hours: Int, on.step: Int) {
  <div class="stepper">
    <button
      class="icon"
      aria-label="Previous hour"
      aria-disabled={@hour == 0}
      on.click={on.step(-1)}
    >
      <Icon name={icons.chevron_left}/>
    </button>
    <ClockFace hour={@hour} hours={hours}>
      <input
        type="range"
        aria-label="Hour"
        aria-valuetext={words.day_and_time(@hour)}
        min="0"
        max={hours - 1}
        value={edit @hour}
        autofocus
      />
    </ClockFace>
    <button
      class="icon"
      aria-label="Next hour"
      aria-disabled={@hour == hours - 1}
      on.click={on.step(1)}
    >
      <Icon name={icons.chevron_right}/>
    </button>
  </div>
}
