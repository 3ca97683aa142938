// The river's name, the clock and the buttons that run it.
import icons { Icon }
import ../rules/shift { Shift }
import ./clock_face { ClockFace }
import ./commands { Action }

pub view TopBar(river_name: Str, shift: Shift, is_playing: Bool, on.run: Action, on.leave) {
  live weather = shift.settings.weather

  <header class="top-bar">
    <div class="controls">
      <button
        class="ghost icon"
        aria-label="Leave the shift"
        data-tip="Leave the shift"
        on.click={on.leave()}
      >
        <Icon name={icons.arrow_left}/>
      </button>
      <hgroup>
        <h1>{river_name}</h1>
        <p>"River {shift.settings.river} · {@weather.label}"</p>
      </hgroup>
    </div>
    <ClockFace hour={shift.hour} hours={@weather.hours}>
      <progress aria-label="Shift" value={shift.hour + 1} max={@weather.hours}></progress>
    </ClockFace>
    <div class="controls running">
      <button class="ghost" on.click={on.run(:help)}>"Help"</button>
      <button
        class="play"
        data-tip="An hour every few seconds"
        data-tip-keys="P"
        on.click={on.run(:play)}
      >
        <Icon name={if is_playing { icons.pause } else { icons.play }}/>
        if is_playing { "Pause" } else { "Play" }
      </button>
      <button
        class="primary"
        data-tip="Issue these levels"
        data-tip-keys="N"
        on.click={on.run(:next_hour)}
      >
        if shift.hour + 1 == @weather.hours { "End the shift" } else { "Next hour" }
        <Icon name={icons.arrow_right}/>
      </button>
    </div>
  </header>
}
