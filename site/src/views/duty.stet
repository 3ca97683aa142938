// The screen on which a shift is worked.
import icons { Icon }
import ../desk
import ../rules/scenario { Scenario }
import ../rules/shift { Shift }
import ../rules/situation { situation_at }
import ./board { Board }
import ./logbook { Logbook }
import ./map { RiverMap }
import ./station { StationPanel }
import ./words

pub view Duty(scenario: Scenario, shift: Shift) {
  var selected = scenario.river.towns()[0]

  // These two are kept apart from the shift, so that moving a town doesn't run the adviser again.
  live settings = shift.settings
  live hour = shift.hour
  live now = situation_at(scenario, @settings, @hour)
  live is_last_hour = @hour + 1 == @settings.weather.hours

  <main class="duty">
    <header class="top-bar">
      <hgroup>
        <h1>{@now.river.name}</h1>
        <p>"River {@settings.river} · {@settings.weather.label}"</p>
      </hgroup>
      <div class="clock">
        <strong>{words.day_and_time(@hour)}</strong>
        <span>"Hour {@hour + 1} of {@settings.weather.hours}"</span>
        <progress aria-label="Shift" value={@hour + 1} max={@settings.weather.hours}></progress>
      </div>
      <div class="controls">
        <button class="primary" on.click={desk.advance()}>
          if @is_last_hour { "End the shift" } else { "Next hour" }
          <Icon name={icons.arrow_right}/>
        </button>
      </div>
    </header>
    <div class="watching">
      <div class="panel map-frame">
        <RiverMap now={@now} shift={shift} selected={@selected} on.select={@selected = value}/>
      </div>
      <StationPanel now={@now} id={@selected} level={shift.level(@selected)}/>
    </div>
    <div class="deciding">
      <Board now={@now} shift={shift} selected={edit @selected}/>
      <Logbook now={@now} on.select={@selected = value}/>
    </div>
  </main>
}
