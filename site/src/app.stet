// An exercise in which a trainee forecaster warns river towns of floods, beside an adviser.
import ./desk
import ./rules/shift { Settings, Shift }
import ./rules/weather { invent_scenario }
import ./views/duty { Duty }

const first_settings = Settings { river: 1, weather: :single, safe_run: 3, shows_advice: true }

view Page() {
  if desk.current is some(shift) and not shift.is_over() {
    <Exercise key={shift.settings} shift={shift}/>
  } else {
    <button on.click={desk.start(first_settings)}>"Start the shift"</button>
  }
}

view Exercise(shift: Shift) {
  live settings = shift.settings
  live scenario = invent_scenario(@settings.river, @settings.weather)

  <Duty scenario={@scenario} shift={shift}/>
}
