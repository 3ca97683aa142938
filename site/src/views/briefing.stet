// The first screen, which explains the exercise and sets one up.
import icons { Icon }
import ../desk
import ../rules/basin { RiverNumber, river_count }
import ../rules/shift { Settings, Shift }
import ../rules/situation { situation_at }
import ../rules/stance { SafeRun, longest_safe_run }
import ../rules/weather { Weather, invent_scenario }
import ./map { RiverMap }

fn any_river() -> RiverNumber { 1 + Random.below(river_count) }

pub view Briefing() {
  var river: RiverNumber? = any_river()
  var weather = desk.last_settings?.weather else Weather.single
  var safe_run: SafeRun = desk.last_settings?.safe_run else 3
  var shows_advice = desk.last_settings?.shows_advice else true

  live settings = @river.map(river => Settings {
    river,
    weather: @weather,
    safe_run: @safe_run,
    shows_advice: @shows_advice,
  })

  <main id="screen" class="briefing">
    <header>
      <h1>"River Warning Level Board"</h1>
      <p>
        "Rain is closing in on the hills, and you're the flood forecaster on duty. "
        "Six towns are waiting to hear from you."
      </p>
    </header>
    <div class="panel preview">
      if @settings is some(settings) {
        <Preview settings={settings}/>
      } else {
        <p role="alert">"Choose a river from 1 to {river_count}."</p>
      }
    </div>
    <form class="panel" on.submit={if @settings is some(settings) { desk.start(settings) }}>
      <div class="river">
        <label>"River number" <input inputmode="numeric" value={edit @river}/></label>
        <button type="button" on.click={@river = any_river()}>
          <Icon name={icons.dices}/>"Another river"
        </button>
      </div>
      <WeatherChoice weather={edit @weather}/>
      <label>
        "Safe readings before the adviser stands down: {@safe_run}"
        <input type="range" min="1" max={longest_safe_run} value={edit @safe_run}/>
      </label>
      <label>
        <input type="checkbox" role="switch" checked={edit @shows_advice}/>
        "Show the adviser during the shift"
      </label>
      <button class="primary" disabled={@settings is none}>"Start the shift"</button>
    </form>
    <Steps/>
  </main>
}

view Preview(settings: Settings) {
  live alone = Settings { ..settings, shows_advice: false }
  live now = situation_at(invent_scenario(settings.river, settings.weather), @alone, 0)

  <h2>{@now.river.name}</h2>
  <div inert><RiverMap now={@now} shift={Shift(settings)} selected={none} on.select={}/></div>
}

view WeatherChoice(edit weather: Weather) {
  <fieldset>
    <legend>"Weather"</legend>
    for choice in Weather.all {
      <label class="weather">
        <input
          type="radio"
          name="weather"
          aria-label={choice.label}
          checked={choice == @weather}
          on.change={@weather = choice}
        />
        <span><b>{choice.label}</b> " · {choice.hours} hours" <small>{choice.summary}</small></span>
      </label>
    }
  </fieldset>
}

view Steps() {
  <ol class="steps">
    <li>
      <h2>"Read upstream"</h2>
      "Gauges report once an hour. What rises in the hills reaches the towns hours later. "
      "A silent gauge may be hiding the crest."
    </li>
    <li>
      <h2>"Make the call"</h2>
      "Drag each town through normal, watch, warning and receding. "
      "Only a warning gives notice, and a needless one is a false alarm."
    </li>
    <li>
      <h2>"Face the debrief"</h2>
      "An adviser works the same shift from the same readings. "
      "See who gave more notice, who missed a flood and who wavered."
    </li>
  </ol>
}
