// One town's real water levels through the shift, above the levels that each forecaster gave it.
import widgets/list_keys
import ../rules/level { Level }
import ../rules/review { Calls, TownReview }
import ../rules/spans { Span, numbers, runs }
import ./plot { Plot }
import ./replay { Cue }
import ./words

const width = 1000.0
const full_height = 139.0
const top_margin = 14.0
const water_height = 58.0
const ribbon_height = 17.0

pub view Timelines(towns: [TownReview], on.replay: Cue) {
  <div class="legend">
    for level in Level.all {
      <span class="level-tag" data-level={level.name}>{level.label}</span>
    }
    <span><i class="flood"></i>"Flood"</span>
    <span><i class="silence"></i>"Gauge silent"</span>
    <span><b>"4 h ▸"</b>" Notice"</span>
    <span><b>"✕"</b>" False alarm"</span>
    <span><b>"↺"</b>" Needless reversal"</span>
  </div>
  <div class="panel timelines" tabindex="0" role="region" aria-label="Timelines">
    for town in towns key town.station.name {
      <Timeline town={town} on.replay={on.replay(Cue { hour: value, town: town.id })}/>
    }
  </div>
}

fn plot_for(town: TownReview) -> Plot {
  Plot {
    first_hour: 0,
    last_hour: town.water.size,
    low: town.station.usual_level - 10,
    high: max(town.water.max() else 0, town.station.flood_line) + 15,
    width,
    height: water_height,
  }
}

view Timeline(town: TownReview, on.replay: Int) {
  live plot = plot_for(town)
  live name = town.station.name

  <div class="timeline" data-town={@name}>
    <h3>{@name} <small>{words.crest(town.water.max() else 0, town.station.flood_line)}</small></h3>
    <svg
      viewBox="-52 {-top_margin} 1056 {full_height}"
      role="group"
      aria-label="The shift at {@name}"
    >
      for hour in numbers(0, town.water.size).filter(it => words.hour_of_day(it) % 6 == 0) {
        <path class="grid" d="M {@plot.x(hour)} -12 V {water_height}"/>
        <text class="time" x={@plot.x(hour) + 4.0} y="-3">{words.day_and_time(hour)}</text>
      }
      for span in runs(town.is_silent) key span.start {
        <g class="silence"><Band plot={@plot} span={span} height={water_height}/></g>
      }
      <path class="under" d={@plot.area(0, town.water)}/>
      for flood in town.trainee.score.floods key flood.span.start {
        <g class="flood"><Band plot={@plot} span={flood.span} height={water_height + 54.0}/></g>
      }
      <path class="water" d={@plot.line(0, town.water)}/>
      <path class="flood-line" d={@plot.across(town.station.flood_line)}/>
      <Ribbon plot={@plot} who="You" calls={town.trainee} top={water_height + 4.0}/>
      <Ribbon plot={@plot} who="Adviser" calls={town.adviser} top={water_height + 37.0}/>
      <Hours plot={@plot} town={town} on.replay={on.replay(value)}/>
    </svg>
  </div>
}

// A button over each hour. Tab stops at just one of them, and the arrow keys reach the rest.
view Hours(plot: Plot, town: TownReview, on.replay: Int) {
  var current = 0

  fn press(key: KeyEvent) {
    move = list_keys.move_for(key.key, :row) else return
    next = list_keys.item_after(move, @current, town.water.size, :stop, _ => true) else return
    key.prevent_default()
    Window.focus("hour-{town.id}-{next}")
  }

  for hour in 0..town.water.size {
    <rect
      id="hour-{town.id}-{hour}"
      class="hour"
      x={plot.x(hour)}
      y={-top_margin}
      width={plot.hour_width()}
      height={full_height}
      role="button"
      tabindex={if hour == @current { 0 } else { -1 }}
      on.focus={@current = hour}
      on.click={on.replay(hour)}
      on.keydown.enter.prevent={on.replay(hour)}
      on.keydown.space.prevent={on.replay(hour)}
      on.keydown={press(event)}
      aria-label={words.replay(town.station.name, hour)}
    >
      <title>{words.replay(town.station.name, hour)}</title>
    </rect>
  }
}

view Band(plot: Plot, span: Span, height: F64) {
  <rect x={plot.x(span.start)} width={plot.x(span.end) - plot.x(span.start)} height={height}/>
}

view Ribbon(plot: Plot, who: Str, calls: Calls, top: F64) {
  <g class="ribbon" data-who={who} transform="translate(0 {top})">
    <text class="who" x="-6" y="13">{who}</text>
    for level in Level.all {
      <g data-level={level.name}>
        for span in runs(calls.levels.map(it => it == level)) key span.start {
          <Band plot={plot} span={span} height={ribbon_height}/>
        }
      </g>
    }
    for flood in calls.score.floods key flood.span.start {
      <text
        class="outcome"
        class.missed={flood.notice == 0}
        x={plot.x(flood.span.start) - 3.0}
        y="13"
      >
        if flood.notice == 0 { "missed ▸" } else { "{flood.notice} h ▸" }
      </text>
    }
    for alarm in calls.score.false_alarms key alarm.start {
      <text class="false-alarm" x={(plot.x(alarm.start) + plot.x(alarm.end)) / 2.0} y="13">
        if alarm.hours() >= 4 { "false alarm" } else { "✕" }
      </text>
    }
    // The mark hangs under the ribbon, where it can't hide a level that only stood for an hour.
    for hour in calls.score.reversals {
      <g class="reversal" transform="translate({plot.x(hour)} {ribbon_height + 6.5})">
        <path d="M 0 0 v {-ribbon_height - 6.5}"/>
        <circle r="6"/>
        <text y="3.5">"↺"</text>
      </g>
    }
  </g>
}
