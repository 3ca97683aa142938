// One station's recent readings, beside the rises upstream and the adviser's estimate.
import ../rules/forecast { horizon }
import ../rules/river { Reading }
import ../rules/scenario { lead_in }
import ../rules/situation { Situation }
import ../rules/spans { numbers, runs }
import ./plot { Plot, Stretch, stretches }
import ./words

const width = 460.0
const height = 180.0

fn recent(now: Situation, id: Int) -> List<Reading> { now.readings(id)[now.hour..].list() }

// An inflow's readings are moved to start from this station's usual level, so that rises compare.
fn upstream_rises(now: Situation, id: Int) -> List<List<Reading>> {
  station = now.river.stations[id]
  station.inflows.map(inflow => {
    offset = station.usual_level - now.river.stations[inflow].usual_level
    recent(now, inflow).map(reading => reading.map(level => level + offset))
  })
}

// The estimate begins at the last reading that was heard, so that it runs on through a silence.
fn estimate(now: Situation, id: Int) -> List<Int> {
  forecast = now.forecasts.get(id) else return []
  last_heard = now.readings(id).find_last_where(reading => reading is not none) else 0
  forecast.levels[max(last_heard, now.hour)..].list()
}

fn plot_for(now: Situation, id: Int, real_water: [Int]) -> Plot {
  station = now.river.stations[id]
  readings = recent(now, id) + upstream_rises(now, id).flatten()
  levels = readings.filter_map(reading => reading) + estimate(now, id) + real_water
  Plot {
    first_hour: now.hour - lead_in,
    last_hour: now.hour + horizon,
    low: min(station.usual_level - 20, levels.min() else station.usual_level),
    high: max(station.flood_line + 50, (levels.max() else 0) + 10),
    width,
    height,
  }
}

// `real_water` begins at the left edge, and is empty unless a replay has been asked to show it.
pub view Hydrograph(now: Situation, id: Int, real_water: [Int]) {
  live station = now.river.stations[id]
  live plot = plot_for(now, id, real_water)
  live readings = recent(now, id)
  live expected = estimate(now, id)

  <figure>
    <svg viewBox="-32 -16 500 214" role="img" aria-label="The water level at {@station.name}">
      <rect class="future" x={@plot.x(now.hour)} width={width - @plot.x(now.hour)} height={height}/>
      <text x={@plot.x(now.hour)} y="-5">"now"</text>
      <Axes plot={@plot}/>
      <Silences plot={@plot} readings={@readings}/>
      for at, rises in upstream_rises(now, id) key at {
        for part in stretches(@plot.first_hour, rises) key part.start {
          <path class="upstream" data-inflow={at} d={@plot.line(part.start, part.levels)}/>
          <LoneReading class="upstream" data-inflow={at} plot={@plot} part={part}/>
        }
      }
      if not real_water.is_empty() {
        <path class="real" d={@plot.line(@plot.first_hour, real_water)}/>
      }
      for part in stretches(@plot.first_hour, @readings) key part.start {
        <path class="under" d={@plot.area(part.start, part.levels)}/>
        <path class="heard" d={@plot.line(part.start, part.levels)}/>
        <LoneReading class="heard" plot={@plot} part={part}/>
      }
      <path class="estimate" d={@plot.line(@plot.last_hour + 1 - @expected.size, @expected)}/>
      <g class="flood-line">
        <path d={@plot.across(@station.flood_line)}/>
        <text x="4" y={@plot.y(@station.flood_line) - 5.0}>
          "{if @station.is_town() { "Flood line" } else { "Top of the bank" }}, {words.meters(@station.flood_line)}"
        </text>
      </g>
      if now.reading(id) is some(level) {
        <circle class="latest" cx={@plot.x(now.hour)} cy={@plot.y(level)} r="4"/>
      }
    </svg>
    <figcaption>
      <span class="heard">"Readings"</span>
      if not @expected.is_empty() { <span class="estimate">"Estimate"</span> }
      if not real_water.is_empty() { <span class="real">"Real water"</span> }
      for at, inflow in @station.inflows key inflow {
        <span class="upstream" data-inflow={at}>"Rise at {now.river.stations[inflow].name}"</span>
      }
    </figcaption>
  </figure>
}

// A line through one reading shows nothing, so a reading with no neighbor gets a dot.
view LoneReading(plot: Plot, part: Stretch, ...circle) {
  if part.levels is [level] {
    <circle cx={plot.x(part.start)} cy={plot.y(level)} r="2" .../>
  }
}

view Axes(plot: Plot) {
  for meters in plot.low.ceil_div(100)..=plot.high / 100 {
    <path class="grid" d={plot.across(100 * meters)}/>
    <text class="meters" data-meters={meters} x="-5" y={plot.y(100 * meters) + 4.0}>
      "{meters} m"
    </text>
  }
  for hour in numbers(plot.first_hour, plot.last_hour)
      .filter(it => words.hour_of_day(it) % 3 == 0) {
    <path class="grid" d="M {plot.x(hour)} 0 V {height + 3.0}"/>
    <text x={plot.x(hour)} y={height + 15.0}>{words.time(hour)}</text>
  }
}

view Silences(plot: Plot, readings: [Reading]) {
  for span in runs(readings.map(reading => reading is none)) key span.start {
    left = plot.x(plot.first_hour + span.start) - plot.hour_width() / 2.0
    across = F64(span.hours()) * plot.hour_width()
    <rect class="silence" x={left} width={across} height={height}/>
    <text x={left + across / 2.0} y={height - 6.0}>"silent"</text>
  }
}
