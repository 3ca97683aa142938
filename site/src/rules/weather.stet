// Invents the storms that fall on a river, runs their water down it, and silences some gauges.
import random { Rng }
import ./basin { RiverNumber, invent_river }
import ./river { River, Station }
import ./scenario { Sample, Scenario, lead_in }
import ./spans { Span, runs }

pub table Weather | label: Str    | hours: Int | storms: Int | outages: Int | summary: Str {
  single          | "One storm"   | 30         | 1           | 2            | "A single crest. Learn to read the river."
  twin            | "Twin storms" | 42         | 2           | 4            | "A second crest tests when you stand down."
  wild            | "Storm train" | 48         | 3           | 9            | "Three storms, and the gauges keep failing."
}

// Most weather makes a dull or unfair exercise, so it's drawn again, up to this many times.
const most_draws = 2000

// How a station's water arrives at the next town: after `delay` hours, as this share of its rise.
data Passage { delay: Int, share: F64 }

// One burst of rain, which raises a station by `height` centimeters, `rise_time` hours after it
// starts.
data Burst { start: Int, rise_time: Int, height: Int }

pub fn invent_scenario(number: RiverNumber, weather: Weather) -> Scenario {
  river = invent_river(number)
  passages = draw_passages(river, number)
  var rng = random.stream(number, 2 + Int(weather))
  var scenario = draw_scenario(river, passages, weather, edit rng)
  for _ in 1..most_draws {
    if is_worth_playing(scenario, weather) { break }
    scenario = draw_scenario(river, passages, weather, edit rng)
  }

  silence_gauges(edit scenario, weather, edit rng)
  scenario
}

// A river keeps its travel times in any weather. The last town's passage is never used.
fn draw_passages(river: River, number: RiverNumber) -> List<Passage> {
  var rng = random.stream(number, 1)
  river.ids().map(id => {
    next = river.stations[river.downstream(id) else id]
    length = next.spot.x - river.stations[id].spot.x
    percent = if next.inflows.size > 1 { rng.between(45, 70) } else { rng.between(85, 112) }
    Passage { delay: min(2 + length / 28 + rng.below(2), 6), share: F64(percent) / 100.0 }
  })
}

fn draw_scenario(river: River, passages: [Passage], weather: Weather, edit rng: Rng) -> Scenario {
  hours = lead_in + weather.hours
  storm_starts = List.filled_by(weather.storms, storm => lead_in + 11 * storm + rng.below(3))
  var rises = List<List<F64>>()
  for station in river.stations {
    bursts = draw_bursts(station, storm_starts, edit rng)
    rises.push(List.filled_by(hours, hour => {
      bursts.sum(burst => burst.rise_at(hour))
        + station.inflows.sum(inflow => passages[inflow].carried(rises[inflow], hour))
        + 2.0 * rng.float()
    }))
  }

  samples = List.filled_by(hours, hour => river.ids().map(id => Sample {
    level: river.stations[id].usual_level + rises[id][hour].to_int_clamped(),
    is_silent: false,
  }))

  Scenario { river, samples }
}

// The hills get most of each storm, and a shower in the lead-in that hints at the travel times. A
// town gets a little rain of its own, which no gauge upstream gives away.
fn draw_bursts(station: Station, storm_starts: [Int], edit rng: Rng) -> List<Burst> {
  var bursts = storm_starts.map(start => Burst {
    start: start + rng.below(4),
    rise_time: rng.between(4, 6),
    height: if station.is_town() { rng.between(0, 45) } else { rng.between(40, 240) },
  })

  if not station.is_town() {
    bursts.push(Burst { start: rng.below(4), rise_time: 3, height: rng.between(10, 55) })
  }

  bursts
}

// The water rises quickly and drains slowly.
fn Burst.rise_at(self, hour: Int) -> F64 {
  if hour <= @start { return 0.0 }
  progress = F64(hour - @start) / F64(@rise_time)
  F64(@height) * (progress * (1.0 - progress).exp()).powi(4)
}

// A crest spreads out a little as it travels.
fn Passage.carried(self, upstream: [F64], hour: Int) -> F64 {
  left_at = hour - @delay
  spread = 0.2 * upstream[max(left_at - 1, 0)]
    + 0.6 * upstream[max(left_at, 0)]
    + 0.2 * upstream[max(left_at + 1, 0)]
  @share * spread
}

// An exercise needs floods to warn of and a town that's spared. With more than one storm, it also
// needs a town that floods again.
fn is_worth_playing(scenario: Scenario, weather: Weather) -> Bool {
  floods = scenario.river.towns().map(town => runs(scenario.flooded(town)))
  3 <= floods.count(spans => not spans.is_empty()) <= 5
    and floods.all(spans => are_fair(spans, weather.hours))
    and (weather.storms == 1 or floods.any(spans => spans.size > 1))
}

// Each flood leaves time to warn before it and to stand down after it, and is more than a ripple.
fn are_fair(floods: [Span], hours: Int) -> Bool {
  var dry_since = 1
  for flood in floods {
    if flood.start - dry_since < 4 or flood.hours() < 2 { return false }
    dry_since = flood.end
  }

  hours - dry_since >= 4
}

// Every other outage hides a crest, since that's when real gauges are washed out.
fn silence_gauges(edit scenario: Scenario, weather: Weather, edit rng: Rng) {
  for turn, id in rng.sample(scenario.river.ids(), weather.outages) {
    crest = scenario.levels(id).find_max_by(level => level) else panic("a shift has hours")
    start = if turn % 2 == 0 { crest - rng.between(1, 3) } else { rng.below(weather.hours - 8) }
    for hour in max(start, 2)..min(max(start, 2) + rng.between(3, 5), weather.hours) {
      scenario.samples[lead_in + hour][id].is_silent = true
    }
  }
}
