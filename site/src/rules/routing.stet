// Learns how long water takes to reach a town, and how much of it arrives, from the rises so far.
import ./river { Reading }

// Rain on a town lifts it along with its inflows, which would pass for a shorter delay than these.
const possible_delays: List<Int> = [2, 3, 4, 5, 6]

// What's assumed until a rise has been seen to pass.
const usual_delay = 3
const usual_percent = 100

// Movement is a sum of squared hourly rises. Less than this is only a gauge's wobble.
const least_movement = 200

// A town rises by `percent` of what its inflows rose, each its own number of hours earlier.
pub data Routing { delays: List<Int>, percent: Int, is_learned: Bool }

// Centimeters gained since the hour before, or none if the gauge was silent at either time.
pub type Rise = Int?

// Sums of products of the rises that arrived and the town's own, for a least-squares fit.
data Fit { delays: List<Int>, upstream: Int = 0, shared: Int = 0, town: Int = 0 }

pub fn rises_of(readings: [Reading]) -> List<Rise> {
  // A silence is never taken for a fall, or for a flat river.
  claim result.size == readings.size
  claim every hour, rise in result {
    (rise is none) == (hour == 0 or readings[hour] is none or readings[hour - 1] is none)
  }

  claim every hour in 1..result.size {
    if readings[hour - 1] is some(before) and readings[hour] is some(level) {
      result[hour] is some(rise) and rise == level - before
    }
  }

  List.filled_by(readings.size, hour => rise_at(readings, hour))
}

fn rise_at(readings: [Reading], hour: Int) -> Rise {
  if hour == 0 { return none }
  (try readings[hour]) - (try readings[hour - 1])
}

// Tries every choice of delays, and keeps the one that best explains the town's rises.
pub fn learn_routing(town: [Rise], inflows: [List<Rise>]) -> Routing {
  claim result.delays.size == inflows.size
  claim every delay in result.delays { delay > 0 }

  // A negative share would turn a rise upstream into a fall.
  claim result.percent >= 0

  fits = delay_choices(inflows.size).map(delays => fit(town, inflows, delays))
  if fits.max_by(it => it.percent_explained()) is some(best) and best.percent_explained() >= 50 {
    return Routing { delays: best.delays, percent: best.percent(), is_learned: true }
  }

  Routing {
    delays: List.filled(inflows.size, usual_delay),
    percent: usual_percent / max(inflows.size, 1),
    is_learned: false,
  }
}

fn delay_choices(inflows: Int) -> List<List<Int>> {
  claim every delays in result {
    delays.size == inflows and every delay in delays { delay > 0 }
  }

  if inflows == 0 { return [[]] }
  delay_choices(inflows - 1).flat_map(others => possible_delays.map(delay => others + [delay]))
}

// Hours that a silence hides are left out.
fn fit(town: [Rise], inflows: [List<Rise>], delays: [Int]) -> Fit {
  var sums = Fit { delays }
  for hour, known in town {
    rise = known else continue
    arriving = arriving_at(hour, inflows, delays) else continue
    sums.upstream += arriving * arriving
    sums.shared += arriving * rise
    sums.town += rise * rise
  }

  sums
}

fn arriving_at(hour: Int, inflows: [List<Rise>], delays: [Int]) -> Rise {
  var total = 0
  for at, delay in delays {
    if hour < delay { return none }
    total += try inflows[at][hour - delay]
  }

  total
}

fn Fit.percent(self) -> Int { 100 * @shared / @upstream }

fn Fit.percent_explained(self) -> Int {
  if @shared <= 0 or @upstream < least_movement { return 0 }
  100 * @shared * @shared / (@upstream * @town)
}
