// Picks out the readings that a forecaster would write in the duty log.
import ./river { Reading, Station }
import ./scenario { lead_in }
import ./situation { Situation }

// A hill gauge that rises this many centimeters in an hour is in heavy rain.
pub const fast_rise = 10

pub table Event | phrase: Str {
  rising        | "is rising fast"
  flooded       | "has flooded"
  cleared       | "is back below its flood line"
  silenced      | "has gone silent"
  restored      | "is reporting again"
}

pub data Entry { hour: Int, station: Int, event: Event }

// The log so far, with the latest hour first.
pub fn duty_log(now: Situation) -> List<Entry> {
  var entries = List<Entry>()
  for id, station in now.river.stations {
    readings = now.readings(id)
    for hour in 1..=now.hour {
      if latest_event(station, readings[..=lead_in + hour]) is some(event) {
        entries.push(Entry { hour, station: id, event })
      }
    }
  }

  entries.sorted_by(entry => -entry.hour)
}

fn latest_event(station: Station, readings: [Reading]) -> Event? {
  // A silence never ends a flood. That takes a reading below the line.
  claim if result is some(:cleared) {
    readings.last() is some(some(level)) and level < station.flood_line
  }

  [.., earlier, before, latest] = readings else return none
  level = latest else return if before is none { none } else { some(:silenced) }

  // A flood is measured from the last reading that was heard, since it may begin during a silence.
  last_heard = readings[..readings.size - 1].filter_map(reading => reading).last() else level
  if station.is_town() {
    if last_heard < station.flood_line <= level { return :flooded }
    if level < station.flood_line <= last_heard { return :cleared }
  }

  if before is none { return :restored }
  if not station.is_town() and is_fast(before, latest) and not is_fast(earlier, before) {
    return :rising
  }

  none
}

fn is_fast(before: Reading, after: Reading) -> Bool {
  before is some(from) and after is some(to) and to - from >= fast_rise
}
