// The whole truth of an exercise, and the part of it that has been revealed.
import ./river { Readings, River }

// The readings of these hours before the shift are known from the start.
pub const lead_in = 16

// The water's real level, which it has whether or not the gauge says so.
pub data Sample { level: Int, is_silent: Bool }

// `samples` has a row for each hour, beginning with the lead-in, and a column for each station.
pub data Scenario { river: River, samples: List<List<Sample>> }

fn report(samples: [Sample]) -> Readings {
  samples.map(sample => if sample.is_silent { none } else { some(sample.level) })
}

// The readings up to and including this hour of the shift, whose first hour is 0.
pub fn Scenario.revealed(self, hour: Int) -> List<Readings> {
  require 0 <= hour < @samples.size - lead_in
  claim result.size == lead_in + hour + 1
  claim every at, readings in result {
    readings.size == @samples[at].size and every id, sample in @samples[at] {
      readings[id] == if sample.is_silent { none } else { some(sample.level) }
    }
  }

  @samples[..=lead_in + hour].map(report)
}

// The real level at a station in each hour of the shift.
pub fn Scenario.levels(self, id: Int) -> List<Int> {
  claim result.size == @samples.size - lead_in
  claim every hour, level in result { level == @samples[lead_in + hour][id].level }

  @samples[lead_in..].map(row => row[id].level)
}

// A town is flooded from the moment that the water reaches its line, even if its gauge is silent.
pub fn Scenario.flooded(self, id: Int) -> List<Bool> {
  @levels(id).map(level => level >= @river.stations[id].flood_line)
}
