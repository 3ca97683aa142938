// Turns hours and water levels into places on a chart.
import ../rules/river { Reading }
import ../rules/spans { runs }
import ./terrain { Point, path_through }

// A chart that's `width` by `height`, whose left edge is `first_hour` and whose foot is `low`.
pub data Plot { first_hour: Int, last_hour: Int, low: Int, high: Int, width: F64, height: F64 }

pub fn Plot.x(self, hour: Int) -> F64 { F64(hour - @first_hour) * @hour_width() }

pub fn Plot.y(self, level: Int) -> F64 { F64(@high - level) * @height / F64(@high - @low) }

pub fn Plot.hour_width(self) -> F64 { @width / F64(@last_hour - @first_hour) }

fn Plot.points(self, start: Int, levels: [Int]) -> List<Point> {
  List.filled_by(levels.size, at => Point { x: @x(start + at), y: @y(levels[at]) })
}

// A line through a level for each hour from `start` on.
pub fn Plot.line(self, start: Int, levels: [Int]) -> Text { path_through(@points(start, levels)) }

// The same line, closed along the foot of the chart.
pub fn Plot.area(self, start: Int, levels: [Int]) -> Text {
  "{@line(start, levels)} V {@height} H {@x(start)} Z"
}

// A flat line across the whole chart.
pub fn Plot.across(self, level: Int) -> Text {
  path_through([Point { x: 0.0, y: @y(level) }, Point { x: @width, y: @y(level) }])
}

// An unbroken run of readings.
pub data Stretch { start: Int, levels: List<Int> }

// Splits readings at each silence, so that no line is ever drawn across one.
pub fn stretches(start: Int, readings: [Reading]) -> List<Stretch> {
  runs(readings.map(reading => reading is not none)).map(span => Stretch {
    start: start + span.start,
    levels: readings[span.start..span.end].filter_map(reading => reading),
  })
}
