// How times, levels and rises are written, and what each of a shift's figures means.
import ../rules/river { wobble }
import ../rules/score { most_notice, reversal_window }
import ../rules/situation { Situation }
import ../rules/verdict { Measure }

// Every shift begins at 06:00 on a Monday, and its lead-in on the Sunday.
const first_hour = 24 + 6
const days: List<Text> = ["Sun", "Mon", "Tue", "Wed"]

pub fn hour_of_day(hour: Int) -> Int { (first_hour + hour) % 24 }

pub fn time(hour: Int) -> Text { "{hour_of_day(hour).zero_pad(2)}:00" }

pub fn day_and_time(hour: Int) -> Text { "{days[(first_hour + hour) / 24]} {time(hour)}" }

// The label of whatever opens a replay.
pub fn replay(town: Str, hour: Int) -> Text { "Replay {town} at {day_and_time(hour)}" }

pub fn meters(centimeters: Int) -> Text { "{(F64(centimeters) / 100.0).to_fixed(2)} m" }

// A change that may be only a gauge's wobble earns no arrow.
fn arrow(rise: Int) -> Text? {
  if rise > wobble { "▲" } else if rise < -wobble { "▼" } else { none }
}

pub fn trend(rise: Int) -> Text {
  if arrow(rise) is some(mark) { "{mark} {rise.abs()} cm" } else { "steady" }
}

// A station's reading, measured from its flood line.
pub fn standing(now: Situation, id: Int) -> Text {
  room = now.room(id) else return "Gauge silent"
  if room > 0 {
    "{room} cm below the line"
  } else if room == 0 {
    "At the flood line"
  } else {
    "Flooded by {-room} cm"
  }
}

pub fn reading(now: Situation, id: Int) -> Text {
  level = meters(now.reading(id) else return "silent")
  rise = now.rise(id) else return level
  if arrow(rise) is some(mark) { "{level} {mark}" } else { level }
}

pub fn crest(level: Int, flood_line: Int) -> Text {
  if level >= flood_line {
    "Crest {level - flood_line} cm over"
  } else {
    "Crest {flood_line - level} cm under"
  }
}

pub fn definition(measure: Measure) -> Text {
  match measure {
    :notice => "Unbroken warning just before a flood, up to {most_notice} hours for each."
    :missed => "Floods that began with no warning in force."
    :reversals => "Moves that turned back one from the last {reversal_window} hours, except to stand down after a flood."
    :false_alarms => "Warnings during which the town never flooded."
    :unwarned => "Hours that a town spent flooded without a warning."
    :idle => "Hours of warning that were neither notice nor flood."
    :abandoned => "Floods that had notice, but then an hour under water without a warning. The notice still counts, but the headline weighs each like a missed flood."
  }
}
