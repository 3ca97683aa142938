// The debrief's tables. A column that shows a time or a phrase holds a number, so that it sorts
// well.
import fields
import extra/data_table { column }
import ../rules/review { Calls, Review, TownReview }
import ../rules/stance { longest_safe_run }
import ../rules/verdict { Measure }
import ./replay { Cue }
import ./words

data FloodRow {
  id: Int,
  town: Text,
  began: Int,
  hours: Int,
  depth: Int,
  trainee: Int,
  abandoned_at: Int?,
  adviser: Int,
}

FloodRow is fields.Fields

data AlarmRow { id: Int, who: Text, town: Text, issued: Int, hours: Int, closest: Int }
AlarmRow is fields.Fields

data ReversalRow { id: Int, who: Text, town: Text, hour: Int, move: Text }
ReversalRow is fields.Fields

data RunRow { run: Int, notice: Int, missed: Int, reversals: Int, false_alarms: Int, idle: Int }
RunRow is fields.Fields

// How far over the flood line the water came in these hours. It's negative if the town stayed dry.
fn depth(town: TownReview, start: Int, end: Int) -> Int {
  highest = town.water[start..min(end, town.water.size)].max() else panic("a span has an hour")
  highest - town.station.flood_line
}

// Both forecasters are scored on the same water, so their lists have the same floods in order.
// Only the trainee can abandon one.
fn flood_rows(town: TownReview) -> List<FloodRow> {
  List.filled_by(town.trainee.score.floods.size, at => {
    flood = town.trainee.score.floods[at]
    FloodRow {
      id: town.id,
      town: town.station.name,
      began: flood.span.start,
      hours: flood.span.hours(),
      depth: depth(town, flood.span.start, flood.span.end),
      trainee: flood.notice,
      abandoned_at: if flood.outcome() is :abandoned(hour) { hour } else { none },
      adviser: town.adviser.score.floods[at].notice,
    }
  })
}

fn alarm_rows(town: TownReview, who: Str, calls: Calls) -> List<AlarmRow> {
  calls.score.false_alarms.map(alarm => AlarmRow {
    id: town.id,
    who,
    town: town.station.name,
    issued: alarm.start,
    hours: alarm.hours(),
    closest: -depth(town, alarm.start, alarm.end + 1),
  })
}

// A reversal turns back an earlier move, so it's never in the first hour.
fn reversal_rows(town: TownReview, who: Str, calls: Calls) -> List<ReversalRow> {
  calls.score.reversals.map(hour => ReversalRow {
    id: town.id,
    who,
    town: town.station.name,
    hour,
    move: "{calls.levels[hour - 1].label} to {calls.levels[hour].label}",
  })
}

// A town's name, which makes its whole row open the replay.
view ReplayLink(name: Str, cue: Cue, on.replay: Cue) {
  <button class="link row-link" aria-label={words.replay(name, cue.hour)} on.click={on.replay(cue)}>
    {name}
  </button>
}

pub view FloodLedger(review: Review, on.replay: Cue) {
  live rows = review.towns.flat_map(flood_rows)
  live columns = [
    column("town", "Town"),
    column("began", "Began"),
    column("hours", "Lasted", numeric: true),
    column("depth", "Over the line", numeric: true),
    column("trainee", "Your notice", numeric: true),
    column("adviser", "Adviser's notice", numeric: true),
  ]
  live table = data_table.table(
    @rows,
    row => "{row.town} {row.began}",
    @columns,
    default_sort: "began",
    is_paged: false,
  )

  <data_table.Table table={@table} label="Floods" id="floods">
    view cell(row, field) {
      match field {
        // No exercise has a flood in its first hours, so there's always one before.
        "town" => <ReplayLink
          name={row.town}
          cue={Cue { hour: row.began - 1, town: row.id }}
          on.replay={on.replay(value)}
        />
        "began" => "{words.day_and_time(row.began)}"
        "hours" => "{row.hours} h"
        "depth" => "{row.depth} cm"
        "trainee" => <Notice hours={row.trainee} abandoned_at={row.abandoned_at}/>
        else => <Notice hours={row.adviser}/>
      }
    }
  </data_table.Table>
}

view Notice(hours: Int, abandoned_at: Int? = none) {
  if hours == 0 {
    <b class="danger">"Missed"</b>
  } else if abandoned_at is some(hour) {
    // A cell would otherwise cut the hour off.
    <span style.white-space="normal">
      "{hours} h, "
      <b class="danger" style.display="inline-block">"abandoned {words.day_and_time(hour)}"</b>
    </span>
  } else {
    "{hours} h"
  }
}

pub view AlarmLedger(review: Review, on.replay: Cue) {
  live rows = review.towns.flat_map(town => alarm_rows(town, "You", town.trainee))
    + review.towns.flat_map(town => alarm_rows(town, "Adviser", town.adviser))
  live columns = [
    column("town", "Town"),
    column("who", "Raised by"),
    column("issued", "Issued"),
    column("hours", "Stood for", numeric: true),
    column("closest", "Closest the water came", numeric: true),
  ]
  live table = data_table.table(
    @rows,
    row => "{row.who} {row.town} {row.issued}",
    @columns,
    default_sort: "issued",
    is_paged: false,
  )

  <data_table.Table
    table={@table}
    label="False alarms"
    id="alarms"
    empty="Neither of you raised a false alarm."
  >
    view cell(row, field) {
      match field {
        "town" => <ReplayLink
          name={row.town}
          cue={Cue { hour: row.issued, town: row.id }}
          on.replay={on.replay(value)}
        />
        "who" => "{row.who}"
        "issued" => "{words.day_and_time(row.issued)}"
        "hours" => "{row.hours} h"
        else => "{row.closest} cm under"
      }
    }
  </data_table.Table>
}

pub view ReversalLedger(review: Review, on.replay: Cue) {
  live rows = review.towns.flat_map(town => reversal_rows(town, "You", town.trainee))
    + review.towns.flat_map(town => reversal_rows(town, "Adviser", town.adviser))
  live columns = [
    column("town", "Town"),
    column("who", "Made by"),
    column("hour", "Hour"),
    column("move", "Move"),
  ]
  live table = data_table.table(
    @rows,
    row => "{row.who} {row.town} {row.hour}",
    @columns,
    default_sort: "hour",
    is_paged: false,
  )

  <data_table.Table
    table={@table}
    label="Reversals"
    id="reversals"
    empty="Neither of you made a needless reversal."
  >
    view cell(row, field) {
      match field {
        "town" => <ReplayLink
          name={row.town}
          cue={Cue { hour: row.hour, town: row.id }}
          on.replay={on.replay(value)}
        />
        "who" => "{row.who}"
        "hour" => "{words.day_and_time(row.hour)}"
        else => "{row.move}"
      }
    }
  </data_table.Table>
}

pub view RunLedger(review: Review, chosen: Int) {
  live rows = List.filled_by(longest_safe_run, at => {
    totals = review.adviser_with(at + 1)
    RunRow {
      run: at + 1,
      notice: totals.notice,
      missed: totals.missed_floods,
      reversals: totals.reversals,
      false_alarms: totals.false_alarms,
      idle: totals.idle_hours,
    }
  })

  live columns = [
    column("run", "Safe readings"),
    column("notice", Measure.notice.label, numeric: true),
    column("missed", Measure.missed.label, numeric: true),
    column("reversals", Measure.reversals.label, numeric: true),
    column("false_alarms", Measure.false_alarms.label, numeric: true),
    column("idle", Measure.idle.label, numeric: true),
  ]
  live table = data_table.table(@rows, row => "{row.run}", @columns, is_paged: false)

  <data_table.Table table={@table} label="Other runs of safe readings" id="runs">
    view cell(row, field) {
      if row.run != chosen {
        "{@table.cell_text(row, field)}"
      } else if field == "run" {
        <b>"Your choice: {row.run}"</b>
      } else {
        <b>{@table.cell_text(row, field)}</b>
      }
    }
  </data_table.Table>
}
