// The debrief's tables. A column that shows a time or a phrase holds a number, so that it sorts
// well.
import fields
import extra/data_table { column }
import ../rules/review { Calls, Review, TownReview }
import ../rules/score { Totals }
import ../rules/stance { longest_safe_run }
import ../rules/verdict { Measure }
import ./replay { Cue }
import ./words

data FloodRow {
  town_id: Int,
  town: Text,
  began: Int,
  hours: Int,
  depth: Int,
  trainee: Int,
  abandoned_at: Int?,
  adviser: Int,
}

FloodRow is fields.Fields

// A false alarm or a reversal, with the `details` that only its own kind has.
data MistakeRow<T> { town_id: Int, town: Text, who: Text, hour: Int, details: T }
MistakeRow<T: fields.Fields> is fields.Fields

data Alarm { hours: Int, closest: Int }
Alarm is fields.Fields

data Reversal { move: Text }
Reversal is fields.Fields

data RunRow { run: Int, totals: Totals }
RunRow is fields.Fields

// The field that a column reads a measure from, in a row that has `totals`.
pub table totals_field(measure: Measure) -> Str {
  :notice       => "totals.notice"
  :missed       => "totals.missed_floods"
  :reversals    => "totals.reversals"
  :false_alarms => "totals.false_alarms"
  :unwarned     => "totals.unwarned_hours"
  :idle         => "totals.idle_hours"
  :abandoned    => "totals.abandoned_floods"
}

// How far over the flood line the water came in these hours. It's negative if the town stayed dry.
fn depth(town: TownReview, start: Int, end: Int) -> Int {
  highest = town.water[start..min(end, town.water.size)].max() else panic("a span has an hour")
  highest - town.station.flood_line
}

// Both forecasters are scored on the same water, so their lists have the same floods in order.
// Only the trainee can abandon one.
fn flood_rows(town: TownReview) -> List<FloodRow> {
  List.filled_by(town.trainee.score.floods.size, at => {
    flood = town.trainee.score.floods[at]
    FloodRow {
      town_id: town.id,
      town: town.station.name,
      began: flood.span.start,
      hours: flood.span.hours(),
      depth: depth(town, flood.span.start, flood.span.end),
      trainee: flood.notice,
      abandoned_at: if flood.outcome() is :abandoned(hour) { hour } else { none },
      adviser: town.adviser.score.floods[at].notice,
    }
  })
}

// The trainee's mistakes of one kind, and then the adviser's. `find` gives the hour and details of
// each.
fn mistake_rows<T: Copy>(
  review: Review,
  find: fn(TownReview, Calls) -> List<(Int, T)>,
) -> List<MistakeRow<T>> {
  review.towns.flat_map(town => rows_for(town, "You", find(town, town.trainee)))
    + review.towns.flat_map(town => rows_for(town, "Adviser", find(town, town.adviser)))
}

fn rows_for<T: Copy>(town: TownReview, who: Str, found: [(Int, T)]) -> List<MistakeRow<T>> {
  found.map(((hour, details)) => MistakeRow {
    town_id: town.id,
    town: town.station.name,
    who,
    hour,
    details,
  })
}

fn alarms(town: TownReview, calls: Calls) -> List<(Int, Alarm)> {
  calls.score.false_alarms.map(span => {
    (span.start, Alarm { hours: span.hours(), closest: -depth(town, span.start, span.end + 1) })
  })
}

// A reversal turns back an earlier move, so it's never in the first hour.
fn reversals(_town: TownReview, calls: Calls) -> List<(Int, Reversal)> {
  calls.score.reversals.map(hour => {
    (hour, Reversal { move: "{calls.levels[hour - 1].label} to {calls.levels[hour].label}" })
  })
}

// A town's name, which makes its whole row open the replay.
view ReplayLink(name: Str, cue: Cue, on.replay: Cue) {
  <button class="link row-link" aria-label={words.replay(name, cue.hour)} on.click={on.replay(cue)}>
    {name}
  </button>
}

pub view FloodLedger(review: Review, on.replay: Cue) {
  live rows = review.towns.flat_map(flood_rows)
  live columns = [
    column("town", "Town"),
    column("began", "Began"),
    column("hours", "Lasted", numeric: true),
    column("depth", "Over the line", numeric: true),
    column("trainee", "Your notice", numeric: true),
    column("adviser", "Adviser's notice", numeric: true),
  ]
  live table = data_table.table(
    @rows,
    row => "{row.town} {row.began}",
    @columns,
    default_sort: "began",
    is_paged: false,
  )

  <data_table.Table table={@table} label="Floods" id="floods">
    view cell(row, field) {
      match field {
        // No exercise has a flood in its first hours, so there's always one before.
        "town" => <ReplayLink
          name={row.town}
          cue={Cue { hour: row.began - 1, town: row.town_id }}
          on.replay={on.replay(value)}
        />
        "began" => "{words.day_and_time(row.began)}"
        "hours" => "{row.hours} h"
        "depth" => "{row.depth} cm"
        "trainee" => <Notice hours={row.trainee} abandoned_at={row.abandoned_at}/>
        "adviser" => <Notice hours={row.adviser}/>
        else => "{panic("there's no such column")}"
      }
    }
  </data_table.Table>
}

view Notice(hours: Int, abandoned_at: Int? = none) {
  if hours == 0 {
    <b class="danger">"Missed"</b>
  } else if abandoned_at is some(hour) {
    // A cell would otherwise cut the hour off.
    <span style.white-space="normal">
      "{hours} h, "
      <b class="danger" style.display="inline-block">"abandoned {words.day_and_time(hour)}"</b>
    </span>
  } else {
    "{hours} h"
  }
}

pub view AlarmLedger(review: Review, on.replay: Cue) {
  <MistakeLedger
    rows={mistake_rows(review, alarms)}
    columns={[
      column("town", "Town"),
      column("who", "Raised by"),
      column("hour", "Issued"),
      column("details.hours", "Stood for", numeric: true),
      column("details.closest", "Closest the water came", numeric: true),
    ]}
    label="False alarms"
    id="alarms"
    empty="Neither of you raised a false alarm."
    on.replay={on.replay(value)}
  >
    view detail(alarm, field) {
      match field {
        "details.hours" => "{alarm.hours} h"
        "details.closest" => "{alarm.closest} cm under"
        else => "{panic("there's no such column")}"
      }
    }
  </MistakeLedger>
}

pub view ReversalLedger(review: Review, on.replay: Cue) {
  <MistakeLedger
    rows={mistake_rows(review, reversals)}
    columns={[
      column("town", "Town"),
      column("who", "Made by"),
      column("hour", "Hour"),
      column("details.move", "Move"),
    ]}
    label="Reversals"
    id="reversals"
    empty="Neither of you made a needless reversal."
    on.replay={on.replay(value)}
  >
    view detail(reversal, field) {
      match field {
        "details.move" => "{reversal.move}"
        else => "{panic("there's no such column")}"
      }
    }
  </MistakeLedger>
}

// `detail` draws the columns that come from a row's details.
view MistakeLedger<T: fields.Fields + Owned + Copy>(
  rows: List<MistakeRow<T>>,
  columns: List<data_table.Column>,
  label: Str,
  id: Literal,
  empty: Str,
  detail: view(T, Text),
  on.replay: Cue,
) {
  live table = data_table.table(
    rows,
    row => "{row.who} {row.town} {row.hour}",
    columns,
    default_sort: "hour",
    is_paged: false,
  )

  <data_table.Table table={@table} label={label} id={id} empty={empty}>
    view cell(row, field) {
      match field {
        "town" => <ReplayLink
          name={row.town}
          cue={Cue { hour: row.hour, town: row.town_id }}
          on.replay={on.replay(value)}
        />
        "who" => "{row.who}"
        "hour" => "{words.day_and_time(row.hour)}"
        else => detail(row.details, field)
      }
    }
  </data_table.Table>
}

const run_measures: List<Measure> = [:notice, :missed, :reversals, :false_alarms, :idle]

pub view RunLedger(review: Review, chosen: Int) {
  live rows = List.filled_by(longest_safe_run, at => RunRow {
    run: at + 1,
    totals: review.adviser_with(at + 1),
  })

  live columns = [column("run", "Safe readings")]
    + run_measures.map(measure => column(totals_field(measure), measure.label, numeric: true))
  live table = data_table.table(@rows, row => "{row.run}", @columns, is_paged: false)

  <data_table.Table table={@table} label="Other runs of safe readings" id="runs">
    view cell(row, field) {
      if row.run != chosen {
        "{@table.cell_text(row, field)}"
      } else if field == "run" {
        <b>"Your choice: {row.run}"</b>
      } else {
        <b>{@table.cell_text(row, field)}</b>
      }
    }
  </data_table.Table>
}
