// The finished attempts side by side, from which the debrief's is chosen.
import fields
import extra/data_table { column }
import ../rules/attempts { Attempt }
import ../rules/review { review_shift }
import ../rules/scenario { Scenario }
import ../rules/score { Totals }
import ../rules/verdict { Measure, headline }
import ./ledgers { totals_field }
import ./words

data AttemptRow {
  number: Int,
  name: Text,
  has_hindsight: Bool,
  began: Text,
  headline: Text,
  totals: Totals,
}

AttemptRow is fields.Fields

fn beginning(attempt: Attempt) -> Text {
  origin = attempt.origin else return "From the start"
  "From attempt {origin.attempt}, {words.day_and_time(origin.hour)}"
}

fn attempt_row(scenario: Scenario, attempt: Attempt) -> AttemptRow {
  review = review_shift(scenario, attempt.shift)
  AttemptRow {
    number: attempt.number,
    name: "Attempt {attempt.number}",
    has_hindsight: attempt.has_hindsight(),
    began: beginning(attempt),
    headline: headline(review.trainee, review.adviser),
    totals: review.trainee,
  }
}

fn figure_column(measure: Measure) -> data_table.Column {
  column(totals_field(measure), measure.label, sortable: false, width: 92, numeric: true)
}

pub view Hindsight() { <span class="badge warning">"With hindsight"</span> }

pub view AttemptList(scenario: Scenario, finished: [Attempt], chosen: Int, on.choose: Int) {
  live rows = finished.map(attempt => attempt_row(scenario, attempt))
  live columns = [
    column("name", "Attempt", sortable: false, width: 124),
    column("began", "Began", sortable: false, width: 132),
    column("headline", "Headline", sortable: false),
  ] + Measure.all.map(figure_column)
  live table = data_table.table(@rows, row => row.name, @columns, is_paged: false)

  <data_table.Table table={@table} label="Attempts" id="attempts" class="attempts">
    view cell(row, field) {
      if field == "name" {
        <button
          class="link row-link"
          aria-current={if row.number == chosen { some("true") } else { none }}
          on.click={on.choose(row.number)}
        >
          {row.name}
        </button>
        if row.has_hindsight { " " <Hindsight/> }
      } else {
        "{@table.cell_text(row, field)}"
      }
    }
  </data_table.Table>
}
