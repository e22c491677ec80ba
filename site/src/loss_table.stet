// Which limits kept the dome closed, on one night or over several.
import fields
import extra/data_table { Query }
import ../../share/words
import ../../src/losses { Hold, Losses }

pub const several_title = "Several limits at once"
pub const missing_title = "Missing readings"

// A row that isn't a limit's has only a cause and a time alone.
data Row {
  cause: Text,
  equipment_id: Text? = none,
  measure: Text = "",
  held: Duration? = none,
  alone: Duration,
}

Row is fields.Fields

fn Row.new(hold: Hold) -> Row {
  Hold { equipment_id, equipment, measure, held, alone } = hold
  Row { cause: equipment, equipment_id, measure: measure.title, held: 1m * held, alone: 1m * alone }
}

pub view LossTable(lost: Losses, closed: Duration) {
  live rows = lost.holds.map(Row.new) + [
    Row { cause: several_title, alone: 1m * lost.several },
    Row { cause: missing_title, alone: 1m * lost.missing },
    Row { cause: "Total closed", alone: closed },
  ]

  // The last three rows always follow the limits, so there's no sorting and only one page.
  live columns = [
    data_table.column("cause", "Cause", sortable: false),
    data_table.column("measure", "Measure", sortable: false),
    data_table.column("held", "Held", sortable: false, numeric: true),
    data_table.column("alone", "Held alone", sortable: false, numeric: true),
  ]
  live table = data_table.table(@rows, row => "{row.measure}/{row.cause}", @columns, Query {
    page_size: @rows.size,
  })

  <div class="losses stack">
    <data_table.Table table={@table} label="Time lost" cards={false}>
      view cell(row, field) {
        match field {
          "cause" => if row.equipment_id is some(id) {
            <a href="/book/{id}">{row.cause}</a>
          } else {
            "{row.cause}"
          }
          "measure" => "{row.measure}"
          "held" => if row.held is some(time) { "{words.length(time)}" }
          else => "{words.length(row.alone)}"
        }
      }
    </data_table.Table>
    <p class="muted">
      "A limit holds the minutes in which it applied and wasn't met, apart from those with no reading. "
      "The last column counts each closed minute once."
    </p>
  </div>
}
