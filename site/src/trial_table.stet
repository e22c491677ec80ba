// A trial, night by night.
import fields
import time { Date }
import extra/data_table
import ../../share/site_time
import ../../share/trial_scope { Scope }
import ../../share/words
import ../../src/trial { Comparison }

data Row { night: Date, published: Duration, tried: Duration, gain: Duration }
Row is fields.Fields

fn Row.new(compared: Comparison) -> Row {
  (published, tried) = (compared.published.closed, compared.tried.closed)
  Row { night: compared.night, published, tried, gain: published - tried }
}

pub view TrialTable(compared: List<Comparison>, scope: Scope, charted: Date, on.pick: Date) {
  live columns = [
    data_table.column("night", "Night of"),
    data_table.column("tried", "Closed as tried", numeric: true),
    data_table.column("published", "Closed as published", numeric: true),
    data_table.column("gain", scope.gain_title, numeric: true),
  ]
  live table = data_table.table(compared.map(Row.new), row => "{row.night}", @columns)

  <div>
    <data_table.Table table={@table} label="Night by night">
      view cell(row, field) {
        match field {
          "night" => <button
            class="link row-link"
            aria-current={if row.night == charted { "true" }}
            on.click={on.pick(row.night)}
          >
            {site_time.short_night_name(row.night)}
          </button>
          "tried" => "{words.length(row.tried)}"
          "published" => "{words.length(row.published)}"
          else => "{words.gain(row.gain)}"
        }
      }
    </data_table.Table>
    <data_table.Footer table={@table}/>
  </div>
}
