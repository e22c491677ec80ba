// The list of nights that have readings.
import fields
import icons { Icon }
import time { Date }
import extra/data_table
import ../../share/site_time
import ../../share/weather { Level }
import ../../share/words
import ../../src/nights { Peaks, Summary }
import ./layout { Shell }
import ./timeline { Axis, Legend, Strip }

view NightsScreen(before: Date? = none) at "/nights" in Shell {
  live page = await Server.nights.list(before)

  <title>"Nights"</title>
  <header>
    <hgroup>
      <h1>"Nights"</h1>
      <p>"What the limits of the time allowed, from each night's first reading to its last."</p>
    </hgroup>
    <a class="button" href="/nights/lost"><Icon name={icons.hourglass}/>"Time lost"</a>
  </header>
  if @page.nights.is_empty() {
    <div class="empty">
      <Icon name={icons.calendar_days}/>
      <h2>"No nights yet"</h2>
      <p>"A night appears here with its first reading."</p>
    </div>
  } else {
    <Legend/>
    <NightTable summaries={@page.nights}/>
  }
  <nav class="row">
    if before is not none { <a href="/nights">"Latest nights"</a> }
    if @page.has_earlier and @page.nights.last() is some(oldest) {
      <a class="end" href="/nights?before={oldest.night}">"Earlier nights"</a>
    }
  </nav>
}

// What the columns sort by.
data Row {
  night: Date,
  open: Duration,
  closed: Duration,
  closures: Int,
  wind: Level?,
  humidity: Level?,
}

Row is fields.Fields

fn Row.new(summary: Summary) -> Row {
  Summary { night, outcome, peaks } = summary
  Row {
    night,
    open: outcome.open,
    closed: outcome.closed,
    closures: outcome.closures,
    wind: peaks.wind,
    humidity: peaks.humidity,
  }
}

view NightTable(summaries: List<Summary>) {
  live columns = [
    data_table.column("night", "Night of"),
    data_table.column("strip", "Dusk to dawn", cell_class: "strip-cell", has_data: false),
    data_table.column("open", "Clear", numeric: true),
    data_table.column("closed", "Closed", numeric: true),
    data_table.column("closures", "Closures"),
    data_table.column("wind", "Top wind"),
    data_table.column("humidity", "Top humidity"),
  ]
  live table = data_table.table(summaries.map(Row.new), row => "{row.night}", @columns)

  <data_table.Table table={@table} label="Nights">
    view cell(row, field) {
      Summary { outcome, peaks, .. } =
        summaries.first_where(it => it.night == row.night) else return
      match field {
        "night" => <a class="row-link" href="/nights/{row.night}">
          {site_time.short_night_name(row.night)}
        </a>
        "strip" => <Strip spans={outcome.spans} axis={Axis.of_night(row.night, outcome.spans)}/>
        "open" => "{words.length(row.open)}"
        "closed" => "{words.length(row.closed)}"
        "closures" => "{row.closures}"
        "wind" => "{words.amount_or_blank(:wind, peaks.wind)}"
        else => "{top_humidity(peaks)}"
      }
    }
  </data_table.Table>
}

fn top_humidity(peaks: Peaks) -> Text {
  if peaks.is_wind_only {
    words.wind_only
  } else {
    words.amount_or_blank(:humidity, peaks.humidity)
  }
}
