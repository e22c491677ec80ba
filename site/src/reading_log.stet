// A night's readings, and the form that corrects one.
import calls
import fields
import icons { Icon }
import extra/data_table
import widgets/dialog
import ../../share/logged { Logged, Version }
import ../../share/site_time { clock, day_and_clock, minute_of }
import ../../share/weather { Level, Measure }
import ../../share/words
import ../../src/readings
import ./layout { Field }
import ./parts { FormButtons, NumberField }

// What the columns sort by. `position` is the reading's place in the log, which is in order of
// time.
data Row { id: Text, position: Int, wind: Level?, humidity: Level? }
Row is fields.Fields

fn Row.new(position: Int, reading: Logged) -> Row {
  conditions = reading.current.conditions
  Row { id: reading.id, position, wind: conditions.wind, humidity: conditions.humidity }
}

// `correcting` is the id of the reading whose form is open.
pub view ReadingLog(log: List<Logged>, may_correct: Bool, edit correcting: Text?) {
  live columns = [
    data_table.column("position", "Time", width: 80),
    data_table.column("wind", "Wind", width: 110),
    data_table.column("humidity", "Humidity", width: 110),
    data_table.column("entry", "Logged by", cell_class: "wrap", has_data: false),
    data_table.actions_column("Correct"),
  ]
  live rows = List.filled_by(log.size, i => Row(i, log[i]))
  live table = data_table.table(@rows, row => row.id, @columns, default_sort: "-position")

  <data_table.Table table={@table} label="Readings">
    view cell(row, field) {
      reading = log.get(row.position) else return
      match field {
        "position" => "{clock(reading.at)}"
        "wind" => "{words.reading(:wind, reading.current.conditions)}"
        "humidity" => "{words.reading(:humidity, reading.current.conditions)}"
        "entry" => <Provenance reading={reading}/>
        else => if may_correct {
          <button
            class="ghost icon small"
            aria-label="Correct the {clock(reading.at)} reading"
            data-tip="Correct"
            on.click={@correcting = reading.id}
          >
            <Icon name={icons.pencil}/>
          </button>
        }
      }
    }
  </data_table.Table>
  <data_table.Footer table={@table}/>
  if may_correct and log.first_where(it => it.id == @correcting) is some(reading) {
    <Correction reading={reading} key={reading.id} on.close={@correcting = none}/>
  }
}

view Provenance(reading: Logged) {
  live entered = reading.current.entered_at

  <div class="two-lines provenance">
    <span>{byline(reading.current)}</span>
    if not reading.replaced.is_empty() {
      <span class="badge warning">"Corrected {day_and_clock(@entered)}"</span>
    } else if minute_of(@entered) != reading.at {
      <span class="badge">"Typed in at {clock(@entered)}"</span>
    }
    for i, version in reading.replaced key i {
      <small>"Was {words.levels(version.conditions)} ({byline(version)})"</small>
    }
  </div>
}

fn byline(version: Version) -> Text {
  if version.note.is_blank() { version.operator } else { "{version.operator}: {version.note}" }
}

view Correction(reading: Logged, on.close) {
  live decision = calls.deciding_on(reading)
  live shown = reading.current.conditions

  <dialog.Dialog aria-label="Correct a reading" on.close={on.close()}>
    <h2>"Correct the reading at {clock(reading.at)}"</h2>
    <form
      data-never-store=""
      on.submit={
        await Server.readings.correct(@decision.seen, form)
        await on.close()
      }
    >
      <p class="muted">"This can begin or end a closure. What it said before stays in the log."</p>
      <div class="pair">
        <NumberField label="Correct wind" unit={Measure.wind.unit} name="wind" value={@shown.wind}/>
        <NumberField
          label="Correct humidity"
          unit={Measure.humidity.unit}
          name="humidity"
          value={@shown.humidity}
        />
      </div>
      if @shown.is_wind_only {
        <small class="muted">"It stays wind only, unless you give it a humidity."</small>
      }
      <Field label="What was wrong" name="note" required autocomplete="off"/>
      <FormButtons accept="Save correction" on.cancel={on.close()}/>
    </form>
  </dialog.Dialog>
}
