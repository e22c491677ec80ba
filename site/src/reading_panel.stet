// The latest reading, when the next is due, and the form that logs it.
import time { TimeOfDay }
import widgets/toasts
import ../../share/logged { Logged }
import ../../share/site_time { clock, night_of }
import ../../share/weather { Conditions, Level, Measure, Sample, shelf_life }
import ../../share/words
import ../../src/readings
import ./layout { Field }
import ./parts { NumberField }
import ./sending

const warning_time = 5m

pub view ReadingPanel(latest: Logged?, humidity: Sample?, now: Moment, may_log: Bool) {
  <section id="reading" class="card stack">
    <h2>"Weather"</h2>

    // An old reading isn't shown, since it could be taken for the weather now.
    if latest is some(reading) and now - reading.at <= shelf_life {
      <Latest reading={reading} humidity={humidity} now={now}/>
    } else {
      <p class="status danger due">"No current reading"</p>
    }
    if may_log { <ReadingForm/> }
  </section>
}

// A wind-only reading doesn't put off the next humidity, so the older of the two says what's due.
view Latest(reading: Logged, humidity: Sample?, now: Moment) {
  live due = (humidity?.at else reading.at) + shelf_life

  <dl class="figures pair">
    <Figure measure={:wind} at={reading.at} level={reading.current.conditions.wind}/>
    if humidity is some(sample) {
      <Figure measure={:humidity} at={sample.at} level={sample.level}/>
    } else {
      <div><dt>"Humidity"</dt><dd class="danger">"No reading"</dd></div>
    }
  </dl>
  <p class="status due" class.warning={@due - now <= warning_time}>
    "{what_is_due(reading, humidity)} due by {clock(@due)}, in {words.length(@due - now)}"
  </p>
}

fn what_is_due(latest: Logged, humidity: Sample?) -> Text {
  sample = humidity else return "Wind"
  if sample.at < latest.at { "Humidity" } else { "Next" }
}

view Figure(measure: Measure, at: Moment, level: Level?) {
  <div>
    <dt>"{measure.title} at {clock(at)}"</dt><dd>{words.amount_or_blank(measure, level)}</dd>
  </div>
}

view ReadingForm() {
  var refusal: Text? = none
  var already_logged: List<Logged> = []

  // Returns false if the minute already has a reading.
  fn log(conditions: Conditions, note: readings.Remark, taken_at: TimeOfDay?) -> Bool {
    :minute_taken(at, message) = await sending.send(conditions, note, taken_at) else return true
    @refusal = message
    @already_logged = await Server.readings.timed(at)
    false
  }

  // Numbers that came back after a reload would be old weather, so the device doesn't keep them.
  <form
    data-never-store=""
    on.submit={
      (@refusal, @already_logged) = (none, [])
      if await log(form) {
        form.reset()
        toasts.show("Reading logged")
      }
    }
  >
    <div class="pair">
      <NumberField label="Wind" unit={Measure.wind.unit} name="wind"/>
      <NumberField label="Humidity" unit={Measure.humidity.unit} name="humidity"/>
    </div>
    <label><input type="checkbox" name="is_wind_only"/>"Wind only"</label>
    <div class="pair">
      <Field label="Time, if not now" name="taken_at" placeholder="HH:MM" autocomplete="off"/>
      <Field label="Note" name="note" autocomplete="off"/>
    </div>
    if @refusal is some(message) {
      <MinuteTaken message={message} already_logged={@already_logged}/>
    }
    <footer>
      <small class="muted">"A blank is never safe."</small>
      <button class="primary">"Log reading"</button>
    </footer>
  </form>
}

view MinuteTaken(message: Str, already_logged: List<Logged>) {
  <div class="form-error stack" role="alert">
    <span>"Not logged. {message}"</span>
    for reading in already_logged {
      <a href="/nights/{night_of(reading.at)}?correcting={reading.id}">
        "Correct the {clock(reading.at)} reading"
        if already_logged.size > 1 { " of {words.levels(reading.current.conditions)}" }
      </a>
    }
  </div>
}
