// The latest reading, when the next is due, and the form that logs it.
import time { TimeOfDay }
import widgets/toasts
import ../../share/logged { Logged }
import ../../share/site_time { clock, night_of }
import ../../share/weather { Conditions, Measure, shelf_life }
import ../../share/words
import ../../src/readings
import ./layout { Field }
import ./parts { NumberField }

const warning_time = 5m

pub view ReadingPanel(latest: Logged?, now: Moment, may_log: Bool) {
  <section id="reading" class="card stack">
    <h2>"Weather"</h2>

    // An old reading isn't shown, since it could be taken for the weather now.
    if latest is some(reading) and now - reading.at <= shelf_life {
      <Latest reading={reading} now={now}/>
    } else {
      <p class="status danger due">"No current reading"</p>
    }
    if may_log { <ReadingForm/> }
  </section>
}

view Latest(reading: Logged, now: Moment) {
  live due = reading.at + shelf_life

  <dl class="figures pair">
    for measure in Measure.all {
      <div>
        <dt>"{measure.title} at {clock(reading.at)}"</dt>
        <dd>{words.reading(measure, reading.current.conditions)}</dd>
      </div>
    }
  </dl>
  <p class="status due" class.warning={@due - now <= warning_time}>
    "Next due by {clock(@due)}, in {words.length(@due - now)}"
  </p>
}

view ReadingForm() {
  var refusal: Text? = none
  var already_logged: List<Logged> = []

  // Returns false if the minute already has a reading.
  fn log(conditions: Conditions, note: readings.Remark, taken_at: TimeOfDay?) -> Bool {
    await Server.readings.log(conditions, note, taken_at) catch error {
      (some("minute_taken"), some(typed)) = (error.code, taken_at) else fail error
      @refusal = error.message
      @already_logged = await Server.readings.timed(typed)
      return false
    }

    true
  }

  // Numbers that came back after a reload would be old weather, so the device doesn't keep them.
  <form
    data-never-store=""
    on.submit={
      (@refusal, @already_logged) = (none, [])
      if await log(form) {
        form.reset()
        toasts.show("Reading logged")
      }
    }
  >
    <div class="pair">
      <NumberField label="Wind" unit={Measure.wind.unit} name="wind"/>
      <NumberField label="Humidity" unit={Measure.humidity.unit} name="humidity"/>
    </div>
    <label><input type="checkbox" name="is_wind_only"/>"Wind only"</label>
    <div class="pair">
      <Field label="Time, if not now" name="taken_at" placeholder="HH:MM" autocomplete="off"/>
      <Field label="Note" name="note" autocomplete="off"/>
    </div>
    if @refusal is some(message) {
      <MinuteTaken message={message} already_logged={@already_logged}/>
    }
    <footer>
      <small class="muted">"A blank is never safe."</small>
      <button class="primary">"Log reading"</button>
    </footer>
  </form>
}

view MinuteTaken(message: Str, already_logged: List<Logged>) {
  <div class="form-error stack" role="alert">
    <span>"Not logged. {message}"</span>
    for reading in already_logged {
      <a href="/nights/{night_of(reading.at)}?correcting={reading.id}">
        "Correct the {clock(reading.at)} reading"
        if already_logged.size > 1 { " of {words.levels(reading.current.conditions)}" }
      </a>
    }
  </div>
}
