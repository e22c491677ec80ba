// The latest reading, when the next is due, and the form that logs it.
import widgets/toasts
import ../../share/logged { Logged }
import ../../share/site_time { clock }
import ../../share/weather { Measure, shelf_life }
import ../../share/words
import ../../src/readings
import ./layout { Field }
import ./parts { NumberField }

const warning_time = 5m

pub view ReadingPanel(latest: Logged?, now: Moment, may_log: Bool) {
  <section id="reading" class="card stack">
    <h2>"Weather"</h2>

    // An old reading isn't shown, since it could be taken for the weather now.
    if latest is some(reading) and now - reading.at <= shelf_life {
      <Latest reading={reading} now={now}/>
    } else {
      <p class="status danger due">"No current reading"</p>
    }
    if may_log { <ReadingForm/> }
  </section>
}

view Latest(reading: Logged, now: Moment) {
  live due = reading.at + shelf_life

  <dl class="figures pair">
    for measure in Measure.all {
      <div>
        <dt>"{measure.title} at {clock(reading.at)}"</dt>
        <dd>{words.reading(measure, reading.current.conditions)}</dd>
      </div>
    }
  </dl>
  <p class="status due" class.warning={@due - now <= warning_time}>
    "Next due by {clock(@due)}, in {words.length(@due - now)}"
  </p>
}

view ReadingForm() {
  // Numbers that came back after a reload would be old weather, so the device doesn't keep them.
  <form
    data-never-store=""
    on.submit={
      await Server.readings.log(form)
      form.reset()
      toasts.show("Reading logged")
    }
  >
    <div class="pair">
      <NumberField label="Wind" unit={Measure.wind.unit} name="wind"/>
      <NumberField label="Humidity" unit={Measure.humidity.unit} name="humidity"/>
    </div>
    <div class="pair">
      <Field label="Time, if not now" name="taken_at" placeholder="HH:MM" autocomplete="off"/>
      <Field label="Note" name="note" autocomplete="off"/>
    </div>
    <footer>
      <small class="muted">"A blank is never safe."</small>
      <button class="primary">"Log reading"</button>
    </footer>
  </form>
}
