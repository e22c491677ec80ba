// The limits that apply now, each with what it's waiting for and its author's reason.
import ../../share/site_time { clock, night_of }
import ../../share/weather { Measure, Sample, shelf_life }
import ../../share/words
import ../../src/board { Applied, Board }
import ./parts { MeasureIcon, Quote }

pub view AppliedLimits(current: Board) {
  live holding = current.applied.filter(it => it.status is not :clear)
  live met = current.applied.filter(it => it.status is :clear)

  <Group id="holding" heading="Before the dome may reopen" rows={@holding} now={current.now}/>
  <Group id="met" heading="Limits that are met" rows={@met} now={current.now}/>
}

view Group(heading: Str, rows: List<Applied>, now: Moment, ...section) {
  if rows.is_empty() { return }
  <section class="stack" ...>
    <h2>{heading}</h2>
    for row in rows key (row.equipment_id, row.in_force.measure) { <LimitRow row={row} now={now}/> }
  </section>
}

view LimitRow(row: Applied, now: Moment) {
  <article class="card applied">
    <header class="row">
      <MeasureIcon measure={row.in_force.measure}/>
      <h3><a href="/book/{row.equipment_id}">"{row.equipment}: {row.in_force.measure.name}"</a></h3>
      match row.status {
        :clear => <span class="badge success">"Met"</span>
        :waiting(until) => <span class="badge warning">"{words.length(until - now)} to go"</span>
        :too_high => <span class="badge danger">"Too high"</span>
        :missing => <span class="badge danger">"No reading"</span>
      }
    </header>
    <div>
      <p class="need">{need(row)}</p>
      if row.status is not :clear { <p class="story muted">{story(row, now)}</p> }
      if row.status is :waiting(until) and row.wait_began is some(began) {
        <progress
          aria-label="Minutes waited"
          value={(now - began) / 1m}
          max={(until - began) / 1m}
        ></progress>
      }
    </div>
    <div class="reason">
      <Quote reason={row.in_force.wording.reason} author={row.in_force.author}/>
    </div>
  </article>
}

// What has to happen next.
fn need(row: Applied) -> Text {
  (measure, limit) = (row.in_force.measure, row.in_force.wording.limit)
  below = "below {words.amount(measure, limit.reopen_below)}"
  match row.status {
    :clear => "{words.rule(measure, limit)}."
    :waiting(until) => "{measure.title} must stay {below} until {clock(until)}."
    _ if limit.wait_minutes == 0 => "{measure.title} must read {below}."
    _ => "{measure.title} must read {below}, and stay there for {words.length(limit.wait())}."
  }
}

// What has happened so far.
fn story(row: Applied, now: Moment) -> Text {
  measure = row.in_force.measure
  var text: Text = match row.closed_by {
    :reading(sample) => "Closed {blame(measure, sample)}."
    :gap(since) if night_of(since + shelf_life) == night_of(now) =>
      "Closed when no reading came within {words.length(shelf_life)} of the one at {clock(since)}."
    :gap(_) | :no_readings => "Each night begins closed."
  }

  if row.restarted_by is some(sample) {
    text.add(" A wait was cut short {blame(measure, sample)}.")
  }

  if row.wait_began is some(began) { text.add(" This wait began at {clock(began)}.") }
  text
}

fn blame(measure: Measure, sample: Sample) -> Text {
  level = sample.level else return "at {clock(sample.at)} by a blank reading"
  "at {clock(sample.at)} by a reading of {words.amount(measure, level)}"
}
