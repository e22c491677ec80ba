// What a limit would have done on past nights, beside what the published one would have.
import time { Date }
import ../../share/logged { samples_of }
import ../../share/site_time
import ../../share/trial_scope { Scope }
import ../../share/weather { Limit, Measure }
import ../../share/words
import ../../src/equipment { Entry }
import ../../src/nights
import ../../src/trial { Comparison, NightCount, Trial }
import ./chart { Chart }
import ./timeline { Axis, Hours, Legend, Strip }
import ./trial_table { TrialTable }

pub view TrialResults(
  entry: Entry,
  measure: Measure,
  tried: Limit,
  count: NightCount,
  scope: Scope,
) {
  live answer = Server.trial.run(entry.id, measure, tried, count, scope)
  var shown: Trial? = none

  // The last answer stays, dimmed, so that the screen doesn't jump at every key. It keeps the
  // labels of its own scope, so that a limit's own gain is never called time on the sky.
  task keep_answer {
    restart on @answer

    if @answer is not none { @shown = @answer }
  }

  <div class="trial" aria-busy={@answer is none}>
    if @shown is some(result) {
      <Findings name={entry.details.name} measure={measure} result={result}/>
    }
  </div>
}

view Findings(name: Str, measure: Measure, result: Trial) {
  var picked: Date? = none

  // Until one is picked, it charts the night that the revision changes most.
  live charted = result.nights.first_where(it => it.night == @picked)
    else result.nights.max_by(it => ((it.tried.closed - it.published.closed).abs(), it.night))

  if @charted is some(night) {
    if result.is_idle {
      <p class="alert warning">
        "{name} wasn't ticked on those nights, so its limit changes nothing here. "
        "Choose “{Scope.always_in_use.title}” to see what it would do."
      </p>
    }
    <Totals compared={result.nights} scope={result.scope}/>
    <ChartedNight measure={measure} tried={result.tried} compared={night}/>
    <TrialTable
      compared={result.nights}
      scope={result.scope}
      charted={night.night}
      on.pick={
        @picked = value
        Window.scroll_into_view("charted")
      }
    />
  } else {
    <p class="empty">"There are no past readings to try it against yet."</p>
  }
}

view Totals(compared: List<Comparison>, scope: Scope) {
  live closed = compared.sum(it => it.tried.closed / 1m)
  live was_closed = compared.sum(it => it.published.closed / 1m)

  <dl class="stats">
    <div>
      <dt>"Time closed"</dt>
      <dd>{words.length(1m * @closed)}</dd>
      <dd>"{words.length(1m * @was_closed)} as published"</dd>
    </div>
    <div>
      <dt>"Closures"</dt>
      <dd>"{compared.sum(it => it.tried.closures)}"</dd>
      <dd>"{compared.sum(it => it.published.closures)} as published"</dd>
    </div>
    <div>
      <dt>{scope.gain_title}</dt>
      <dd>{words.gain(1m * (@was_closed - @closed))}</dd>
      <dd>"over {compared.size.with_noun("night", "nights")}"</dd>
    </div>
  </dl>
}

view ChartedNight(measure: Measure, tried: Limit, compared: Comparison) {
  live night = Server.nights.one(compared.night)
  live samples = samples_of(@night?.log else [], measure)

  (some(first), some(last)) =
    (compared.tried.spans.first(), compared.tried.spans.last()) else return
  axis = Axis.around(first.start, last.end)

  <div id="charted" class="card stack">
    <h3>"The night of {site_time.night_name(compared.night)}"</h3>
    <Chart measure={measure} samples={@samples} limits={[tried]} axis={axis}/>
    <div>
      <small class="muted">"As tried"</small>
      <Strip spans={compared.tried.spans} axis={axis}/>
      <small class="muted">"As published"</small>
      <Strip spans={compared.published.spans} axis={axis}/>
      <Hours axis={axis}/>
    </div>
    <Legend/>
  </div>
}
