// Where a limit is written, tried against past readings as it's typed, and published.
import editing { Draft }
import router
import widgets/tabs
import widgets/toasts
import ../../share/site_time
import ../../share/trial_scope { Scope }
import ../../share/weather { Limit, Measure }
import ../../share/words
import ../../src/equipment { Entry }
import ../../src/limits { Wording }
import ../../src/trial { NightCount }
import ./contact { keeping_contact }
import ./layout { Shell }
import ./parts { NumberField }
import ./trial_results { TrialResults }

view LimitScreen(id: Text, measure: Measure) at "/book/{id}/{measure}" in Shell {
  live entry = await Server.equipment.one(id)
  live published = @entry.limits.first_where(it => it.measure == measure)?.wording
  var draft = Draft.of(@published)
  live tried = @draft.limit.value()

  <title>"{@entry.details.name}: {measure.name} limit"</title>
  <header>
    <hgroup>
      <h1>"{@entry.details.name}: {measure.name} limit"</h1>
      <p>
        if @published is some(wording) {
          "As published: {words.rule(measure, wording.limit)}."
        } else {
          "None is published."
        }
      </p>
    </hgroup>
  </header>
  <div class="bench">
    <form
      class="card"
      edits={edit @draft}
      key={id}
      on.submit={
        await Server.limits.publish(id, measure, form)
        toasts.show("Published. It applies from now on.", kind: :success)
        router.push("/book/{id}")
      }
    >
      <LimitFields measure={measure} limit={edit @draft.limit}/>
      if @entry.is_mine {
        <div>
          <label>
            "Reason"
            <textarea aria-label="Reason" value={edit @draft.reason} required></textarea>
            <small>"Operators read this when your limit closes the dome."</small>
          </label>
        </div>
      } else {
        <p class="muted">"Only {@entry.engineer} can publish this limit."</p>
      }
      <div class="right-now">
        if @tried is some(limit) { <RightNow measure={measure} tried={limit}/> }
      </div>
      <footer>
        <button type="button" on.click={router.push("/book/{id}")}>"Back"</button>

        // Enter in a field would press a submit button, so the form has none.
        if @entry.is_mine {
          <button type="button" class="primary" on.click={form.submit()}>"Publish"</button>
        }
      </footer>
    </form>
    <TrialPanel entry={@entry} measure={measure} tried={@tried}/>
  </div>
}

view LimitFields(measure: Measure, edit limit: Draft<Limit>) {
  <div class="pair">
    <NumberField label="Close at" unit={measure.unit} value={edit @limit.close_at} required/>
    <NumberField
      label="Reopen below"
      unit={measure.unit}
      value={edit @limit.reopen_below}
      required
    />
  </div>
  <NumberField label="After a wait of" unit="min" value={edit @limit.wait_minutes} required/>
}

view RightNow(measure: Measure, tried: Limit) {
  live outlook = Server.trial.right_now(measure, tried)
  live link = keeping_contact(@outlook?.as_of)

  match @outlook?.status {
    _ if @link.is_lost => <span class="status">"Right now the server is out of reach."</span>
    some(:clear) => <span class="status success">"Right now it would be met."</span>
    some(:waiting(until)) => <span class="status warning">
      "Right now it would wait until {site_time.clock(until)}."
    </span>
    some(:too_high) => <span class="status danger">"Right now it would close the dome."</span>
    some(:missing) => <span class="status">"Right now there's no reading."</span>
    none => {}
  }
}

table explanation(scope: Scope) -> Str {
  :as_ticked     => "With the other limits as published now, by each past minute's ticks."
  :always_in_use => "With the other limits as published now, and this equipment always ticked."
  :alone         => "This limit alone, as though its equipment had always been in use."
}

view TrialPanel(entry: Entry, measure: Measure, tried: Limit?) {
  var count: NightCount = 30
  var scope = Scope.as_ticked

  <section class="stack">
    <header class="row">
      <h2>"Against past readings"</h2>
      <select class="end" aria-label="Nights to try" value={edit @count}>
        for choice in [1, 7, 30, 90, 365] {
          <option value="{choice}">"Last {choice.with_noun("night", "nights")}"</option>
        }
      </select>
    </header>
    <tabs.Tabs
      id="scopes"
      class="scopes"
      aria-label="View"
      items={Scope.all}
      selected={@scope}
      on.select={@scope = value}
    >
      view label(choice) { {choice.title} }
    </tabs.Tabs>
    <tabs.Panel id="scopes" class="stack">
      <p class="muted">"{explanation(@scope)} Trying it changes nothing."</p>
      if tried is some(limit) {
        <TrialResults entry={entry} measure={measure} tried={limit} count={@count} scope={@scope}/>
      } else {
        <p class="empty">
          "Enter a closing limit, a lower reopening limit and a wait, to see what they'd have done."
        </p>
      }
    </tabs.Panel>
  </section>
}
