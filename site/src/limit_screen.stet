// Where an engineer writes a limit, and publishes it.
import editing { Draft }
import router
import widgets/toasts
import ../../share/weather { Measure }
import ../../src/equipment
import ../../src/limits
import ./layout { Shell }
import ./parts { NumberField }
import ./words

view LimitScreen(id: Text, measure: Measure) at "/book/{id}/{measure}" in Shell {
  live entry = await Server.equipment.one(id)
  live published = @entry.limits.first_where(it => it.measure == measure)?.wording
  var draft = Draft.of(@published)

  <title>"{@entry.details.name}: {measure.name} limit"</title>
  <header>
    <hgroup>
      <h1>"{@entry.details.name}: {measure.name} limit"</h1>
      <p>
        if @published is some(wording) {
          "In the book: {words.rule(measure, wording.limit)}."
        } else {
          "The book has none yet."
        }
      </p>
    </hgroup>
  </header>
  <form
    class="card"
    edits={edit @draft}
    key={id}
    on.submit={
      await Server.limits.publish(id, measure, form)
      toasts.show("Published. It applies from now on.", kind: :success)
      router.push("/book/{id}")
    }
  >
    <NumberField label="Close at" unit={measure.unit} value={edit @draft.limit.close_at} required/>
    <NumberField
      label="Reopen below"
      unit={measure.unit}
      value={edit @draft.limit.reopen_below}
      required
    />
    <NumberField
      label="After a wait of"
      unit="min"
      value={edit @draft.limit.wait_minutes}
      required
    />
    if @entry.is_mine {
      <div>
        <label>
          "Reason"
          <textarea aria-label="Reason" value={edit @draft.reason} required></textarea>
          <small>"Operators read this when your limit closes the dome."</small>
        </label>
      </div>
    } else {
      <p class="muted">"Only {@entry.engineer} can publish this limit."</p>
    }
    <footer>
      <button type="button" on.click={router.push("/book/{id}")}>"Back"</button>
      if @entry.is_mine { <button class="primary">"Publish"</button> }
    </footer>
  </form>
}
