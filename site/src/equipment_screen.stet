// One equipment's page of the book: its limits, and how they came to be.
import calls
import icons { Icon }
import widgets/dialog
import ../../share/site_time
import ../../share/weather { Measure }
import ../../share/words
import ../../src/equipment { Entry }
import ../../src/limits { Change, InForce, Revised }
import ./equipment_actions { EquipmentActions }
import ./layout { Shell }
import ./parts { FormButtons, MeasureIcon, Quote }

view EquipmentScreen(id: Text) at "/book/{id}" in Shell {
  live entry = await Server.equipment.one(id)
  live history = await Server.limits.history(id)

  <title>{@entry.details.name}</title>
  <header>
    <hgroup>
      <h1>{@entry.details.name}</h1>
      <p>{@entry.details.description}</p>
    </hgroup>
    <EquipmentActions entry={@entry}/>
  </header>
  if @entry.is_retired {
    <p class="alert warning">"This equipment is retired, so operators can't tick it."</p>
  }
  <p class="row muted">
    <Icon name={if @entry.is_mine { icons.wrench } else { icons.lock }}/>
    if @entry.is_mine {
      "You look after this equipment."
    } else {
      "Only {@entry.engineer} can change these limits."
    }
  </p>
  <div class="columns">
    for measure in Measure.all { <LimitCard entry={@entry} measure={measure}/> }
  </div>
  <section>
    <h2>"Revisions and handovers"</h2>
    if not @history.any(it => it.act is :revised(_)) {
      <p class="muted">"No limit has been published yet."</p>
    }
    <ol class="list revisions">
      for change in @history { <ChangeRow change={change}/> }
    </ol>
  </section>
}

view LimitCard(entry: Entry, measure: Measure) {
  live in_force = entry.limits.first_where(it => it.measure == measure)
  var is_withdrawing = false

  <article class="card limit-card {measure.name}">
    <h2 class="row"><MeasureIcon measure={measure}/>{measure.title}</h2>
    if @in_force is some(current) {
      <LimitFigures current={current}/>
      if @is_withdrawing {
        <Withdrawal equipment_id={entry.id} current={current} on.close={@is_withdrawing = false}/>
      }
    } else {
      <p class="muted">"There's no {measure.name} limit."</p>
    }
    <footer class="row">
      <a class="button" href="/book/{entry.id}/{measure.name}">
        if not entry.is_mine {
          "Try a {measure.name} limit"
        } else if @in_force is none {
          "Set a {measure.name} limit"
        } else {
          "Try or revise the {measure.name} limit"
        }
      </a>
      if entry.is_mine and @in_force is not none {
        <button
          class="ghost"
          aria-label="Withdraw the {measure.name} limit"
          on.click={@is_withdrawing = true}
        >
          "Withdraw"
        </button>
      }
    </footer>
  </article>
}

view LimitFigures(current: InForce) {
  live limit = current.wording.limit

  <dl class="figures">
    <div>
      <dt>"Close at"</dt><dd class="danger">{words.amount(current.measure, @limit.close_at)}</dd>
    </div>
    <div>
      <dt>"Reopen below"</dt>
      <dd class="success">{words.amount(current.measure, @limit.reopen_below)}</dd>
    </div>
    <div><dt>"After a wait of"</dt><dd>{words.length(@limit.wait())}</dd></div>
  </dl>
  <Quote
    reason={current.wording.reason}
    author="{current.author}, {site_time.day_and_clock(current.since)}"
  />
}

view Withdrawal(equipment_id: Text, current: InForce, on.close) {
  live decision = calls.deciding_on(current)

  <dialog.Dialog aria-label="Withdraw a limit" on.close={on.close()}>
    <h2>"Withdraw the {current.measure.name} limit?"</h2>
    <form
      on.submit={
        await Server.limits.withdraw(equipment_id, @decision.seen, form)
        await on.close()
      }
    >
      <p class="muted">"It stops applying at once, even if it's keeping the dome closed."</p>
      <div>
        <label>
          "Why it's no longer needed" <textarea name="reason" required autofocus></textarea>
        </label>
      </div>
      <FormButtons accept="Withdraw it" on.cancel={on.close()}/>
    </form>
  </dialog.Dialog>
}

view ChangeRow(change: Change) {
  live byline = "{change.author}, {site_time.day_and_clock(change.at)}"

  <li>
    match change.act {
      :revised(revision) => <Revision revision={revision} byline={@byline}/>
      :handed_over(giver, receiver) => {
        <Icon name={icons.arrow_right_left}/>
        <div>
          <strong>"Handed over from {giver} to {receiver}"</strong>
          <small>"By {@byline}"</small>
        </div>
      }
    }
  </li>
}

view Revision(revision: Revised, byline: Str) {
  <MeasureIcon measure={revision.measure}/>
  <div>
    <strong>
      "{revision.measure.title}: "
      if revision.limit is some(limit) {
        "{words.rule(revision.measure, limit)}"
      } else {
        "Withdrawn"
      }
    </strong>
    if revision.replaced is some(replaced) and revision.replaced != revision.limit {
      <small>"Before: {words.rule(revision.measure, replaced)}"</small>
    }
    <p>{revision.reason}</p>
    <small>{byline}</small>
  </div>
}
