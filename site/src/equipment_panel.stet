// Where an operator ticks the equipment that's in use.
import widgets/dialog
import ../../share/words
import ../../src/board { Board, Choice }
import ../../src/ticks

pub view EquipmentPanel(current: Board, may_tick: Bool) {
  <section id="in-use" class="card stack">
    <h2>"Equipment in use"</h2>
    if current.choices.is_empty() { <p class="muted">"The book has no equipment yet."</p> }
    for choice in current.choices {
      is_holding =
        current.applied.any(it => it.equipment_id == choice.id and it.status is not :clear)
      <TickBox choice={choice} is_holding={is_holding} may_tick={may_tick}/>
    }
    if not may_tick {
      <small class="muted">"Night operators tick these, and log the readings."</small>
    }
  </section>
}

view TickBox(choice: Choice, is_holding: Bool, may_tick: Bool) {
  live is_in_use = Server.ticks.set.pending_for(choice.id)?.is_in_use else choice.is_in_use

  action change(is_ticked: Bool) {
    queue if running

    // A stray click mustn't end a closure.
    if is_ticked or not is_holding or await confirm_untick(choice.name) {
      await Server.ticks.set(choice.id, is_ticked)
    }
  }

  <label class="tick">
    <input
      type="checkbox"
      aria-label={choice.name}
      checked={@is_in_use}
      disabled={not may_tick}
      on.change={change(checked)}
    />
    <span class="two-lines">
      {choice.name}
      if choice.limits.is_empty() {
        <small class="warning">"No limits protect it yet"</small>
      } else {
        levels = choice.limits.map(it => words.amount(it.measure, it.wording.limit.close_at))
        <small>"Closes at {levels.join(" or ")}"</small>
      }
    </span>
  </label>
}

fn confirm_untick(name: Str) -> Bool {
  await dialog.confirm(
    "Take {name} out of use?",
    detail: "Its limits are keeping the dome closed, and will stop applying. Make sure that it's stowed.",
    accept: "It's out of use",
  )
}
