// Renaming equipment, handing it over, and retiring it.
import calls
import editing { Draft }
import widgets/dialog
import ../../src/equipment { Entry }
import ../../src/handover
import ./layout { Field }
import ./parts { FormButtons }

pub view EquipmentActions(entry: Entry) {
  var is_editing = false
  var is_handing_over = false

  <div class="row">
    if entry.is_mine {
      <button class="ghost" on.click={@is_editing = true}>"Edit details"</button>
    }
    if entry.may_hand_over {
      <button class="ghost" on.click={@is_handing_over = true}>"Hand over"</button>
    }
    if entry.is_mine {
      <button
        class="ghost"
        on.click={await Server.equipment.set_retired(entry.id, not entry.is_retired)}
      >
        if entry.is_retired { "Return to service" } else { "Retire" }
      </button>
    }
    if @is_editing {
      <DetailsEditor entry={entry} on.close={@is_editing = false}/>
    }
    if @is_handing_over {
      <Handover entry={entry} on.close={@is_handing_over = false}/>
    }
  </div>
}

view DetailsEditor(entry: Entry, on.close) {
  var draft = Draft.of(entry.details)

  <dialog.Dialog aria-label="Details" on.close={on.close()}>
    <h2>"Details"</h2>
    <form
      edits={edit @draft}
      key={entry.id}
      on.submit={
        await Server.equipment.describe(entry.id, form)
        await on.close()
      }
    >
      <Field label="Name" value={edit @draft.name} required autofocus/>
      <Field label="What it is" value={edit @draft.description}/>
      <FormButtons accept="Save" on.cancel={on.close()}/>
    </form>
  </dialog.Dialog>
}

view Handover(entry: Entry, on.close) {
  live decision = calls.deciding_on(entry.engineer)
  live successors = Server.handover.successors(entry.id)

  <dialog.Dialog aria-label="Handover" on.close={on.close()}>
    <h2>"Hand over {entry.details.name}"</h2>
    <form
      on.submit={
        await Server.handover.hand_over(entry.id, @decision.seen, form)
        await on.close()
      }
    >
      <p class="muted">"Its limits stay as they are, and only its new engineer can change them."</p>
      <div>
        <label>
          "New engineer"
          <select name="engineer_id" required>
            <option value="">
              if @successors?.size == 0 { "There's no other engineer" } else { "Choose…" }
            </option>
            for successor in @successors else [] {
              <option value={successor.id}>{successor.name}</option>
            }
          </select>
        </label>
      </div>
      <FormButtons accept="Hand it over" on.cancel={on.close()}/>
    </form>
  </dialog.Dialog>
}
