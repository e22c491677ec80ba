// The book: every piece of equipment, with its engineer.
import fields
import icons { Icon }
import router
import extra/data_table
import widgets/dialog
import ../../share/weather { Level, Limit, Measure }
import ../../share/words
import ../../src/account
import ../../src/equipment { Entry }
import ./layout { Field, Shell }
import ./parts { FormButtons }

view BookScreen() at "/book" in Shell {
  live me = await Server.account.me()
  live entries = await Server.equipment.list()
  var is_adding = false

  <title>"The book"</title>
  <header>
    <hgroup>
      <h1>"The book"</h1>
      <p>"Every weather limit, kept by the engineer who answers for it."</p>
    </hgroup>
    if @me.is_engineer {
      <button class="primary" on.click={@is_adding = true}>
        <Icon name={icons.plus}/>"Add equipment"
      </button>
    }
  </header>
  if @entries.is_empty() {
    <div class="empty">
      <Icon name={icons.book_open}/>
      <h2>"The book is empty"</h2>
      <p>"Each engineer adds their own equipment, and then sets its limits."</p>
    </div>
  } else {
    <EntryTable entries={@entries}/>
  }
  if @is_adding { <NewEquipment on.close={@is_adding = false}/> }
}

// `wind` and `humidity` are the closing limits, which those columns sort by.
data Row { id: Text, name: Text, description: Text, wind: Level?, humidity: Level?, engineer: Text }
Row is fields.Fields

fn limit_of(entry: Entry, measure: Measure) -> Limit? {
  entry.limits.first_where(it => it.measure == measure)?.wording.limit
}

fn Row.new(entry: Entry) -> Row {
  Row {
    id: entry.id,
    name: entry.details.name,
    description: entry.details.description,
    wind: limit_of(entry, :wind)?.close_at,
    humidity: limit_of(entry, :humidity)?.close_at,
    engineer: entry.engineer,
  }
}

view EntryTable(entries: List<Entry>) {
  live by_id = Map.of(entries, entry => (entry.id, entry))
  live columns = [
    data_table.column("name", "Equipment", cell_class: "wrap", also_shows: ["description"]),
    data_table.column("engineer", "Engineer", filter: true),
    data_table.column("wind", "Wind"),
    data_table.column("humidity", "Humidity"),
  ]
  live table = data_table.table(entries.map(Row.new), row => row.id, @columns)

  <data_table.DataTable table={@table} label="Equipment">
    view cell(row, field) {
      entry = @by_id.get(row.id) else return
      match field {
        "name" => <NameCell entry={entry}/>
        "wind" => <LimitCell entry={entry} measure={:wind}/>
        "humidity" => <LimitCell entry={entry} measure={:humidity}/>
        else => "{row.engineer}"
      }
    }
  </data_table.DataTable>
}

view NameCell(entry: Entry) {
  <div class="two-lines">
    <a class="row-link name" href="/book/{entry.id}">{entry.details.name}</a>
    if entry.is_mine { <span class="badge">"Yours"</span> }
    if entry.is_retired { <span class="badge warning">"Retired"</span> }
    <small>{entry.details.description}</small>
  </div>
}

view LimitCell(entry: Entry, measure: Measure) {
  <div class="two-lines {measure.name}">
    if limit_of(entry, measure) is some(limit) {
      <strong>"Close at {words.amount(measure, limit.close_at)}"</strong>
      <small>"Reopen {words.reopening(measure, limit)}"</small>
    } else {
      <small>"No limit"</small>
    }
  </div>
}

view NewEquipment(on.close) {
  <dialog.Dialog aria-label="New equipment" on.close={on.close()}>
    <h2>"New equipment"</h2>
    <form
      on.submit={
        id = await Server.equipment.add(form)
        router.push("/book/{id}")
      }
    >
      <p class="muted">"You'll be its engineer, so only you can change its limits."</p>
      <Field label="Name" name="name" required autocomplete="off" autofocus/>
      <Field label="What it is" name="description" autocomplete="off"/>
      <FormButtons accept="Add to the book" on.cancel={on.close()}/>
    </form>
  </dialog.Dialog>
}
