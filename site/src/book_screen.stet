// The book: every piece of equipment, with its engineer.
import fields
import icons { Icon }
import extra/data_table
import widgets/dialog
import ../../src/account
import ../../src/equipment { Entry }
import ./layout { Field, Shell }

view Home() at "/" in Shell { <a href="/book">"Open the book"</a> }

view BookScreen() at "/book" in Shell {
  live me = await Server.account.me()
  live entries = await Server.equipment.list()
  var is_adding = false

  <title>"The book"</title>
  <header>
    <hgroup>
      <h1>"The book"</h1>
      <p>"Every weather limit, kept by the engineer who answers for it."</p>
    </hgroup>
    if @me.is_engineer {
      <button class="primary" on.click={@is_adding = true}>
        <Icon name={icons.plus}/>"Add equipment"
      </button>
    }
  </header>
  if @entries.is_empty() {
    <div class="empty">
      <Icon name={icons.book_open}/>
      <h2>"The book is empty"</h2>
      <p>"Each engineer adds their own equipment, and then sets its limits."</p>
    </div>
  } else {
    <EntryTable entries={@entries}/>
  }
  if @is_adding { <NewEquipment on.close={@is_adding = false}/> }
}

data Row { id: Text, name: Text, description: Text, engineer: Text }
Row is fields.Fields

fn Row.new(entry: Entry) -> Row {
  Row {
    id: entry.id,
    name: entry.details.name,
    description: entry.details.description,
    engineer: entry.engineer,
  }
}

view EntryTable(entries: List<Entry>) {
  live columns = [
    data_table.column("name", "Equipment", cell_class: "wrap", also_shows: ["description"]),
    data_table.column("engineer", "Engineer", filter: true),
  ]
  live table = data_table.table(entries.map(Row.new), row => row.id, @columns)

  <data_table.DataTable table={@table} label="Equipment">
    view cell(entry, field) {
      match field {
        "name" => <span class="name">{entry.name}</span>
        else => "{entry.engineer}"
      }
    }
  </data_table.DataTable>
}

view NewEquipment(on.close) {
  <dialog.Dialog aria-label="New equipment" on.close={on.close()}>
    <h2>"New equipment"</h2>
    <form
      on.submit={
        _ = await Server.equipment.add(form)
        on.close()
      }
    >
      <p class="muted">"You'll be its engineer, so only you can change its limits."</p>
      <Field label="Name" name="name" required autocomplete="off" autofocus/>
      <Field label="What it is" name="description" autocomplete="off"/>
      <footer>
        <button type="button" on.click={on.close()}>"Cancel"</button>
        <button class="primary">"Add to the book"</button>
      </footer>
    </form>
  </dialog.Dialog>
}
