// The admins' list of accounts. For anyone else the query is refused, and they get the error page.
import icons { Icon }
import extra/data_table
import widgets/menus
import widgets/toasts
import ../../share/roles { Role }
import ../../src/people { Person }
import ./layout { Field, Shell }

view PeopleScreen() at "/people" in Shell {
  live everyone = await Server.people.list()

  <title>"People"</title>
  <h1>"People"</h1>
  <div class="columns">
    <div class="wide"><PeopleTable everyone={@everyone}/></div>
    <InvitationForm/>
  </div>
}

view PeopleTable(everyone: List<Person>) {
  live columns = [
    data_table.column("name", "Name"),
    data_table.column("email", "Email"),
    data_table.column("role", "Role"),
    data_table.actions_column("Manage"),
  ]
  live table = data_table.table(everyone, person => person.id, @columns, default_sort: "name")

  <data_table.DataTable table={@table} label="People">
    view cell(person, field) {
      match field {
        "name" => "{person.name}"
        "email" => "{person.email}"
        "role" => {
          "{person.role.title} "
          if person.is_invited { <span class="badge">"Invited"</span> }
          if person.is_disabled { <span class="badge warning">"Disabled"</span> }
        }
        else => if person.may_change { <PersonMenu person={person}/> }
      }
    }
  </data_table.DataTable>
}

view PersonMenu(person: Person) {
  <menus.Menu class="ghost icon small" aria-label="Manage {person.email}">
    view label() { <Icon name={icons.ellipsis}/> }
    for role in Role.all.filter(it => it != person.role) key role {
      <menus.MenuItem on.click={await Server.people.set_role(person.id, role)}>
        "Make {role.title.lower_ascii()}"
      </menus.MenuItem>
    }
    <menus.MenuItem on.click={await Server.people.set_disabled(person.id, not person.is_disabled)}>
      if person.is_disabled { "Enable" } else { "Disable" }
    </menus.MenuItem>
    if person.is_invited {
      <menus.MenuItem on.click={await Server.people.withdraw(person.id)}>
        "Withdraw the invitation"
      </menus.MenuItem>
    }
  </menus.Menu>
}

table duties(role: Role) -> Str {
  :observer => "Reads the book, and changes nothing."
  :operator => "Ticks equipment, and logs the weather."
  :engineer => "Keeps the limits of their own equipment."
  :admin    => "Does both jobs, and manages every other account, including yours."
}

view InvitationForm() {
  <form
    class="card"
    on.submit={
      await Server.people.invite(form)
      form.reset()
      toasts.show("The invitation is on its way.", kind: :success)
    }
  >
    <h2>"Invite someone"</h2>
    <Field label="Their name" name="name" required autocomplete="off"/>
    <Field label="Their email" name="email" type="email" required autocomplete="off"/>
    <fieldset name="role">
      <legend>"Their role"</legend>
      for role in Role.all {
        <label class="tick">
          <input type="radio" name="role" value={role.name} aria-label={role.title} required/>
          <span class="two-lines">{role.title}<small>{duties(role)}</small></span>
        </label>
      }
    </fieldset>
    <button class="primary">"Invite"</button>
  </form>
}
