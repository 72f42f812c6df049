// The editors' list of accounts. For anyone else the query is refused, and they get the error page.
import extra/data_table { DataTable }
import widgets/menus
import widgets/toasts
import ../../share/roles { Role }
import ../../src/account
import ../../src/people { Person }
import ./layout { Field, Shell }

view PeopleScreen() at "/people" in Shell {
  live everyone = await Server.people.list()
  live me = await Server.account.me()
  live offered = Role.all.filter(role => @me.role.may_appoint(role))
  live columns = [
    data_table.column("name", "Name"),
    data_table.column("email", "Email"),
    data_table.column("role", "Role", options: role_options()),
    data_table.actions_column("Change", width: 110),
  ]
  live table = data_table.table(@everyone, person => person.id, @columns, default_sort: "name")

  <title>"People"</title>
  <main class="flow">
    <hgroup>
      <h1>"People"</h1>
      <p>
        "Everyone joins as a family historian. Make someone a volunteer to let them read stones."
      </p>
    </hgroup>
    <DataTable table={@table} label="People">
      view cell(person, field) {
        match field {
          "name" => <PersonName person={person}/>
          "role" => "{person.role.label}"
          "actions" => if person.may_change { <PersonMenu person={person} offered={@offered}/> }
          else => "{@table.cell_text(person, field)}"
        }
      }
    </DataTable>
    <InviteForm offered={@offered}/>
  </main>
}

fn role_options() -> List<data_table.FilterOption> {
  Role.all.map(role => data_table.FilterOption { value: role.name, label: role.label })
}

view PersonName(person: Person) {
  "{person.name} "
  if person.is_invited { <span class="badge">"Invited"</span> }
  if person.is_disabled { <span class="badge danger">"Disabled"</span> }
}

view PersonMenu(person: Person, offered: [Role]) {
  <menus.Menu aria-label="Change {person.email}" class="small">
    view label() { "Change" }
    for role in offered key role {
      <menus.RadioItem
        checked={role == person.role}
        on.click={await Server.people.set_role(person.id, role)}
      >
        {role.label}
      </menus.RadioItem>
    }
    <menus.MenuItem on.click={await Server.people.set_disabled(person.id, not person.is_disabled)}>
      if person.is_disabled { "Enable account" } else { "Disable account" }
    </menus.MenuItem>
    if person.is_invited {
      <menus.MenuItem on.click={await Server.people.withdraw(person.id)}>
        "Withdraw invitation"
      </menus.MenuItem>
    }
  </menus.Menu>
}

view InviteForm(offered: [Role]) {
  <form
    class="card"
    on.submit={
      await Server.people.invite(form)
      form.reset()
      toasts.show("The invitation is on its way.", kind: :success)
    }
  >
    <h2>"Invite someone"</h2>
    <div class="fields">
      <Field label="Their name" name="name" required autocomplete="off"/>
      <Field label="Their email" name="email" type="email" required autocomplete="off"/>
      <label>
        "Their role"
        <select name="role" value="volunteer">
          for role in offered key role { <option value={role}>{role.label}</option> }
        </select>
      </label>
    </div>
    if offered.has(:admin) {
      <p class="muted">"An admin can demote or disable any other admin, including you."</p>
    }
    <footer><button class="primary">"Invite"</button></footer>
  </form>
}
