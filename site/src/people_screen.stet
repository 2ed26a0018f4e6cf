// A supervisor's list of accounts. For anyone else the query is refused, and they get the error
// page.
import fields
import icons { Icon }
import extra/data_table
import widgets/dialog
import widgets/menus
import widgets/toasts
import ../../src/account
import ../../src/people { Person }
import ../../src/rivers { ListedRiver }
import ../../src/roles { Role }
import ./layout { Field, Shell }
import ./samples

table role_name(role: Role) -> Str {
  :team       => "Team member"
  :supervisor => "Supervisor"
  :admin      => "Admin"
}

data PersonRow { id: Text, name: Text, email: Text, role: Text, river: Text }

PersonRow is fields.Fields

fn name_of(river: ListedRiver) -> Text { samples.river_name(river.trip, river.is_sample) }

fn row_for(person: Person, listed: [ListedRiver]) -> PersonRow {
  own_river = listed.first_where(it => it.id == person.river_id).map(name_of) else "No river yet"
  PersonRow {
    id: person.id,
    name: person.name,
    email: person.email,
    role: role_name(person.role),
    river: if person.role is :team { own_river } else { "All rivers" },
  }
}

view PeopleScreen() at "/people" in Shell {
  live everyone = await Server.people.list()
  live listed = await Server.rivers.list()
  live me = await Server.account.me()
  live is_admin = @me.role is :admin
  live rows = @everyone.map(person => row_for(person, @listed))
  live columns = [
    data_table.column("name", "Name"),
    data_table.column("email", "Email"),
    data_table.column("role", "Role"),
    data_table.column("river", "River", filter: true),
    data_table.actions_column("Change"),
  ]
  live table = data_table.table(@rows, row => row.id, @columns, default_sort: "name")
  var is_inviting = false

  <title>"People"</title>
  <header>
    <hgroup><h1>"People"</h1><p>"A team member sees only the river that they're on."</p></hgroup>
    <button class="primary" on.click={@is_inviting = true}>"Invite someone"</button>
  </header>
  <data_table.DataTable table={@table} label="People">
    view cell(row, field) {
      person = @everyone.first_where(it => it.id == row.id) else return
      match field {
        "name" => <PersonName person={person}/>
        "river" => <span class="posting">{row.river}</span>
        "actions" => <PersonMenu person={person} listed={@listed} is_admin={@is_admin}/>
        else => "{@table.cell_text(row, field)}"
      }
    }
  </data_table.DataTable>
  if @is_inviting {
    <InviteDialog listed={@listed} is_admin={@is_admin} on.close={@is_inviting = false}/>
  }
}

view PersonName(person: Person) {
  "{person.name} "
  if person.is_invited { <span class="badge">"Invited"</span> }
  if person.is_disabled { <span class="badge danger">"Disabled"</span> }
}

view PersonMenu(person: Person, listed: [ListedRiver], is_admin: Bool) {
  if not person.may_change { return }
  <menus.Menu class="ghost icon small" aria-label="Change {person.email}">
    view label() { <Icon name={icons.ellipsis}/> }
    for river in listed if person.role is :team and not person.is_disabled {
      is_theirs = river.id == person.river_id
      <menus.MenuItem
        on.click={await Server.people.set_river(person.id, if is_theirs { none } else { river.id })}
      >
        if is_theirs { "Take off the {name_of(river)}" } else { "Move to the {name_of(river)}" }
      </menus.MenuItem>
    }
    for role in Role.all if is_admin and role != person.role {
      <menus.MenuItem on.click={await Server.people.set_role(person.id, role)}>
        if role is :admin { "Make an admin" } else { "Make a {role_name(role).lower_ascii()}" }
      </menus.MenuItem>
    }
    <menus.MenuItem on.click={await Server.people.set_disabled(person.id, not person.is_disabled)}>
      if person.is_disabled { "Enable" } else { "Disable" }
    </menus.MenuItem>
    if person.is_invited {
      <menus.MenuItem on.click={await Server.people.withdraw(person.id)}>
        "Withdraw the invitation"
      </menus.MenuItem>
    }
  </menus.Menu>
}

view InviteDialog(listed: [ListedRiver], is_admin: Bool, on.close) {
  <dialog.Dialog aria-label="Invitation" on.close={on.close()}>
    <h2>"Invitation"</h2>
    <form
      on.submit={
        await Server.people.invite(form)
        toasts.show("The invitation is on its way.", kind: :success)
        await on.close()
      }
    >
      <Field label="Their name" name="name" required autocomplete="off"/>
      <Field label="Their email" name="email" type="email" required autocomplete="off"/>
      <div class="fields">
        <label>
          "Their role"
          <select name="role">
            for role in Role.all if is_admin or role is :team {
              <option value={role}>{role_name(role)}</option>
            }
          </select>
        </label>
        <label>
          "Their river"
          <select name="river_id">
            <option value="">"None yet"</option>
            for river in listed { <option value={river.id}>{name_of(river)}</option> }
          </select>
        </label>
      </div>
      if is_admin {
        <small class="muted">
          "An admin can demote or disable any other admin, including you."
        </small>
      }
      <footer>
        <button type="button" on.click={on.close()}>"Cancel"</button>
        <button class="primary">"Invite"</button>
      </footer>
    </form>
  </dialog.Dialog>
}
