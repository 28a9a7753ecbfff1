// The harbormaster's list of the crew. For a deckhand the query is refused, and they get the error
// page.
import avatar { Avatar }
import icons { Icon }
import extra/data_table
import widgets/dialog
import widgets/menus
import widgets/toasts
import ../../src/account
import ../../src/people { Person }
import ../../src/roles { Role }
import ./layout { DialogButtons, Field, Shell }

const columns = [
  data_table.column("name", "Name"),
  data_table.column("email", "Email"),
  data_table.column("role", "Role"),
  data_table.actions_column("Changes"),
]

table title(role: Role) -> Str {
  :deckhand     => "Deckhand"
  :harbormaster => "Harbormaster"
  :admin        => "Admin"
}

view PeopleScreen() at "/people" in Shell {
  live everyone = await Server.people.list()
  live me = await Server.account.me()
  live is_admin = @me.role is :admin
  live table = data_table.table(@everyone, it => it.id, columns, default_sort: "name")
  var is_inviting = false

  <title>"Crew"</title>
  <header>
    <hgroup>
      <h1>"Crew"</h1>
      <p>
        "Deckhands measure and fit parts. Harbormasters also set the moorings, their limits and their lifts."
      </p>
    </hgroup>
    <button class="primary" on.click={@is_inviting = true}>
      <Icon name={icons.user_plus}/>"Invite someone"
    </button>
  </header>
  <data_table.Table table={@table} label="Crew">
    view cell(person, field) {
      match field {
        "name" => <span class="row">
          <Avatar name={person.name}/><strong>{person.name}</strong>
        </span>
        "email" => "{person.email}"
        "role" => <Standing person={person}/>
        else => if person.may_change { <PersonMenu person={person} is_admin={@is_admin}/> }
      }
    }
  </data_table.Table>
  if @table.page_count > 1 { <data_table.Footer table={@table}/> }
  if @is_inviting {
    <InviteDialog is_admin={@is_admin} on.close={@is_inviting = false}/>
  }
}

view Standing(person: Person) {
  <span class="row">
    {title(person.role)}
    if person.is_invited { <span class="badge">"Invited"</span> }
    if person.is_disabled { <span class="badge warning">"Disabled"</span> }
  </span>
}

view PersonMenu(person: Person, is_admin: Bool) {
  <menus.Menu class="ghost icon" aria-label="Change {person.email}">
    view label() { <Icon name={icons.ellipsis}/> }
    for role in Role.all.filter(it => is_admin and it != person.role) key role {
      <menus.MenuItem on.click={await Server.people.set_role(person.id, role)}>
        "Make {role.name}"
      </menus.MenuItem>
    }
    <menus.MenuItem on.click={await Server.people.set_disabled(person.id, not person.is_disabled)}>
      if person.is_disabled { "Enable" } else { "Disable" }
    </menus.MenuItem>
    if person.is_invited {
      <menus.MenuItem on.click={await Server.people.withdraw(person.id)}>
        "Withdraw the invitation"
      </menus.MenuItem>
    }
  </menus.Menu>
}

view InviteDialog(is_admin: Bool, on.close) {
  <dialog.Dialog aria-label="Invitation" on.close={on.close()}>
    <h2>"Invite someone"</h2>
    <form
      on.submit={
        await Server.people.invite(form)
        toasts.show("They've been mailed a link for choosing a password.", kind: :success)
        on.close()
      }
    >
      <Field label="Their name" name="name" required autocomplete="off"/>
      <Field label="Their email" name="email" type="email" required autocomplete="off"/>
      <label>
        "Their role"
        <select name="role">
          for role in Role.all.filter(it => is_admin or it is :deckhand) key role {
            <option value={role}>{title(role)}</option>
          }
        </select>
      </label>
      if is_admin {
        <p class="muted">"An admin can demote or disable any other admin, including you."</p>
      }
      <DialogButtons on.cancel={on.close()}>"Invite"</DialogButtons>
    </form>
  </dialog.Dialog>
}
