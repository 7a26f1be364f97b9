// The firm's list of accounts. For a lawyer the query is refused, and they get the error page.
import calls
import icons { Icon }
import extra/data_table { DataTable, column }
import widgets/dialog { Dialog }
import widgets/menus { Menu, MenuItem }
import ../../src/account
import ../../src/people { Holder, Person }
import ../../src/roles { Role }
import ./fields { Field, FormButtons }
import ./layout { Shell }

const columns = [
  column("name", "Name"),
  column("email", "Email"),
  column("registration", "Registration"),
  column("role", "Role", filter: true),
  data_table.actions_column("Actions"),
]

view PeopleScreen() at "/people" in Shell {
  live everyone = await Server.people.list()
  live me = await Server.account.me()
  live is_admin = @me.role is :admin
  live table = data_table.table(@everyone, person => person.id, columns, default_sort: "name")
  var is_inviting = false

  <title>"People"</title>
  <header>
    <hgroup>
      <h1>"People"</h1>
      <p>"Lawyers can join by themselves. Coordinators and admins see every case."</p>
    </hgroup>
    <button class="primary" on.click={@is_inviting = true}>
      <Icon name={icons.plus}/>"Invite someone"
    </button>
  </header>
  <DataTable table={@table} label="People">
    view cell(person, field) {
      match field {
        "name" => <div class="row">
          <strong>{person.name}</strong>
          if person.is_invited { <span class="badge">"Invited"</span> }
          if person.is_disabled { <span class="badge danger">"Disabled"</span> }
        </div>
        "registration" => <span class="registration">
          {person.registration}
          if person.is_freed { " " <span class="badge">"Freed"</span> }
        </span>
        "actions" => {
          if person.may_change and not person.is_freed {
            <PersonMenu person={person} is_admin={@is_admin}/>
          }
        }
        else => "{@table.cell_text(person, field)}"
      }
    }
  </DataTable>
  if @is_inviting {
    <InviteDialog is_admin={@is_admin} on.close={@is_inviting = false}/>
  }
}

view PersonMenu(person: Person, is_admin: Bool) {
  live lawyers_loss = if person.role is :lawyer {
    "Their quotes end, and they're taken off their coming hearings."
  } else {
    ""
  }

  live holder = calls.deciding_on(Holder { id: person.id, registration: person.registration })

  action give_role(role: Role) {
    skip if running

    access = if role is :lawyer {
      "They'll no longer see the firm's cases."
    } else {
      "They'll see every case's notes."
    }

    if await dialog.confirm(
      "Make {person.name} {role.name}?",
      detail: "{access} {@lawyers_loss}",
      accept: "Change role",
    ) {
      await Server.people.set_role(person.id, role)
    }
  }

  action disable() {
    skip if running

    if await dialog.confirm(
      "Disable {person.name}?",
      detail: "They're signed out. {@lawyers_loss}",
      accept: "Yes, disable",
      is_destructive: true,
    ) {
      await Server.people.set_disabled(person.id, true)
    }
  }

  action free_registration() {
    skip if running

    if await dialog.confirm(
      "Free {person.registration}?",
      detail: "Any account can then take it, and {person.name}'s can never be enabled again, even to send a report. Its past hearings and owed fees stay.",
      accept: "Yes, free it",
      is_destructive: true,
    ) {
      await Server.people.free_registration(@holder.seen)
    }
  }

  <Menu class="ghost icon small" aria-label="Change {person.email}">
    view label() { <Icon name={icons.ellipsis}/> }
    for role in Role.all.filter(it => is_admin and it != person.role) key role {
      <MenuItem on.click={give_role(role)}>"Make {role.name}"</MenuItem>
    }
    if not person.is_disabled {
      <MenuItem on.click={disable()}>"Disable"</MenuItem>
    } else {
      <MenuItem on.click={Server.people.set_disabled(person.id, false)}>"Enable"</MenuItem>
      if is_admin and not person.registration.is_empty() {
        <MenuItem on.click={free_registration()}>"Free registration"</MenuItem>
      }
    }
    if person.is_invited {
      <MenuItem on.click={Server.people.withdraw(person.id)}>"Withdraw invitation"</MenuItem>
    }
  </Menu>
}

view InviteDialog(is_admin: Bool, on.close) {
  <Dialog aria-label="Invite someone" on.close={on.close()}>
    <h2>"Invite someone"</h2>
    <form
      on.submit={
        await Server.people.invite(form)
        on.close()
      }
    >
      <Field label="Their name" name="name" required autocomplete="off" autofocus/>
      <Field label="Their email" name="email" type="email" required autocomplete="off"/>
      <label>
        "Their role"
        <select name="role">
          for role in Role.all.filter(it => is_admin or it is :lawyer) key role {
            <option value={role}>{role.name}</option>
          }
        </select>
      </label>
      if is_admin {
        <p class="muted">"An admin can demote or disable any other admin, including you."</p>
      }
      <FormButtons label="Invite" on.cancel={on.close()}/>
    </form>
  </Dialog>
}
