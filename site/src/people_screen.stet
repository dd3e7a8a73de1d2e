// The staff's list of accounts. For anyone else the query is refused, and they get the error page.
import fields
import icons { Icon }
import extra/data_table { DataTable }
import widgets/menus
import widgets/toasts
import ../../src/account
import ../../src/people { Person, Withdrawn }
import ../../src/roles { Role }
import ./layout { Field, Shell }

data Row { name: Text, email: Text, role: Text, person: Person }
Row is fields.Fields

view PeopleScreen() at "/people" in Shell {
  live everyone = await Server.people.list()
  live me = await Server.account.me()
  var withdrawn: List<Withdrawn> = []
  live is_admin = @me.role is :admin
  live rows = @everyone.map(person => Row {
    name: person.name,
    email: person.email,
    role: person.role.label,
    person,
  })

  live columns = [
    data_table.column("name", "Name"),
    data_table.column("email", "Email"),
    data_table.column("role", "Role", filter: true),
    data_table.actions_column("Actions"),
  ]
  live table = data_table.table(@rows, row => row.person.id, @columns, default_sort: "name")

  <title>"People"</title>
  <h1>"People"</h1>
  if not @withdrawn.is_empty() {
    <WithdrawnNotice invitees={@withdrawn} key={@withdrawn.size}/>
  }
  <div class="with-aside">
    <div>
      <DataTable table={@table} label="People">
        view cell(row, field) {
          match field {
            "role" => <Standing person={row.person}/>
            "actions" => <PersonMenu
              person={row.person}
              is_admin={@is_admin}
              on.withdraw={@withdrawn += value}
            />
            else => "{@table.cell_text(row, field)}"
          }
        }
      </DataTable>
    </div>
    <InviteForm is_admin={@is_admin}/>
  </div>
}

// It isn't a toast, since it has to stay while they're invited again. Its focus scrolls it into
// view.
view WithdrawnNotice(invitees: List<Withdrawn>) {
  <div class="alert warning" id="withdrawn" tabindex="-1" autofocus>
    <div>
      <p>
        "Disabling or demoting an admin withdraws every open staff invitation. These links no longer work, so invite again anyone you still want:"
      </p>
      <ul>
        for i, invitee in invitees key i {
          <li>"{invitee.name} · {invitee.email} · {invitee.role.label}"</li>
        }
      </ul>
    </div>
  </div>
}

view Standing(person: Person) {
  "{person.role.label} "
  if person.is_invited { <span class="badge">"Invited"</span> }
  if person.is_disabled { <span class="badge danger">"Disabled"</span> }
}

view PersonMenu(person: Person, is_admin: Bool, on.withdraw: List<Withdrawn>) {
  if not person.may_change or (person.is_disabled and not person.may_enable) { return }
  <menus.Menu class="ghost icon" aria-label="Change {person.email}">
    view label() { <Icon name={icons.ellipsis}/> }
    for role in Role.all.filter(it => is_admin and it != person.role) key role {
      <menus.MenuItem on.click={await on.withdraw(await Server.people.set_role(person.id, role))}>
        "Make {role.name}"
      </menus.MenuItem>
    }
    <menus.MenuItem
      on.click={
        await on.withdraw(await Server.people.set_disabled(person.id, not person.is_disabled))
      }
    >
      if person.is_disabled { "Enable" } else { "Disable" }
    </menus.MenuItem>
    if person.may_withdraw {
      <menus.MenuItem on.click={await Server.people.withdraw(person.id)}>
        "Withdraw the invitation"
      </menus.MenuItem>
    }
  </menus.Menu>
}

view InviteForm(is_admin: Bool) {
  <form
    class="card"
    on.submit={
      await Server.people.invite(form)
      form.reset()
      toasts.show("The invitation is on its way.", kind: :success)
    }
  >
    <h2>"Invite someone"</h2>
    <Field label="Their name" name="name" required autocomplete="off"/>
    <Field label="Their email" name="email" type="email" required autocomplete="off"/>
    <label>
      "Their role"
      <select name="role">
        for role in Role.all.filter(it => is_admin or it is :bride) key role {
          <option value={role}>{role.label}</option>
        }
      </select>
    </label>
    if is_admin {
      <p class="muted">
        "Staff see every bride's measurements. An admin can demote or disable any other admin, including you."
      </p>
    }
    <button class="primary">"Invite"</button>
  </form>
}
