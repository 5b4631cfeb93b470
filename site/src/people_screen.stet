// The facility manager's list of accounts.
import avatar { Avatar }
import icons { Icon }
import extra/data_table
import widgets/menus { Menu, MenuItem }
import widgets/toasts
import ../../src/invitations { Replaced }
import ../../src/labs
import ../../src/people { Person }
import ../../src/roles { Role }
import ./layout { Shell }
import ./parts { Field, FormButtons, FormDialog }

view PeopleScreen() at "/people" in Shell {
  live everyone = await Server.people.list()
  live columns = [
    data_table.column("name", "Name"),
    data_table.column("email", "Email"),
    data_table.column("role", "Role"),
    data_table.column("labs", "Labs", cell_class: "wrap"),
    data_table.actions_column("Actions"),
  ]
  live table = data_table.table(@everyone, person => person.id, @columns, default_sort: "name")
  var is_inviting = false

  <title>"People"</title>
  <header>
    <hgroup><h1>"People"</h1><p>"Nobody can sign in until they've been invited."</p></hgroup>
    <button class="primary" on.click={@is_inviting = true}>
      <Icon name={icons.user_plus}/> "Invite someone"
    </button>
  </header>
  <div class="card stack">
    <data_table.DataTable table={@table} label="People">
      view cell(person, field) {
        match field {
          "name" => <PersonName person={person}/>
          "role" => "{person.role.title}"
          "actions" => if person.may_change { <PersonMenu person={person}/> }
          else => "{@table.cell_text(person, field)}"
        }
      }
    </data_table.DataTable>
  </div>
  if @is_inviting { <InviteDialog on.close={@is_inviting = false}/> }
}

view PersonName(person: Person) {
  <span class="named">
    <Avatar name={person.name}/>
    {person.name}
    if person.is_invited { <span class="badge">"Invited"</span> }
    if person.is_disabled { <span class="badge danger">"Disabled"</span> }
  </span>
}

view PersonMenu(person: Person) {
  <Menu class="ghost icon small" aria-label="Change {person.email}">
    view label() { <Icon name={icons.ellipsis}/> }
    for role in Role.all.filter(role => role != person.role) key role {
      <MenuItem on.click={tell_withdrawn(await Server.people.set_role(person.id, role))}>
        "Make {role.title.lower_ascii()}"
      </MenuItem>
    }
    <MenuItem
      on.click={tell_withdrawn(await Server.people.set_disabled(person.id, not person.is_disabled))}
    >
      if person.is_disabled { "Enable" } else { "Disable" }
    </MenuItem>
    if person.is_invited {
      <MenuItem on.click={await Server.people.withdraw(person.id)}>"Withdraw invitation"</MenuItem>
    }
  </Menu>
}

// This stays until it's dismissed, since some of those people may need to be invited again.
fn tell_withdrawn(addresses: [Text]) {
  if addresses.is_empty() { return }
  count = addresses.size.with_noun("unused invitation", "unused invitations")
  toasts.show("Withdrew {count} that they sent: {addresses.join(", ")}", duration: 0s)
}

// This stays too, since a lab that was taken away may need to be given back.
fn tell_replaced(replaced: Replaced) {
  Replaced { email, role, former_role, lost_labs } = replaced
  var text: Text = "Invited {email} again."
  if not lost_labs.is_empty() { text.add(" Labs taken away: {lost_labs.join(", ")}.") }
  if former_role is some(was) {
    text.add(" Role changed from {was.title.lower_ascii()} to {role.title.lower_ascii()}.")
  }

  toasts.show(text, duration: 0s)
}

view InviteDialog(on.close) {
  live all_labs = Server.labs.list()

  <FormDialog title="New invitation" on.close={on.close()}>
    <form
      on.submit={
        changes = await Server.people.invite(form)
        toasts.show("The invitation is on its way.", kind: :success)
        if changes is some(replaced) { tell_replaced(replaced) }
        on.close()
      }
    >
      <Field label="Their name" name="name" required autocomplete="off"/>
      <Field label="Their email" name="email" type="email" required autocomplete="off"/>
      <label>
        "Their lab"
        <select name="lab_id">
          <option value="">"None for now"</option>
          for lab in @all_labs else [] { <option value={lab.id}>{lab.details.name}</option> }
        </select>
      </label>
      <div class="field">
        <label>
          "Their role"
          <select name="role">
            for role in Role.all key role { <option value={role}>{role.title}</option> }
          </select>
        </label>
        <small class="muted">
          "A facility manager can demote or disable any other, including you."
        </small>
      </div>
      <FormButtons submit="Invite" on.cancel={on.close()}/>
    </form>
  </FormDialog>
}
