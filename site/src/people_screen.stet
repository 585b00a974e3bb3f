// The superintendent's list of accounts. For anyone else the query is refused.
import icons { Icon }
import extra/data_table { DataTable }
import widgets/dialog
import widgets/menus { Menu, MenuItem }
import widgets/toasts
import ../../src/people { Person }
import ./layout { Field, FormButtons, Shell }

view PeopleScreen() at "/people" in Shell {
  live everyone = await Server.people.list()
  live newcomers = @everyone.filter(person => person.is_newcomer)
  var is_inviting = false

  <title>"People"</title>
  <header>
    <hgroup>
      <h1>"People"</h1>
      <p>"Residents can join at this address and wait to be let in, or you can invite them."</p>
    </hgroup>
    <button class="primary" on.click={@is_inviting = true}>"Invite a resident"</button>
  </header>
  if not @newcomers.is_empty() {
    <div class="card stack attention">
      <h2>"Waiting to be let in"</h2>
      <ul class="list">
        for person in @newcomers { <NewcomerRow person={person}/> }
      </ul>
    </div>
  }
  <PeopleTable rows={@everyone.filter(person => not person.is_newcomer)}/>
  if @is_inviting { <InviteDialog on.close={@is_inviting = false}/> }
}

view NewcomerRow(person: Person) {
  <li>
    <div>{person.name} <small>"Apartment {person.apartment} · {person.email}"</small></div>
    <button
      aria-label="Let in {person.email}"
      on.click={await Server.people.set_role(person.id, :resident)}
    >
      "Let in"
    </button>
    <button
      class="ghost"
      aria-label="Turn away {person.email}"
      on.click={await Server.people.set_disabled(person.id, true)}
    >
      "Turn away"
    </button>
  </li>
}

view PeopleTable(rows: List<Person>) {
  live columns = [
    data_table.column("name", "Name"),
    data_table.column("apartment", "Apartment"),
    data_table.column("email", "Email"),
    data_table.column("role", "Role"),
    data_table.actions_column("Actions"),
  ]
  live table = data_table.table(rows, person => person.id, @columns, default_sort: "name")

  <DataTable table={@table} label="People">
    view cell(person, field) {
      match field {
        "role" => <Standing person={person}/>
        "actions" => if person.may_change { <PersonMenu person={person}/> }
        else => "{@table.cell_text(person, field)}"
      }
    }
  </DataTable>
}

view Standing(person: Person) {
  if person.is_disabled {
    <span class="badge danger">"Disabled"</span>
  } else if person.is_invited {
    <span class="badge">
      if person.role is :superintendent { "Invited as superintendent" } else { "Invited" }
    </span>
  } else if person.role is :superintendent {
    <span class="badge primary">"Superintendent"</span>
  } else {
    "Resident"
  }
}

view PersonMenu(person: Person) {
  action promote() {
    skip if running

    detail = "They'll be able to demote or disable any other superintendent, including you."
    if await dialog.confirm("Make {person.name} a superintendent?", detail: detail) {
      await Server.people.set_role(person.id, :superintendent)
    }
  }

  <Menu class="ghost icon small" aria-label="Change {person.email}">
    view label() { <Icon name={icons.ellipsis}/> }
    if person.role is :superintendent {
      <MenuItem on.click={Server.people.set_role(person.id, :resident)}>"Make resident"</MenuItem>
    } else {
      <MenuItem on.click={promote()}>"Make superintendent"</MenuItem>
    }
    <MenuItem on.click={Server.people.set_disabled(person.id, not person.is_disabled)}>
      if person.is_disabled { "Enable" } else { "Disable" }
    </MenuItem>
    if person.is_invited {
      <MenuItem on.click={Server.people.withdraw(person.id)}>"Withdraw invitation"</MenuItem>
    }
  </Menu>
}

view InviteDialog(on.close) {
  <dialog.Dialog aria-label="Invite a resident" on.close={on.close()}>
    <form
      on.submit={
        await Server.people.invite(form)
        toasts.show("The invitation is on its way.", kind: :success)
        on.close()
      }
    >
      <h2>"Invite a resident"</h2>
      <Field label="Their name" name="name" required autocomplete="off"/>
      <Field label="Their apartment" name="apartment" required autocomplete="off"/>
      <Field label="Their email" name="email" type="email" required autocomplete="off"/>
      <FormButtons accept="Invite" on.cancel={on.close()}/>
    </form>
  </dialog.Dialog>
}
