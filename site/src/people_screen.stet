// The managers' list of people. For anyone else the query is refused, and they get the error page.
import avatar { Avatar }
import icons { Icon }
import extra/data_table
import widgets/dialog
import widgets/menus
import widgets/toasts
import ../../share/week
import ../../src/people { Account }
import ./layout { Shell }
import ./people_forms { InviteDialog, PersonDialog, what_managers_may_do }

view PeopleScreen() at "/people" in Shell {
  live everyone = await Server.people.list()
  live columns = [
    data_table.column("details.name", "Person", also_shows: ["email"]),
    data_table.column("workdays", "Works", cell_class: "workdays", has_data: false),
    data_table.column("role", "Role"),
    data_table.actions_column("Change"),
  ]
  live table =
    data_table.table(@everyone, person => person.id, @columns, default_sort: "details.name")
  var is_inviting = false
  var editing_id: Text? = none

  <title>"People"</title>
  <main class="flow">
    <header>
      <hgroup>
        <h1>"People"</h1>
        <p>"Each person gives cover on the days that they work, from when they're invited."</p>
      </hgroup>
      <button class="primary" on.click={@is_inviting = true}>
        <Icon name={icons.user_plus}/>"Invite someone"
      </button>
    </header>
    <data_table.DataTable table={@table} label="Everyone">
      view cell(person, field) {
        match field {
          "details.name" => <NameAndEmail person={person}/>
          "workdays" => "{week.describe(person.details.workdays)}"
          "role" => <Position person={person}/>
          else => <PersonMenu person={person} on.edit={@editing_id = person.id}/>
        }
      }
    </data_table.DataTable>
  </main>
  if @is_inviting { <InviteDialog on.close={@is_inviting = false}/> }
  if @everyone.first_where(person => person.id == @editing_id) is some(person) {
    <PersonDialog person={person} on.close={@editing_id = none}/>
  }
}

view NameAndEmail(person: Account) {
  <div class="person">
    <Avatar name={person.details.name}/>
    <div><strong>{person.details.name}</strong><small>{person.email}</small></div>
  </div>
}

view Position(person: Account) {
  <span class="row" style.flex-wrap="wrap" style.row-gap="0.125rem">
    {person.role.title}
    if person.has_left {
      <span class="badge">"Has left"</span>
    } else if person.invitation_has_ended {
      <span class="badge warning">"Invitation ended"</span>
      <small>
        if person.inviter_name is some(name) { "Sent by {name}" } else { "Sender unknown" }
      </small>
    } else if person.is_invited {
      <span class="badge primary">"Invited"</span>
    }
  </span>
}

view PersonMenu(person: Account, on.edit) {
  live name = person.details.name

  fn promote() {
    if await dialog.confirm(
      "Make {@name} a manager?",
      what_managers_may_do,
      accept: "Promote them",
    ) {
      await Server.people.set_role(person.id, :manager)
    }
  }

  fn invite_again() {
    await Server.people.invite(@name, person.email, person.role)
    toasts.show("A new invitation is on its way.", kind: :success)
  }

  fn withdraw_invitation() {
    detail = "Their ticks will go too, so some days may become short."
    if await dialog.confirm(
      "Withdraw {@name}'s invitation?",
      detail,
      accept: "Withdraw it",
      is_destructive: true,
    ) {
      await Server.people.withdraw(person.id)
    }
  }

  fn mark_as_left() {
    detail = "They'll be signed out and will give no cover, so some days may become short."
    if await dialog.confirm(
      "Has {@name} left?",
      detail,
      accept: "They have left",
      is_destructive: true,
    ) {
      await Server.people.set_left(person.id, true)
    }
  }

  <menus.Menu class="ghost icon" aria-label="Change {@name}">
    view label() { <Icon name={icons.ellipsis}/> }
    <menus.MenuItem on.click={on.edit()}>"Edit name and days"</menus.MenuItem>
    if person.has_left {
      <menus.MenuItem on.click={await Server.people.set_left(person.id, false)}>
        "Bring back"
      </menus.MenuItem>
    } else if not person.is_mine {
      if person.role is :manager {
        <menus.MenuItem on.click={await Server.people.set_role(person.id, :employee)}>
          "Make an employee"
        </menus.MenuItem>
      } else {
        <menus.MenuItem on.click={await promote()}>"Make a manager"</menus.MenuItem>
      }
      if person.is_invited {
        <menus.MenuItem on.click={await invite_again()}>"Invite again"</menus.MenuItem>
        <menus.MenuItem on.click={await withdraw_invitation()}>
          "Withdraw invitation"
        </menus.MenuItem>
      } else {
        <menus.MenuItem on.click={await mark_as_left()}>"Mark as left"</menus.MenuItem>
      }
    }
  </menus.Menu>
}
