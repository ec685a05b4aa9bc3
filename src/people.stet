// The people who work here, and their accounts. No manager can demote or remove themselves, so one
// is always left.
//
// Nothing here sets a password or an address, since whoever can do that can sign in as anyone, and
// read what's private to them. People choose their own passwords, by a link that's mailed to them.
import calls { Edit }
import fields
import server/backend { After, Staff, Tx }
import server/members
import server/password_reset
import ../share/names { name_key }
import ../share/week { Weekdays }
import ./account_mail
import ./person { Person }
import ./roles { Role }
import ./state { database, Name, State }

// If the role went to whoever joined first, a stranger could take over a new server. If no manager
// can sign in, a new ADMIN_EMAIL adds another, who can then disable the old ones.
pub fn add_first_manager() {
  members.add_admin_from_env_with(
    "ADMIN_EMAIL",
    "ADMIN_PASSWORD",
    database,
    Role.manager.rank,
    (draft, manager) => {
      draft.state.people.insert(manager.id, Person { name: "Manager" })
    },
  )
}

pub data PersonDetails { name: Name, workdays: Weekdays }

pub data Account {
  key id: Text,
  details: PersonDetails,
  email: Text,
  role: Role,
  is_invited: Bool,
  inviter_name: Text?,
  invitation_has_ended: Bool,
  has_left: Bool,
  is_mine: Bool,
}

pub PersonDetails is fields.Fields
pub Account is fields.Fields

pub fn find(db: State, id: Str) -> Person {
  db.people.get(id) else fail calls.not_found("That person's invitation has been withdrawn.")
}

fn details_of(person: Person) -> PersonDetails {
  PersonDetails { name: person.name, workdays: person.latest_workdays() }
}

// Anyone may keep their own name, even if they share it.
fn check_name_is_free(db: State, id: Str, name: Str) {
  if db.people.get(id) is some(person) and name_key(person.name) == name_key(name) { return }
  if db.has_namesake(id, name) {
    fail calls.invalid(
      "Someone in the book already has that name. Try adding a surname.",
      field: "name",
    )
  }
}

export query list(manager: Staff) -> List<Account> {
  database.members().list().items.filter_map(member => {
    // The accounts and the people are read at different moments, so one may have just gone.
    person = try database.state().people.get(member.id)
    Account {
      id: member.id,
      details: details_of(person),
      email: member.name,
      role: roles.with_rank(member.role),
      is_invited: member.invited,
      inviter_name: person.inviter_id.map(id => database.state().name_of(id)),
      invitation_has_ended: person.invitation_has_ended,
      has_left: person.has_left,
      is_mine: member.id == manager.id,
    }
  })
}

export mutation update(
  _: Staff,
  edit db: State,
  edit tx: Tx,
  id: Text,
  change: Edit<PersonDetails>,
) -> PersonDetails {
  var person = find(db, id)
  details = change.over(details_of(person))
  check_name_is_free(db, id, details.name)
  if details.workdays != person.latest_workdays() {
    person.change_week(details.workdays, db.today(tx.now))
  }

  db.people.put(id, Person { ..person, name: details.name })
  details
}

// Adds a member, and mails them a link. Until they've used it, inviting them again sends a new one.
// Checking the mail settings needs a port, which a transaction can't use. So this returns `After`,
// and Invitation's `save` is the transaction.
export mutation invite(_: Staff, name: Name, email: Text, role: Role) -> After<Invitation, ()> {
  account_mail.check_can_send()
  After(Invitation { name, email, role })
}

data Invitation { name: Name, email: Text, role: Role }

Invitation is backend.Change {
  fn save(self, manager: Staff, edit db: State, edit tx: Tx) {
    claim if succeeds { hands_nothing_over(old db, db) }

    // An account that was disabled when its invitation ended can't be invited until it's enabled.
    if tx.members.by_name(@email) is some(earlier)
        and earlier.disabled
        and not db.has_left(earlier.id) {
      members.enable(edit tx, earlier.id, members.as_staff(manager), database)
    }

    member = password_reset.invite(edit tx, @email, members.as_staff(manager), database)

    // Someone who is invited again keeps their account, and all that goes with it.
    person = db.people.get(member.id) else Person { name: @name }
    if name_key(person.name) != name_key(@name) {
      fail calls.invalid(
        "That address has already been invited, for {person.name}.",
        field: "email",
      )
    }

    check_name_is_free(db, member.id, @name)
    members.set_role(edit tx, member.id, @role.rank, members.as_staff(manager), database)
    db.people.put(member.id, Person {
      ..person,
      name: @name,
      inviter_id: manager.id,
      invitation_has_ended: false,
    })
  }
}

// Ticks, absences and reasons go with an account. So each account that was in the book is still the
// same person's, and a new one has no ticks.
spec fn hands_nothing_over(before: State, after: State) -> Bool {
  every id: Text {
    if before.people.row(id) is some(earlier) {
      after.people.row(id) is some(person)
        and name_key(person.name) == name_key(earlier.name)
        and identical(person.post_ids, earlier.post_ids)
    } else if after.people.row(id) is some(newcomer) {
      newcomer.post_ids.size == 0
    }
  }
}

// Removes someone who hasn't accepted, which ends their link and frees their address.
export mutation withdraw(manager: Staff, edit db: State, edit tx: Tx, id: Text) {
  members.withdraw_invitation(edit tx, id, members.as_staff(manager), database)
  if db.absences.count_by(it => it.person, id) > 0 { db.withdrawn_names.put(id, find(db, id).name) }
  db.people.remove(id)
}

export mutation set_role(manager: Staff, edit db: State, edit tx: Tx, id: Text, role: Role) {
  if role is :employee { end_invitations_from(id, manager, edit db, edit tx) }
  members.set_role(edit tx, id, role.rank, members.as_staff(manager), database)
}

// Someone who has left can't sign in, and gives no cover. Their requests stay in the book.
export mutation set_left(manager: Staff, edit db: State, edit tx: Tx, id: Text, has_left: Bool) {
  person = find(db, id)
  if has_left {
    end_invitations_from(id, manager, edit db, edit tx)
    members.disable(edit tx, id, members.as_staff(manager), database)
  } else if not person.invitation_has_ended {
    members.enable(edit tx, id, members.as_staff(manager), database)
  }

  db.people.put(id, Person { ..person, has_left })
}

// If it's a manager who is about to go, this ends each unused invitation that they may have sent,
// since the address could be their own. Disabling the account stops its link, any mail that's
// queued, and "Forgot your password?".
fn end_invitations_from(going_id: Str, manager: Staff, edit db: State, edit tx: Tx) {
  going = tx.members.get(going_id) else return
  if going.role < Role.manager.rank or going.invited { return }
  for invitee in tx.members.list().items.filter(member => member.invited) {
    invariant every other: Text {
      db.people.row(other)?.name == (old db).people.row(other)?.name
    }

    person = find(db, invitee.id)
    if person.inviter_id is none or person.inviter_id == going_id {
      members.disable(edit tx, invitee.id, members.as_staff(manager), database)
      db.people.put(invitee.id, Person { ..person, invitation_has_ended: true })
    }
  }
}
