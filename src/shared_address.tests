// Inviting someone at an address that another person was invited at.
import test_tabs { css }
import server/scenarios { TestClient, anonymous, checkpoint, wait }
import ./absence_steps
import ./absences
import ./account
import ./depot {
  Depot, ask_for, grant, id_of, invited, mailed_code, march_days, open_depot, refusal_of, signed_in,
  tick_for,
}
import ./main { play }
import ./people
import ./posts
import ./reset
import ./staffing

with scenarios

const taken_by_di = "That address has already been invited, for Di."

// Di is ticked for Dispatch, and absent. Returns the code in her link, and her absence's id.
fn invite_di(manager: TestClient) -> (Text, Text) {
  since = checkpoint()
  manager.send(Server.people.invite("Di", "desk@example.com", :employee))
  tick = tick_for(manager, "Di", "Dispatch")
  manager.send(Server.posts.set_tick(tick, true))
  id = manager.send(Server.absence_steps.record(tick.person_id, march_days(1, 2), "Surgery"))
  (mailed_code("desk", since), id)
}

fn join_at_desk(code: Str) -> TestClient {
  anonymous().send(Server.reset.set_password(code, "a-password"))
  signed_in("desk")
}

fn expect_ed_is_refused(manager: TestClient) {
  (accounts, staffing) =
    (manager.send(Server.people.list()), manager.send(Server.staffing.overview()))
  since = checkpoint()
  for address in ["desk@example.com", "DESK@example.com"] {
    expect refusal_of(manager, Server.people.invite("Ed", address, :manager)) == taken_by_di
  }

  wait(1m)
  expect since.outgoing_calls("MAIL").is_empty()
  expect manager.send(Server.people.list()) == accounts
  expect manager.send(Server.staffing.overview()) == staffing
}

test "another name is refused at an invited address, and the first link still works" {
  play(() => {
    manager = open_depot().manager
    (code, _) = invite_di(manager)
    expect_ed_is_refused(manager)
    expect join_at_desk(code).send(Server.account.me()).name == "Di"
  })
}

test "an invitation that has expired or ended holds its address, and can be sent again"
    with test_tabs {
  has_expired = each(false, true)
  play(() => {
    (Depot { manager, .. }, (mo, mo_id)) = (open_depot(), invited("mo", :manager))
    (code, _) = invite_di(mo)
    if has_expired { wait(24h * 8) } else { manager.send(Server.people.set_left(mo_id, true)) }
    wait(1m)
    expect_ed_is_refused(manager)
    expect join_at_desk(code) fails e and e.code == "bad-link"

    (tab, since) = (manager.open_tab("/people"), checkpoint())
    tab.click("Change Di")
    tab.click("Invite again")
    expect join_at_desk(mailed_code("desk", since)).send(Server.absences.mine()).size == 1
  })
}

test "once an invitation is withdrawn, a newcomer at its address starts with nothing" {
  play(() => {
    Depot { manager, bo, cy, .. } = open_depot()
    (_, absence_id) = invite_di(manager)
    manager.send(Server.people.withdraw(id_of(manager, "desk")))
    since = checkpoint()
    manager.send(Server.people.invite("Ed", "desk@example.com", :employee))
    ed = join_at_desk(mailed_code("desk", since))
    expect ed.send(Server.staffing.overview()).people.first_where(it => it.name == "Ed")
        is some(listed)
      and listed.post_ids.is_empty()
    expect ed.send(Server.absences.mine()).is_empty()
    expect ed.send(Server.absences.detail(absence_id)) fails e and e.kind is :not_found

    grant(manager, bo, ask_for(bo, 8, 8))
    expect grant(manager, cy, ask_for(cy, 8, 8)) fails e
      and e.message == "This can't be accepted, since Monday, March 8 wouldn't be covered."
  })
}

test "the form says beside the address who it was invited for" with test_tabs {
  play(() => {
    manager = open_depot().manager
    _ = invite_di(manager)
    tab = manager.open_tab("/people")
    tab.click("Invite someone")
    tab.type("Their name", "Ed")
    tab.type("Their email", "desk@example.com")
    tab.click("Send invitation")
    email_field = css("dialog form > div:nth-of-type(2)")
    expect tab.has_text(email_field, "Their email") and tab.has_text(email_field, taken_by_di)
  })
}

// src/access.tests can try this route for only one of its two employees, since an address is
// invited for one name.
test "an employee can't invite anyone, or learn who an address was invited for" {
  play(() => {
    Depot { manager, ann, bo, .. } = open_depot()
    _ = invite_di(manager)
    for employee in [ann, bo] {
      for (name, login) in [("Di", "desk"), ("Ed", "desk"), ("Ed", "ed")] {
        expect employee.send(Server.people.invite(name, "{login}@example.com", :manager)) fails e
          and e.kind is :forbidden
          and not e.message.contains("Di")
      }
    }
  })
}
