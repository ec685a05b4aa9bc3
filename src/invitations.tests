// What becomes of an invitation when the manager who sent it goes.
import random
import tasks
import test_tabs { css }
import server/scenarios { TestClient, anonymous, checkpoint, set_peer, wait }
import ./depot {
  Depot, as_manager, ask_for, grant, id_of, invited, mail_to, mailed_code, open_depot, restart,
  signed_in, tick_for,
}
import ./main { play }
import ./old_book { play_on_old_book }
import ./people
import ./reset
import ./roles { Role }
import ./posts
import ./staffing

with scenarios

// The two ways in which someone stops being a manager.
type Going = leaves | is_demoted

fn set_gone(manager: TestClient, id: Str, how: Going, has_gone: Bool) {
  manager.send(match how {
    :leaves => Server.people.set_left(id, has_gone)
    :is_demoted => Server.people.set_role(id, if has_gone { :employee } else { :manager })
  })
}

// Returns the code in their link.
fn send_invitation(manager: TestClient, name: Str, role: Role) -> Text {
  since = checkpoint()
  manager.send(Server.people.invite(name, "{name}@example.com", role))
  mailed_code(name, since)
}

fn joins(code: Str) -> Bool {
  anonymous().send(Server.reset.set_password(code, "a-password")) catch e {
    expect e.code == "bad-link"
    return false
  }

  true
}

// Presses "Forgot your password?", and returns the code if one is mailed.
fn ask_for_link(name: Str) -> Text? {
  wait(11m)  // Nobody gets two links within ten minutes.
  since = checkpoint()
  anonymous().send(Server.reset.send_link("{name}@example.com"))
  wait(1m)
  if mail_to(name, since).is_empty() { none } else { mailed_code(name, since) }
}

test "a manager who has gone can't get back in by an invitation that they sent" {
  (how, restarts) = (each(Going.leaves, Going.is_demoted), each(false, true))
  play(() => {
    (manager, (mo, mo_id)) = (as_manager(), invited("mo", :manager))
    code = send_invitation(mo, "temp", :manager)
    for has_gone in [true, false] {
      if restarts { restart() }
      set_gone(manager, mo_id, how, has_gone)
      if restarts { restart() }
      expect not joins(code)
      expect ask_for_link("temp") is none
    }
  })
}

test "someone whose invitation has ended still gives cover, and can be invited again"
    with test_tabs {
  play(() => {
    (Depot { manager, ann, bo, .. }, (mo, mo_id)) = (open_depot(), invited("mo", :manager))
    dis = send_invitation(mo, "di", :employee)
    tick = tick_for(mo, "di", "Reception")
    mo.send(Server.posts.set_tick(tick, true))
    eds = send_invitation(manager, "ed", :employee)
    manager.send(Server.people.set_role(mo_id, :employee))
    expect joins(eds) and not joins(dis)
    for person in [ann, bo] { grant(manager, person, ask_for(person, 8, 8)) }

    (tab, since) = (manager.open_tab("/people"), checkpoint())
    expect tab.texts(css("tr:has(.warning) :is(.badge, small)"))
      == ["di@example.com", "Invitation ended", "Sent by mo"]
    tab.click("Change di")
    tab.click("Invite again")
    expect tab.count(css("tr .warning")) == 0 and tab.is_visible("Invited")
    expect not joins(dis) and joins(mailed_code("di", since))
    everyone = signed_in("di").send(Server.staffing.overview()).people
    expect everyone.any(it => it.id == tick.person_id and it.post_ids == [tick.post_id])
  })
}

test "an invitation that has ended can be withdrawn, and someone who has joined stays" {
  play(() => {
    (manager, (mo, mo_id)) = (as_manager(), invited("mo", :manager))
    _ = send_invitation(mo, "temp", :manager)
    expect joins(send_invitation(mo, "nat", :manager))
    manager.send(Server.people.set_left(mo_id, true))
    signed_in("nat").send(Server.people.withdraw(id_of(manager, "temp")))
    expect manager.send(Server.people.list()).map(it => Text(it.details.name))
      == ["Manager", "mo", "nat"]
  })
}

test "an invitation can be sent again however its address is typed, but not to a leaver" {
  play(() => {
    (manager, (mo, mo_id)) = (as_manager(), invited("mo", :manager))
    for name in ["di", "ed"] { _ = send_invitation(mo, name, :employee) }
    for id in [mo_id, id_of(manager, "ed")] { manager.send(Server.people.set_left(id, true)) }
    for name in ["mo", "ed"] {
      expect manager.send(Server.people.invite(name, "{name}@example.com", :employee)) fails e
        and e.code == "taken"
    }

    since = checkpoint()
    manager.send(Server.people.invite("di", "Di@Example.com", :employee))
    expect joins(mailed_code("di", since))
  })
}

test "an invitation that's held up isn't mailed once its sender has gone" {
  play(() => {
    (manager, (mo, mo_id)) = (as_manager(), invited("mo", :manager))
    set_peer("smtp", :down)
    mo.send(Server.people.invite("temp", "temp@example.com", :manager))
    wait(10m)
    manager.send(Server.people.set_left(mo_id, true))
    since = checkpoint()
    set_peer("smtp", :ok)
    wait(2h)
    expect mail_to("temp", since).is_empty()
  })
}

test "an invitation that's sent just as its sender goes is either refused or ended" {
  how = each(Going.leaves, Going.is_demoted)
  play(() => {
    (manager, (mo, mo_id)) = (as_manager(), invited("mo", :manager))
    simulate(only: [], () => {
      _ = tasks.map_index(2, i => match i {
        0 => _ = mo.post_call(Server.people.invite("temp", "temp@example.com", :manager))
        else => set_gone(manager, mo_id, how, true)
      })
    })

    expect manager.send(Server.people.list()).all(it => it.is_invited == it.invitation_has_ended)
    expect ask_for_link("temp") is none
  })
}

test "an invitation with no known sender ends when any manager goes, and not before"
    with test_tabs {
  how = each(none, some(Going.leaves), some(Going.is_demoted))
  play_on_old_book([("di", "di")], () => {
    (manager, (_, mo_id), (_, ann_id)) = (as_manager(), invited("mo", :manager), invited("ann"))
    code = ask_for_link("di") else panic("her invitation is open")
    for way in Going.all { set_gone(manager, ann_id, way, true) }
    if how is some(way) {
      set_gone(manager, mo_id, way, true)
      tab = manager.open_tab("/people")
      expect tab.is_visible("Invitation ended") and tab.is_visible("Sender unknown")
    }

    expect joins(code) == (how is none)
  })
}

// ## Random steps, compared with a plain model of who may join

// `sender` is none unless their invitation is open, and `code` is the one link that should work.
data Invitee { name: Text, sender: Text? = none, code: Text? = none, old_codes: List<Text> = [] }

fn Invitee.replace_code(edit self, code: Text?) {
  if @code.take() is some(earlier) { @old_codes.push(earlier) }
  @code = code
}

fn Invitee.end(edit self) {
  @sender = none
  @replace_code(none)
}

fn Invitee.invite(edit self, sender: Str, role: Role) {
  @replace_code(send_invitation(signed_in(sender), @name, role))
  @sender = sender
}

fn Invitee.forget_password(edit self) {
  code = ask_for_link(@name)
  expect (code is none) == (@sender is none)
  @replace_code(code)
}

test "a link works just while it's the latest, and its sender has stayed a manager" {
  set_time_limit(2m)
  var dice = random.new(each(0..24))
  play(() => {
    (manager, senders) = (as_manager(), ["mo", "nat"])
    for name in senders { _ = invited(name, :manager) }
    var invitees = [Invitee { name: "di" }, Invitee { name: "ed" }], gone = Set<(Text, Going)>()
    for edit invitee in invitees { invitee.invite("mo", :manager) }
    for _ in 0..24 {
      (sender, how, role) =
        (Text(senders[dice.below(2)]), Going.all[dice.below(2)], Role.all[dice.below(2)])
      at = dice.below(2)
      invitee_id = id_of(manager, invitees[at].name)
      match dice.below(12) {
        0..=3 => {
          has_gone = Going.all.any(way => gone.has((sender, way)))
          invitees[at].invite(if has_gone { "manager" } else { sender }, role)
        }
        4 | 5 => {
          set_gone(manager, id_of(manager, sender), how, true)
          gone.add((sender, how))
          for edit invitee in invitees {
            if invitee.sender == sender { invitee.end() }
          }
        }
        6 | 7 => {
          set_gone(manager, id_of(manager, sender), how, false)
          gone.swap_remove((sender, how))
        }
        8 => {
          for has_gone in [true, false] { set_gone(manager, invitee_id, how, has_gone) }
          if how is :leaves { invitees[at].end() }
        }
        9 | 10 => invitees[at].forget_password()
        else => restart()
      }

      for invitee in invitees {
        for code in invitee.old_codes { expect not joins(code) }
      }
    }

    for invitee in invitees {
      if invitee.code is some(code) { expect joins(code) }
    }
  })
}
