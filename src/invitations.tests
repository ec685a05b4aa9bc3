// What becomes of an invitation when the manager who sent it goes.
import random
import server/scenarios { TestClient, anonymous, checkpoint, kill, start, wait }
import ./account { as_manager, mailed_code, signed_in }
import ./leave_mail { mail_to }
import ./main { play }
import ./people { id_of, invited }
import ./reset
import ./roles { Role }

with scenarios

// The two ways in which someone stops being a manager.
type Going = leaves | is_demoted

fn set_gone(manager: TestClient, id: Str, how: Going, has_gone: Bool) {
  manager.send(match how {
    :leaves => Server.people.set_left(id, has_gone)
    :is_demoted => Server.people.set_role(id, if has_gone { :employee } else { :manager })
  })
}

// Returns the code in their link.
fn send_invitation(manager: TestClient, name: Str, role: Role) -> Text {
  since = checkpoint()
  manager.send(Server.people.invite(name, "{name}@example.com", role))
  mailed_code(name, since)
}

fn joins(code: Str) -> Bool {
  anonymous().send(Server.reset.set_password(code, "a-password")) catch e {
    expect e.code == "bad-link"
    return false
  }

  true
}

// Presses "Forgot your password?", and returns the code if one is mailed.
fn ask_for_link(name: Str) -> Text? {
  wait(11m)  // Nobody gets two links within ten minutes.
  since = checkpoint()
  anonymous().send(Server.reset.send_link("{name}@example.com"))
  wait(1m)
  if mail_to(name, since).is_empty() { none } else { mailed_code(name, since) }
}

test "a manager who has gone can't get back in by an invitation that they sent" {
  (how, restarts) = (each(Going.leaves, Going.is_demoted), each(false, true))
  play(() => {
    (manager, (mo, mo_id)) = (as_manager(), invited("mo", :manager))
    code = send_invitation(mo, "temp", :manager)
    for has_gone in [true, false] {
      if restarts { restart() }
      set_gone(manager, mo_id, how, has_gone)
      if restarts { restart() }
      expect not joins(code)
      expect ask_for_link("temp") is none
    }
  })
}

fn restart() {
  kill()
  start([])
}

// ## Random steps, compared with a plain model of who may join

// `sender` is none unless their invitation is open, and `code` is the one link that should work.
data Invitee { name: Text, sender: Text? = none, code: Text? = none, old_codes: List<Text> = [] }

fn Invitee.replace_code(edit self, code: Text?) {
  if @code.take() is some(earlier) { @old_codes.push(earlier) }
  @code = code
}

fn Invitee.end(edit self) {
  @sender = none
  @replace_code(none)
}

fn Invitee.invite(edit self, sender: Str, role: Role) {
  @replace_code(send_invitation(signed_in(sender), @name, role))
  @sender = sender
}

fn Invitee.forget_password(edit self) {
  code = ask_for_link(@name)
  expect (code is none) == (@sender is none)
  @replace_code(code)
}

test "a link works just while it's the latest, and its sender has stayed a manager" {
  set_time_limit(2m)
  var dice = random.new(each(0..24))
  play(() => {
    (manager, senders) = (as_manager(), ["mo", "nat"])
    for name in senders { _ = invited(name, :manager) }
    var invitees = [Invitee { name: "di" }, Invitee { name: "ed" }], gone = Set<(Text, Going)>()
    for edit invitee in invitees { invitee.invite("mo", :manager) }
    for _ in 0..24 {
      (sender, how, role) =
        (Text(senders[dice.below(2)]), Going.all[dice.below(2)], Role.all[dice.below(2)])
      at = dice.below(2)
      invitee_id = id_of(manager, invitees[at].name)
      match dice.below(12) {
        0..=3 => {
          has_gone = Going.all.any(way => gone.has((sender, way)))
          invitees[at].invite(if has_gone { "manager" } else { sender }, role)
        }
        4 | 5 => {
          set_gone(manager, id_of(manager, sender), how, true)
          gone.add((sender, how))
          for edit invitee in invitees {
            if invitee.sender == sender { invitee.end() }
          }
        }
        6 | 7 => {
          set_gone(manager, id_of(manager, sender), how, false)
          gone.swap_remove((sender, how))
        }
        8 => {
          for has_gone in [true, false] { set_gone(manager, invitee_id, how, has_gone) }
          if how is :leaves { invitees[at].replace_code(none) }
        }
        9 | 10 => invitees[at].forget_password()
        else => restart()
      }

      for invitee in invitees {
        for code in invitee.old_codes { expect not joins(code) }
      }
    }

    for invitee in invitees {
      if invitee.code is some(code) { expect joins(code) }
    }
  })
}
