// What becomes of an invitation when the manager who sent it goes.
import server/scenarios { TestClient, anonymous, checkpoint, kill, start, wait }
import ./account { as_manager, mailed_code }
import ./leave_mail { mail_to }
import ./main { play }
import ./people { invited }
import ./reset
import ./roles { Role }

with scenarios

// The two ways in which someone stops being a manager.
type Going = leaves | is_demoted

fn set_gone(manager: TestClient, id: Str, how: Going, has_gone: Bool) {
  manager.send(match how {
    :leaves => Server.people.set_left(id, has_gone)
    :is_demoted => Server.people.set_role(id, if has_gone { :employee } else { :manager })
  })
}

// Returns the code in their link.
fn send_invitation(manager: TestClient, name: Str, role: Role) -> Text {
  since = checkpoint()
  manager.send(Server.people.invite(name, "{name}@example.com", role))
  mailed_code(name, since)
}

fn joins(code: Str) -> Bool {
  anonymous().send(Server.reset.set_password(code, "a-password")) catch e {
    expect e.code == "bad-link"
    return false
  }

  true
}

// Presses "Forgot your password?", and returns the code if one is mailed.
fn ask_for_link(name: Str) -> Text? {
  wait(11m)  // Nobody gets two links within ten minutes.
  since = checkpoint()
  anonymous().send(Server.reset.send_link("{name}@example.com"))
  wait(1m)
  if mail_to(name, since).is_empty() { none } else { mailed_code(name, since) }
}

test "a manager who has gone can't get back in by an invitation that they sent" {
  (how, restarts) = (each(Going.leaves, Going.is_demoted), each(false, true))
  play(() => {
    (manager, (mo, mo_id)) = (as_manager(), invited("mo", :manager))
    code = send_invitation(mo, "temp", :manager)
    for has_gone in [true, false] {
      if restarts { restart() }
      set_gone(manager, mo_id, how, has_gone)
      if restarts { restart() }
      expect not joins(code)
      expect ask_for_link("temp") is none
    }
  })
}

fn restart() {
  kill()
  start([])
}
