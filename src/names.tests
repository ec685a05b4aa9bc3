// Two people can't be given one name.
import calls { ExportCall }
import server/scenarios { checkpoint, wait }
import ./account { as_manager }
import ./leave_mail { mail_to }
import ./main { play }
import ./people
import ./state { Name }

with scenarios

// Returns false if the call is refused over its name.
fn is_saved<T: Owned>(call: ExportCall<T>) -> Bool {
  _ = as_manager().send(call) catch e {
    expect e.field == "name" and e.message.contains("surname")
    return false
  }

  true
}

fn invites(login: Str, name: Name) -> Bool {
  is_saved(Server.people.invite(name, "{login}@example.com", :employee))
}

fn everyones_names() -> List<Text> {
  as_manager().send(Server.people.list()).map(it => Text(it.details.name))
}

test "a second Sam isn't invited, and gets no account and no mail" {
  play(() => {
    since = checkpoint()
    expect invites("sam", "Sam")
    expect not invites("other", each("Sam", " SAM "))
    wait(1m)
    expect everyones_names() == ["Manager", "Sam"] and mail_to("other", since).is_empty()
  })
}
