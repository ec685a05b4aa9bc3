// Takes random steps while the mail relay comes and goes, and checks each mail as it arrives.
import calls { Edit }
import random
import server/scenarios { Checkpoint, TestClient, checkpoint, set_peer, wait }
import ./account { as_manager, signed_in }
import ./date_words { in_full }
import ./depot { ask_for, march_days, own_request, version_of }
import ./leave { Asking }
import ./leave_mail { mail_to }
import ./main { play }
import ./people { invited }
import ./requests
import ./roles { Role }

// Moves Ann's request on by one step, and has it start on a new day if it was returned.
fn take_step(manager: TestClient, ann: TestClient, id: Str, day: Int) {
  (saved, seen) = (own_request(ann, id), version_of(ann, id))
  match saved.standing {
    :waiting => manager.send(Server.leave.accept(seen))
    :accepted => manager.send(Server.leave.send_back(seen, "Not then."))
    else => {
      asked = Asking { days: saved.days, reason: "" }
      moved = Asking { days: march_days(day, 31), reason: "" }
      _ = ann.send(Server.leave.change(id, Edit.of(asked, moved)))
    }
  }
}

fn expect_only_what_they_may_open(name: Str, client: TestClient, id: Str, since: Checkpoint) {
  if not mail_to(name, since).is_empty() {
    expect client.post_call(Server.requests.detail(id)).status() == 200
  }
}

test "however late a mail is, it goes only to someone who may open its request" with scenarios {
  set_time_limit(2m)
  var dice = random.new(each(0..12))
  play(() => {
    (manager, (ann, _), (first_session, mo_id)) =
      (as_manager(), invited("ann"), invited("mo", :manager))
    var mo = first_session
    id = ask_for(ann, 8, 31)
    for _ in 0..30 {
      since = checkpoint()
      match dice.below(10) {
        0..=3 => take_step(manager, ann, id, 8 + dice.below(20))
        4 | 5 => set_peer("smtp", :down, optional: true)
        6 => set_peer("smtp", :ok)
        7 | 8 => manager.send(Server.people.set_role(mo_id, Role.all[dice.below(2)]))
        else => {
          has_left = dice.below(2) == 0
          manager.send(Server.people.set_left(mo_id, has_left))
          if not has_left { mo = signed_in("mo") }
        }
      }

      wait(4m)
      expect_only_what_they_may_open("mo", mo, id, since)
    }
  })
}

test "however late mail is, the last that a requester hears is the decision that stands"
    with scenarios {
  set_time_limit(2m)
  var dice = random.new(each(0..30))
  play(() => {
    (manager, (ann, _)) = (as_manager(), invited("ann"))
    (id, since) = (ask_for(ann, 8, 31), checkpoint())
    var steps_left = 1 + dice.below(8)
    while steps_left > 0 or own_request(ann, id).standing is :waiting {
      match dice.below(3) {
        0 => set_peer("smtp", :down, optional: true)
        1 => set_peer("smtp", :slow(5s), optional: true)
        else => set_peer("smtp", :ok)
      }

      take_step(manager, ann, id, 8 + dice.below(20))
      wait([1s, 20m][dice.below(2)])
      steps_left -= 1
    }

    set_peer("smtp", :ok)
    wait(1h)
    decided = own_request(ann, id)
    expect mail_to("ann", since).last() is some([news, ..])
      and news.contains("has been {decided.standing.name}: {in_full(decided.days.first)} to")
  })
}
