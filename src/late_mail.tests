// Takes steps while the mail relay comes and goes, and checks the mail that arrives.
import calls { Edit }
import random
import time { Date }
import server/scenarios { Checkpoint, PeerResponse, TestClient, checkpoint, set_peer, wait }
import ./date_words { in_full }
import ./depot {
  Depot, as_manager, ask_for, grant, invited, mail_to, march, march_days, move_absence, open_depot,
  own_request, report_absence, restart, signed_in, version_of,
}
import ./leave { Asking }
import ./main { play }
import ./people
import ./requests
import ./roles { Role }

// Moves Ann's request on by one step, and has it start on a new day if it was returned.
fn take_step(manager: TestClient, ann: TestClient, id: Str, day: Int) {
  (saved, seen) = (own_request(ann, id), version_of(ann, id))
  match saved.standing {
    :waiting => manager.send(Server.leave.accept(seen))
    :accepted => manager.send(Server.leave.send_back(seen, "Not then."))
    else => {
      asked = Asking { days: saved.days, reason: "" }
      moved = Asking { days: march_days(day, 31), reason: "" }
      _ = ann.send(Server.leave.change(id, Edit.of(asked, moved)))
    }
  }
}

fn expect_only_what_they_may_open(name: Str, client: TestClient, id: Str, since: Checkpoint) {
  if not mail_to(name, since).is_empty() {
    expect client.post_call(Server.requests.detail(id)).status() == 200
  }
}

test "however late a mail is, it goes only to someone who may open its request" with scenarios {
  set_time_limit(2m)
  var dice = random.new(each(0..12))
  play(() => {
    (manager, (ann, _), (first_session, mo_id)) =
      (as_manager(), invited("ann"), invited("mo", :manager))
    var mo = first_session
    id = ask_for(ann, 8, 31)
    for _ in 0..30 {
      since = checkpoint()
      match dice.below(10) {
        0..=3 => take_step(manager, ann, id, 8 + dice.below(20))
        4 | 5 => set_peer("smtp", :down, optional: true)
        6 => set_peer("smtp", :ok)
        7 | 8 => manager.send(Server.people.set_role(mo_id, Role.all[dice.below(2)]))
        else => {
          has_left = dice.below(2) == 0
          manager.send(Server.people.set_left(mo_id, has_left))
          if not has_left { mo = signed_in("mo") }
        }
      }

      wait(4m)
      expect_only_what_they_may_open("mo", mo, id, since)
    }
  })
}

test "however late mail is, the last that a requester hears is the decision that stands"
    with scenarios {
  set_time_limit(2m)
  var dice = random.new(each(0..30))
  play(() => {
    (manager, (ann, _)) = (as_manager(), invited("ann"))
    (id, since) = (ask_for(ann, 8, 31), checkpoint())
    var steps_left = 1 + dice.below(8)
    while steps_left > 0 or own_request(ann, id).standing is :waiting {
      match dice.below(3) {
        0 => set_peer("smtp", :down, optional: true)
        1 => set_peer("smtp", :slow(5s), optional: true)
        else => set_peer("smtp", :ok)
      }

      take_step(manager, ann, id, 8 + dice.below(20))
      wait([1s, 20m][dice.below(2)])
      steps_left -= 1
    }

    set_peer("smtp", :ok)
    wait(1h)
    decided = own_request(ann, id)
    expect mail_to("ann", since).last() is some([news, ..])
      and news.contains("has been {decided.standing.name}: {in_full(decided.days.first)} to")
  })
}

// The mails that link to this request or absence, in the order that they came.
fn mail_about(id: Str, name: Str, since: Checkpoint) -> List<List<Text>> {
  mail_to(name, since).filter(lines => lines.any(line => line.ends_with(id)))
}

test "after an outage or a deferral, the manager's last mails are the newest" with scenarios {
  trouble = each(PeerResponse.down, PeerResponse.status(451))
  play(() => {
    Depot { manager, ann, bo, cy } = open_depot()
    grant(manager, cy, ask_for(cy, 2, 5))
    wait(1m)
    set_peer("smtp", trouble)
    (absence_id, request_id) = (report_absence(ann, 1, 1), ask_for(bo, 15, 15))
    wait(20s)
    set_peer("smtp", :ok)
    since = checkpoint()
    move_absence(ann, absence_id, march(3))
    bo.send(Server.leave.withdraw(version_of(bo, request_id)))
    wait(1h)
    expect mail_about(absence_id, "manager", since).last() == [
      "ann's absence has a new last day: Monday, March 1, 2027 to Wednesday, March 3, 2027",
      "",
      "From today on, cover is short on:",
      "Tuesday, March 2, 2027",
      "Wednesday, March 3, 2027",
      "",
      "https://app.example/absences/{absence_id}",
    ]
    expect mail_about(request_id, "manager", since).map(lines => lines[0]).last()
      == "bo has withdrawn a request: Monday, March 15, 2027"
  })
}

// Each step below lengthens the absence or the request, so a mail's last day says how new it is.
fn last_days_mailed(id: Str, name: Str, since: Checkpoint) -> List<Date> {
  mail_about(id, name, since).map(lines => {
    march_days(1, 31).dates().first_where(date => lines[0].ends_with(in_full(date)))
      else panic("a mail gives its days")
  })
}

test "whatever the relay does, no mail follows a newer one, and each reader gets their newest"
    with scenarios {
  set_time_limit(2m)
  var dice = random.new(each(0..30))
  play(() => {
    (manager, (ann, _), (mo, _)) = (as_manager(), invited("ann"), invited("mo", :manager))
    everyone: List<(Text, TestClient)> = [("ann", ann), ("manager", manager), ("mo", mo)]
    relays: List<PeerResponse> = [:ok, :slow(5s), :down, :status(451), :drop, :stall]
    since = checkpoint()
    (absence_id, request_id) = (report_absence(ann, 1, 8), ask_for(ann, 8, 8))

    // By id and reader: the last day in their newest mail, and those that a working relay took.
    var newest = Map<(Text, Text), Date>(), delivered = Set<(Text, Text, Date)>()
    for last in 9..=21 {
      relay = if last == 21 { PeerResponse.ok } else { relays[dice.below(relays.size)] }
      this_round = checkpoint()
      set_peer("smtp", relay, optional: true)
      if last == 21 {
        wait(2h)
      } else if dice.below(3) == 0 {
        asked = Asking { days: own_request(ann, request_id).days, reason: "" }
        longer = Asking { ..asked, days: march_days(8, last) }
        _ = ann.send(Server.leave.change(request_id, Edit.of(asked, longer)))
        for name in ["manager", "mo"] { newest[(request_id, name)] = march(last) }
      } else {
        (mover, client) = everyone[dice.below(3)]
        move_absence(client, absence_id, march(last))
        for (name, _) in everyone {
          if name != mover { newest[(absence_id, name)] = march(last) }
        }
      }

      wait([1s, 20s, 5m][dice.below(3)])
      if dice.below(6) == 0 { restart() }

      if relay is not :ok | :slow(_) { continue }
      for (id, name), _ in newest {
        for date in last_days_mailed(id, name, this_round) { delivered.add((id, name, date)) }
      }
    }

    // A relay that seems to fail may deliver anyway, so the order counts every mail that it saw.
    for (id, name), date in newest {
      seen = last_days_mailed(id, name, since)
      expect seen == seen.sorted()
      expect delivered.has((id, name, date))
    }
  })
}

test "mail outlasts two days without a relay, but not four" with scenarios {
  set_time_limit(2m)
  (days_down, mails) = each((2, 2), (4, 0))
  play(() => {
    Depot { ann, bo, .. } = open_depot()
    set_peer("smtp", :down)
    _ = (report_absence(ann, 1, 1), ask_for(bo, 15, 15))
    wait(24h * days_down)
    since = checkpoint()
    set_peer("smtp", :ok)
    wait(12h)
    expect mail_to("manager", since).size == mails
  })
}

test "a held-up mail still goes if the only newer step is its reader's own" with scenarios {
  play(() => {
    Depot { manager, ann, .. } = open_depot()
    set_peer("smtp", :down)
    id = report_absence(ann, 1, 1)
    wait(20s)
    move_absence(manager, id, march(3))
    wait(20s)
    since = checkpoint()
    set_peer("smtp", :ok)
    wait(1h)
    expect mail_to("manager", since).map(lines => lines[0])
      == ["An absence has been recorded for ann: Monday, March 1, 2027"]
    expect mail_to("ann", since).map(lines => lines[0])
      == ["ann's absence has a new last day: Monday, March 1, 2027 to Wednesday, March 3, 2027"]
  })
}

test "a held-up decision is dropped even if the newer step is its reader's own" with scenarios {
  play(() => {
    Depot { manager, ann, .. } = open_depot()
    set_peer("smtp", :down)
    id = ask_for(ann, 8, 8)
    grant(manager, ann, id)
    ann.send(Server.leave.withdraw(version_of(ann, id)))
    wait(20s)
    since = checkpoint()
    set_peer("smtp", :ok)
    wait(1h)
    expect mail_to("ann", since).is_empty()
  })
}

test "a manager who is restored before a mail's turn gets it, though they had left at its step"
    with scenarios {
  play(() => {
    (Depot { manager, ann, .. }, (_, mo_id)) = (open_depot(), invited("mo", :manager))
    set_peer("smtp", :slow(20s))
    _ = ask_for(ann, 8, 8)
    wait(1s)
    manager.send(Server.people.set_left(mo_id, true))
    (id, since) = (ask_for(ann, 9, 9), checkpoint())
    manager.send(Server.people.set_left(mo_id, false))
    wait(1h)
    expect mail_about(id, "mo", since).size == 1
  })
}
