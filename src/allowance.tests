import calls { Edit, Seen }
import server/scenarios { TestClient, wait }
import ../share/period { Period }
import ./absence_steps
import ./depot {
  Depot, ask_for, cancel_absence, id_of, march, march_days, move_absence, open_depot,
  report_absence, restart, seen_absence, version_of,
}
import ./leave { Asking, Version }
import ./main { play }
import ./requests

fn ask_and_withdraw(person: TestClient, times: Int) {
  for _ in 0..times {
    id = person.send(Server.leave.ask(Asking { days: march_days(8, 8), reason: "" }))
    person.send(Server.leave.withdraw(Seen.of(Version { id, revision: 1 })))
  }
}

test "nobody can keep asking and withdrawing without end" with scenarios {
  set_time_limit(2m)
  play(() => {
    expect ask_and_withdraw(open_depot().ann, 300) fails e and e.kind is :invalid
  })
}

test "someone who has sent 150 requests can only withdraw until the next day" with scenarios {
  set_time_limit(2m)
  play(() => {
    Depot { ann, bo, .. } = open_depot()
    (id, asking) = (ask_for(ann, 8, 8), Asking { days: march_days(8, 8), reason: "" })
    sending_again = Server.leave.change(id, Edit.of(asking, asking))
    for _ in 1..150 { _ = ann.send(sending_again) }
    restart()
    expect ann.send(sending_again) fails e and e.message.contains("too many requests")
    expect ask_for(ann, 9, 9) fails e and e.message.contains("too many requests")

    ann.send(Server.leave.withdraw(version_of(ann, id)))
    _ = ask_for(bo, 9, 9)
    wait(24h)
    _ = ask_for(ann, 9, 9)
  })
}

test "every Friday for two years can be asked for in one sitting" with scenarios {
  set_time_limit(2m)
  play(() => {
    ann = open_depot().ann
    two_years = march(1).through(Date { year: 2029, month: 3, day: 1 })
    for friday in two_years.filter(date => date.weekday() == 5) {
      days = Period { first: friday, last: friday }
      _ = ann.send(Server.leave.ask(Asking { days, reason: "" }))
    }

    expect ann.send(Server.requests.mine()).size == 104
  })
}

test "recording or moving an absence counts toward its sender's 150, and not the person's"
    with scenarios {
  set_time_limit(2m)
  play(() => {
    Depot { manager, ann, .. } = open_depot()
    ask_and_withdraw(manager, 149)
    _ = manager.send(Server.absence_steps.record(id_of(manager, "ann"), march_days(1, 1), ""))
    expect report_absence(manager, 1, 1) fails e and e.message.contains("too many requests")
    expect ask_for(manager, 9, 9) fails e and e.message.contains("too many requests")

    ask_and_withdraw(ann, 148)
    id = report_absence(ann, 2, 2)
    move_absence(ann, id, march(3))
    for sender in [ann, manager] {
      expect move_absence(sender, id, march(4)) fails e and e.message.contains("too many requests")
    }

    cancel_absence(ann, id)
  })
}

test "a manager who has used up their 150 can still remove a reason" with scenarios {
  set_time_limit(2m)
  play(() => {
    manager = open_depot().manager
    id = manager.send(Server.absence_steps.record(id_of(manager, "ann"), march_days(1, 1), "Flu"))
    for count in 0..149 { move_absence(manager, id, march(2 + count % 2)) }
    expect move_absence(manager, id, march(4)) fails e
      and e.message == "You've sent too many requests in one day. Try again in 24 hours."
    manager.send(Server.absence_steps.remove_reason(seen_absence(manager, id)))
  })
}
