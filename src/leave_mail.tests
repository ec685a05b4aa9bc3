import calls { Edit }
import server/scenarios { checkpoint, set_peer, wait }
import ./depot {
  Depot, ask_for, grant, invited, mail_to, march, march_days, open_depot, version_of,
}
import ./leave { Asking }
import ./main { play }
import ./people

test "each side is mailed the other's step, without the reason or the note" with scenarios {
  play(() => {
    Depot { manager, ann, .. } = open_depot()
    since = checkpoint()
    id = ask_for(ann, 8, 9, "An operation")
    manager.send(Server.leave.send_back(version_of(ann, id), "Can it wait?"))
    wait(1m)

    (days, link) =
      ("Monday, March 8, 2027 to Tuesday, March 9, 2027", "https://app.example/requests/{id}")
    expect mail_to("manager", since) == [["ann has asked for leave: {days}", "", link]]
    expect mail_to("ann", since) == [["Your request has been returned: {days}", "", link]]
    expect mail_to("bo", since).is_empty()
  })
}

test "the mail about each later step leaves out the reason too" with scenarios {
  play(() => {
    Depot { manager, ann, .. } = open_depot()
    asked = Asking { days: march_days(8, 9), reason: "An operation" }
    id = ann.send(Server.leave.ask(asked))
    wait(1m)
    since = checkpoint()
    _ = ann.send(Server.leave.change(id, Edit.of(asked, Asking { ..asked, reason: "A scan" })))
    grant(manager, ann, id)
    wait(1m)
    ann.send(Server.leave.shorten(version_of(ann, id), march(8)))
    ann.send(Server.leave.withdraw(version_of(ann, id)))
    wait(1m)

    (days, link) =
      ("Monday, March 8, 2027 to Tuesday, March 9, 2027", "https://app.example/requests/{id}")
    expect mail_to("ann", since) == [["Your leave has been accepted: {days}", "", link]]
    expect mail_to("manager", since) == [
      ["ann has sent a request again: {days}", "", link],
      ["ann has shortened their leave: Monday, March 8, 2027", "", link],
      ["ann has withdrawn a request: Monday, March 8, 2027", "", link],
    ]
  })
}

test "a manager who has been demoted is no longer mailed" with scenarios {
  play(() => {
    (Depot { manager, ann, .. }, (_, mo_id)) = (open_depot(), invited("mo", :manager))
    manager.send(Server.people.set_role(mo_id, :employee))
    wait(1m)
    since = checkpoint()
    _ = ask_for(ann, 8, 9)
    wait(1m)
    expect mail_to("manager", since).size == 1 and mail_to("mo", since).is_empty()
  })
}

test "mail that was held up isn't sent to a manager who has been demoted since" with scenarios {
  play(() => {
    (Depot { manager, ann, .. }, (_, mo_id)) = (open_depot(), invited("mo", :manager))
    set_peer("smtp", :down)
    _ = ask_for(ann, 8, 9)
    wait(10m)
    manager.send(Server.people.set_role(mo_id, :employee))
    since = checkpoint()
    set_peer("smtp", :ok)
    wait(1h)
    expect mail_to("manager", since).size == 1 and mail_to("mo", since).is_empty()
  })
}

test "an acceptance that was held up isn't mailed after the leave has been returned"
    with scenarios {
  play(() => {
    Depot { manager, ann, .. } = open_depot()
    id = ask_for(ann, 8, 8)
    set_peer("smtp", :down)
    grant(manager, ann, id)
    wait(20m)
    since = checkpoint()
    set_peer("smtp", :ok)
    manager.send(Server.leave.send_back(version_of(ann, id), "We need you after all."))
    wait(1h)
    expect mail_to("ann", since).map(lines => lines[0])
      == ["Your request has been returned: Monday, March 8, 2027"]
  })
}

test "a person's mail waits for the one before it, which a slow relay could deliver later"
    with scenarios {
  play(() => {
    Depot { manager, ann, .. } = open_depot()
    (id, since) = (ask_for(ann, 8, 8), checkpoint())
    set_peer("smtp", :slow(20s))
    grant(manager, ann, id)
    wait(1s)
    manager.send(Server.leave.send_back(version_of(ann, id), "We need you after all."))
    wait(10s)
    expect mail_to("ann", since).size == 1
    wait(1m)
    expect mail_to("ann", since).size == 2
  })
}

test "a manager who accepts their own leave isn't mailed about it" with scenarios {
  play(() => {
    (manager, since) = (open_depot().manager, checkpoint())
    grant(manager, manager, ask_for(manager, 8, 9))
    wait(1m)
    expect mail_to("manager", since).is_empty()
  })
}
