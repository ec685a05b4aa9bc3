import server/scenarios { Checkpoint, checkpoint, wait }
import ./depot { Depot, ask_for, grant, open_depot, version_of }
import ./leave
import ./main { play }

fn mail_to(name: Str, since: Checkpoint) -> List<List<Text>> {
  sent = since.outgoing_calls("MAIL {name}@example.com")
  sent.map(call => scenarios.last_as_reply([call]).body.trim().lines().map(line => Text(line)))
}

test "each side is mailed the other's step, without the reason or the note" with scenarios {
  play(() => {
    Depot { manager, ann, .. } = open_depot()
    since = checkpoint()
    id = ask_for(ann, 8, 9, "An operation")
    manager.send(Server.leave.send_back(version_of(ann, id), "Can it wait?"))
    wait(1m)

    (days, link) = ("Monday, March 8 to Tuesday, March 9", "https://app.example/requests/{id}")
    expect mail_to("manager", since) == [["ann has asked for leave: {days}", "", link]]
    expect mail_to("ann", since) == [["Your request has been returned: {days}", "", link]]
    expect mail_to("bo", since).is_empty()
  })
}

test "a manager who accepts their own leave isn't mailed about it" with scenarios {
  play(() => {
    (manager, since) = (open_depot().manager, checkpoint())
    grant(manager, manager, ask_for(manager, 8, 9))
    wait(1m)
    expect mail_to("manager", since).is_empty()
  })
}
