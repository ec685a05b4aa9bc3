import server/scenarios { checkpoint, set_peer, wait }
import ./absence_steps
import ./depot {
  Depot, ask_for, between, cancel_absence, grant, id_of, invited, mail_to, march, march_days,
  move_absence, open_depot, report_absence, restart,
}
import ./main { play }
import ./people
import ./roles { Role }

with scenarios

test "the managers are mailed which days an absence leaves short, but not its reason" {
  play(() => {
    (Depot { manager, ann, cy, .. }, _) = (open_depot(), invited("mo", :manager))
    grant(manager, cy, ask_for(cy, 1, 5))
    wait(1m)
    since = checkpoint()
    id = report_absence(ann, 1, 2, "Migraine")
    wait(1m)
    for name in ["manager", "mo"] {
      expect mail_to(name, since) == [
        [
          "An absence has been recorded for ann: Monday, March 1, 2027 to Tuesday, March 2, 2027",
          "",
          "From today on, cover is short on:",
          "Monday, March 1, 2027",
          "Tuesday, March 2, 2027",
          "",
          "https://app.example/absences/{id}",
        ],
      ]
    }

    for name in ["ann", "bo", "cy"] { expect mail_to(name, since).is_empty() }
  })
}

test "each later step is mailed with the days that are short after it, from that day on" {
  play(() => {
    Depot { manager, ann, cy, .. } = open_depot()
    grant(manager, cy, ask_for(cy, 1, 8))
    id = report_absence(ann, 1, 2, "Migraine")
    wait(24h * 4)
    since = checkpoint()
    move_absence(manager, id, march(9))
    cancel_absence(manager, id)
    wait(1m)
    (days, link) =
      ("Monday, March 1, 2027 to Tuesday, March 9, 2027", "https://app.example/absences/{id}")
    expect mail_to("ann", since).map(lines => lines.filter(line => line != "")) == [
      [
        "ann's absence has a new last day: {days}",
        "From today on, cover is short on:",
        "Friday, March 5, 2027",
        "Monday, March 8, 2027",
        link,
      ],
      [
        "ann's absence has been cancelled: {days}",
        "From today on, none of those days is short.",
        link,
      ],
    ]
    expect mail_to("manager", since).is_empty()
  })
}

test "when a manager records an absence, the person and the other managers are mailed" {
  play(() => {
    (Depot { manager, .. }, (mo, _)) = (open_depot(), invited("mo", :manager))
    since = checkpoint()
    days = between((2, 25), (2, 26))
    id = mo.send(Server.absence_steps.record(id_of(manager, "ann"), days, "Hospital"))
    wait(1m)
    for name in ["ann", "manager"] {
      expect mail_to(name, since) == [
        [
          "An absence has been recorded for ann: Thursday, February 25, 2027 to Friday, February 26, 2027",
          "",
          "Those days have passed.",
          "",
          "https://app.example/absences/{id}",
        ],
      ]
    }

    expect mail_to("mo", since).is_empty()
  })
}

test "held-up mail outlasts a crash, but is dropped if its reader can no longer open the absence" {
  play(() => {
    (Depot { manager, .. }, (mo, mo_id)) = (open_depot(), invited("mo", :manager))
    (_, nat_id) = invited("nat", :manager)
    ann_id = id_of(manager, "ann")
    set_peer("smtp", :down)
    _ = mo.send(Server.absence_steps.record(ann_id, march_days(1, 2), ""))
    wait(10m)
    manager.send(Server.people.set_role(nat_id, :employee))
    manager.send(Server.people.set_left(ann_id, true))
    manager.send(Server.people.set_role(mo_id, :employee))
    restart()
    since = checkpoint()
    set_peer("smtp", :ok)
    wait(1h)
    expect ["manager", "ann", "mo", "nat"].map(name => mail_to(name, since).size) == [1, 0, 0, 0]
  })
}

test "someone who hasn't joined isn't mailed, since their address may be wrong" {
  play(() => {
    manager = open_depot().manager
    manager.send(Server.people.invite("di", "di@example.com", each(Role.employee, Role.manager)))
    wait(1m)
    since = checkpoint()
    _ = manager.send(Server.absence_steps.record(id_of(manager, "di"), march_days(1, 2), ""))
    wait(1m)
    expect mail_to("di", since).is_empty()
  })
}
