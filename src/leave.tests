// These call the server directly, as anyone could.
import tasks
import server/scenarios { anonymous, wait }
import ./depot {
  Depot, ask_for, grant, id_of, invited, march, march_days, open_depot, own_request, refusal_of,
  restart, version_of,
}
import ./main { play }
import ./people
import ./workplace
import ./requests
import ./review

with scenarios

fn asking(days: Period) -> Asking { Asking { days, reason: "" } }

test "two requests that are safe separately can't both be accepted, until one is given up" {
  play(() => {
    Depot { manager, ann, bo, .. } = open_depot()
    (anns, bos) = (ask_for(ann, 8, 10), ask_for(bo, 10, 12))
    grant(manager, ann, anns)
    restart()
    expect refusal_of(manager, Server.leave.accept(version_of(bo, bos)))
      == "This can't be accepted, since Wednesday, March 10 wouldn't be covered."
    expect own_request(bo, bos).standing is :waiting

    seen = version_of(ann, anns)
    match each(Action.withdraw, Action.shorten, Action.send_back) {
      :withdraw => ann.send(Server.leave.withdraw(seen))
      :shorten => ann.send(Server.leave.shorten(seen, march(9)))
      else => manager.send(Server.leave.send_back(seen, "Bo needs it more."))
    }

    grant(manager, bo, bos)
    expect own_request(bo, bos).standing is :accepted
  })
}

test "the longest leave is refused if just one of its days is short, wherever that falls" {
  play(() => {
    Depot { manager, ann, bo, .. } = open_depot()
    year = Period { first: march(1), last: Date { year: 2028, month: 2, day: 29 } }
    anns = ann.send(Server.leave.ask(asking(year)))
    for (date, named) in [
      (year.first, "Monday, March 1"),
      (Date { year: 2027, month: 12, day: 31 }, "Friday, December 31"),
      (year.last, "Tuesday, February 29, 2028"),
    ] {
      bos = bo.send(Server.leave.ask(asking(Period { first: date, last: date })))
      grant(manager, bo, bos)
      expect refusal_of(manager, Server.leave.accept(version_of(ann, anns)))
        == "This can't be accepted, since {named} wouldn't be covered."
      bo.send(Server.leave.withdraw(version_of(bo, bos)))
    }

    grant(manager, ann, anns)
    bos = bo.send(Server.leave.ask(asking(Period { first: year.last, last: year.last })))
    expect refusal_of(manager, Server.leave.accept(version_of(bo, bos)))
      == "This can't be accepted, since Tuesday, February 29, 2028 wouldn't be covered."
  })
}

test "when managers accept three clashing requests at once, exactly one goes through" {
  play(() => {
    Depot { manager, ann, bo, cy } = open_depot()
    managers = [manager, invited("mo", :manager).0, invited("nat", :manager).0]
    seen = [ann, bo, cy].map(person => version_of(person, ask_for(person, 8, 9)))
    simulate(only: [], () => {
      replies = tasks.map_index(3, i => managers[i].post_call(Server.leave.accept(seen[i])))
      expect replies.count(reply => reply.status() == 200) == 1
      expect replies.count(reply => reply.contains("wouldn't be covered")) == 2
    })
  })
}

test "when a request is accepted and changed at once, only one of those goes through" {
  play(() => {
    Depot { manager, ann, .. } = open_depot()
    (id, asked, longer) = (ask_for(ann, 8, 8), march_days(8, 8), march_days(8, 26))
    seen = version_of(ann, id)
    simulate(only: [], () => {
      replies = tasks.map_index(2, i => match i {
        0 => manager.post_call(Server.leave.accept(seen))
        else => ann.post_call(Server.leave.change(id, Edit.of(asking(asked), asking(longer))))
      })

      expect replies.count(reply => reply.status() == 200) == 1
      saved = own_request(ann, id)
      if replies[0].status() == 200 {
        expect saved.standing is :accepted and saved.days == asked
      } else {
        expect saved.standing is :waiting and saved.days == longer
      }
    })
  })
}

test "when someone asks for one day in three requests at once, exactly one is saved" {
  play(() => {
    ann = open_depot().ann
    simulate(only: [], () => {
      replies =
        tasks.map_index(3, i => ann.post_call(Server.leave.ask(asking(march_days(8 + i, 10)))))
      expect replies.count(reply => reply.contains("already asked")) == 2
      expect ann.send(Server.requests.mine()).size == 1
    })
  })
}

test "an acceptance is saved once and still counts, whatever fails meanwhile" {
  play(() => {
    Depot { manager, ann, bo, .. } = open_depot()
    (anns, bos) = (ask_for(ann, 8, 8), ask_for(bo, 8, 8))
    (same_call, accepting) =
      (manager.with_header("idempotency-key", "k"), Server.leave.accept(version_of(ann, anns)))
    _ = simulate(() => same_call.post_call(accepting))
    same_call.send(accepting)
    expect own_request(ann, anns).version.revision == 2
    expect refusal_of(manager, Server.leave.accept(version_of(bo, bos)))
      .contains("wouldn't be covered")
  })
}

test "requests that share only a weekend and a closed day don't clash" {
  play(() => {
    Depot { manager, ann, bo, .. } = open_depot()
    manager.send(Server.workplace.close("Fair", march_days(8, 8)))
    (anns, bos) = (ask_for(ann, 4, 8), ask_for(bo, 6, 9))
    grant(manager, ann, anns)
    grant(manager, bo, bos)
    expect own_request(ann, anns).working_days == 2 and own_request(bo, bos).working_days == 1
  })
}

test "a day can be reopened though that breaks its cover, and it's then flagged" {
  play(() => {
    Depot { manager, ann, bo, cy } = open_depot()
    manager.send(Server.workplace.close("Fair", march_days(8, 8)))
    grant(manager, ann, ask_for(ann, 5, 8))
    grant(manager, bo, ask_for(bo, 8, 9))
    manager.send(Server.workplace.reopen(march(8)))
    expect manager.send(Server.review.broken_dates()) == [march(8)]

    // The manager has no ticks and couldn't have helped, but Cy fills one of the posts.
    grant(manager, manager, ask_for(manager, 8, 8))
    expect refusal_of(manager, Server.leave.accept(version_of(cy, ask_for(cy, 8, 8))))
      == "This can't be accepted, since Monday, March 8 would have another post unfilled."
  })
}

test "days that can't be asked for are refused, with the reason" {
  play(() => {
    ann = open_depot().ann
    _ = ask_for(ann, 10, 12)
    wait(24h)
    far_off = Date { year: 2029, month: 3, day: 5 }
    for (days, why) in [
      (march_days(1, 3), "The first day has already passed."),
      (march_days(6, 7), "You don't work on any of those days, so you don't need leave."),
      (march_days(12, 15), "You've already asked for some of those days."),
      (Period { first: far_off, last: far_off }, "Leave can be asked for up to two years ahead."),
    ] {
      expect refusal_of(ann, Server.leave.ask(asking(days))) == why
    }

    _ = ask_for(ann, 2, 2)
    backward = `{"asking": {"days": {"first": "2027-03-19", "last": "2027-03-18"}, "reason": ""}}`
    expect ann.post("/_calls/leave/ask", backward).contains("The last day has to be on or after")
  })
}

test "a request can't be moved onto another's days, or sent again once they've been asked for" {
  play(() => {
    Depot { manager, ann, .. } = open_depot()
    (id, days) = (ask_for(ann, 8, 9), asking(march_days(8, 9)))
    _ = ask_for(ann, 12, 12)
    expect refusal_of(ann, Server.leave.change(id, Edit.of(days, asking(march_days(8, 12)))))
      == "You've already asked for some of those days."

    manager.send(Server.leave.send_back(version_of(ann, id), "Not then."))
    again = ask_for(ann, 9, 10)
    expect refusal_of(ann, Server.leave.change(id, Edit.of(days, days)))
      == "You've already asked for some of those days."

    ann.send(Server.leave.withdraw(version_of(ann, again)))
    expect ann.send(Server.leave.change(id, Edit.of(days, days))) == days
  })
}

test "a request that has changed since the manager saw it isn't decided" {
  play(() => {
    Depot { manager, ann, .. } = open_depot()
    id = ask_for(ann, 8, 8)
    seen = version_of(ann, id)
    _ = ann.send(
      Server.leave.change(id, Edit.of(asking(march_days(8, 8)), asking(march_days(8, 26))))
    )
    expect refusal_of(manager, Server.leave.accept(seen)).contains("changed since you saw it")
    expect refusal_of(manager, Server.leave.send_back(seen, "No."))
      .contains("changed since you saw it")

    ann.send(Server.leave.withdraw(version_of(ann, id)))
    expect refusal_of(manager, Server.leave.accept(version_of(ann, id)))
      == "This request has been withdrawn."
  })
}

test "each step is only for its own people" {
  play(() => {
    Depot { manager, ann, bo, .. } = open_depot()
    id = ask_for(ann, 8, 9)
    (seen, edited) =
      (version_of(ann, id), Edit.of(asking(march_days(8, 9)), asking(march_days(8, 8))))
    for call in [Server.leave.accept(seen), Server.leave.send_back(seen, "No.")] {
      expect refusal_of(ann, call) == "Only a manager can accept or return a request."
      expect bo.send(call) fails e and e.kind is :not_found
      expect anonymous().send(call) fails e and e.kind is :signed_out
    }

    for call in [Server.leave.withdraw(seen), Server.leave.shorten(seen, march(8))] {
      expect refusal_of(manager, call) == "Only the person who asked can do that."
      expect bo.send(call) fails e and e.kind is :not_found
    }

    expect manager.send(Server.leave.change(id, edited)) fails e and e.kind is :forbidden
    grant(manager, ann, id)
    expect refusal_of(ann, Server.leave.change(id, edited))
      == "This request has already been accepted."
  })
}

test "leave that has begun can be ended early, but its past days stay" {
  play(() => {
    Depot { manager, ann, .. } = open_depot()
    id = ask_for(ann, 1, 5)
    grant(manager, ann, id)
    expect own_request(ann, id).standing is :accepted
    wait(48h)
    seen = version_of(ann, id)
    expect refusal_of(ann, Server.leave.withdraw(seen)) == "This leave has already begun."
    expect refusal_of(manager, Server.leave.send_back(seen, "No."))
      == "This leave has already begun."
    expect refusal_of(ann, Server.leave.shorten(seen, march(1)))
      == "You can't give back days that have passed."
    expect refusal_of(ann, Server.leave.shorten(seen, march(8)))
      == "Choose one of this leave's earlier days."

    ann.send(Server.leave.shorten(seen, march(2)))
    expect own_request(ann, id).standing is :taken and own_request(ann, id).working_days == 2
  })
}

test "leave from a Saturday has begun by the Sunday" {
  play(() => {
    Depot { manager, ann, .. } = open_depot()
    id = ask_for(ann, 6, 9)
    grant(manager, ann, id)
    wait(24h * 6)
    expect refusal_of(ann, Server.leave.withdraw(version_of(ann, id)))
      == "This leave has already begun."
  })
}

test "a request lapses when its days have passed, or its requester has left" {
  play(() => {
    Depot { manager, ann, bo, .. } = open_depot()
    (anns, bos) = (ask_for(ann, 1, 2), ask_for(bo, 22, 23))
    wait(24h)
    expect own_request(ann, anns).standing is :waiting
    wait(24h)
    manager.send(Server.people.set_left(id_of(manager, "bo"), true))
    for id in [anns, bos] {
      expect refusal_of(manager, Server.leave.accept(Seen.of(Version { id, revision: 1 })))
        .contains("has lapsed")
    }
  })
}
