// Requests that are still waiting after their first day.
import calls { Edit }
import test_tabs { css }
import server/scenarios { checkpoint, wait }
import ./depot {
  Depot, ask_for, grant, mail_to, march, march_days, open_depot, own_request, version_of,
}
import ./leave { Asking }
import ./main { play }
import ./review
import ./workplace

with scenarios

test "a late acceptance books just the days that are left, whatever a past day's cover was" {
  play(() => {
    Depot { manager, ann, bo, .. } = open_depot()
    if each(false, true) { grant(manager, bo, ask_for(bo, 1, 1)) }
    id = ask_for(ann, 1, 5)
    wait(48h)
    grant(manager, ann, id)
    expect own_request(ann, id).days == march_days(3, 5)
  })
}

test "the manager is told which days will be booked, and the history keeps both" with test_tabs {
  play(() => {
    Depot { manager, ann, bo, .. } = open_depot()
    grant(manager, bo, ask_for(bo, 1, 1))
    _ = ask_for(ann, 1, 5)
    wait(48h)
    (tab, since) = (manager.open_tab("/review"), checkpoint())
    left = "Wed, Mar 3 – Fri, Mar 5, 2027"
    expect tab.texts(css(".status")) == ["Accepting books only {left}", "Every day is covered"]
    tab.click("ann")
    expect tab.is_visible("Its first day has passed, so accepting it books only {left}.")
    expect tab.texts(css(".cover h3")) == ["Wed, Mar 3", "Thu, Mar 4", "Fri, Mar 5"]

    tab.click("Accept")
    expect tab.is_visible("{left} · 3 working days") and tab.count(css(".alert.warning")) == 0
    expect tab.texts(css(".history :is(strong, span)"))
      == ["ann asked", "Mon, Mar 1 – Fri, Mar 5, 2027", "Manager accepted it", left]
    wait(1m)
    expect mail_to("ann", since).map(lines => lines[0])
      == ["Your leave has been accepted: Wednesday, March 3, 2027 to Friday, March 5, 2027"]
    tab.visit("/")
    expect tab.texts(css(".day:has(.name) :is(.date, .name)"))
      == ["1", "bo", "3", "ann", "4", "ann", "5", "ann"]
  })
}

test "late requests clash only on the days that are left, and refusing or returning changes none" {
  play(() => {
    Depot { manager, ann, cy, .. } = open_depot()
    (anns, cys) = (ask_for(ann, 1, 5), ask_for(cy, 1, 4))
    wait(48h)
    expect manager.send(Server.review.queue()).map(it => it.clashes[0].dates)
      == [[march(3), march(4)], [march(3), march(4)]]

    grant(manager, ann, anns)
    expect grant(manager, cy, cys) fails e
      and e.message == "This can't be accepted, since Wednesday, March 3 wouldn't be covered."
    expect own_request(cy, cys).standing is :waiting
    expect own_request(cy, cys).days == march_days(1, 4)
    manager.send(Server.leave.send_back(version_of(cy, cys), "Ann is away."))
    expect own_request(cy, cys).days == march_days(1, 4)
  })
}

test "a request that has begun lapses once it has no working days left, and can be sent again" {
  play(() => {
    Depot { manager, ann, .. } = open_depot()
    asked = Asking { days: march_days(1, 7), reason: "" }
    id = ann.send(Server.leave.ask(asked))
    wait(24h * 4)
    expect manager.send(Server.review.waiting_count()) == 1
    wait(24h)
    expect manager.send(Server.review.queue()).is_empty()
    expect grant(manager, ann, id) fails e and e.message.contains("has lapsed")

    moved = Asking { ..asked, days: march_days(8, 9) }
    _ = ann.send(Server.leave.change(id, Edit.of(asked, moved)))
    expect manager.send(Server.review.queue()).map(it => it.summary.days) == [moved.days]
  })
}

test "a manager whose screen is from yesterday is told before fewer days are booked"
    with test_tabs {
  days_before = each(0, 1)
  play(() => {
    Depot { manager, ann, .. } = open_depot()
    id = ask_for(ann, 1, 5)
    wait(24h * days_before + 14h + 59m)
    (tab, seen) = (manager.open_tab("/requests/{id}"), version_of(ann, id))
    wait(2m)
    expect manager.send(Server.leave.accept(seen)) fails e
      and e.message.contains("changed since you saw it")
    tab.click("Accept")
    expect tab.screen().contains("this has changed since you opened it")
    expect tab.has_text(css(".alert.warning"), "Mar {2 + days_before} – Fri, Mar 5")
    expect own_request(ann, id).standing is :waiting

    wait(5s)
    tab.click("Accept")
    expect own_request(ann, id).days == march_days(2 + days_before, 5)
  })
}

test "a request that was seen yesterday can still be returned or withdrawn" {
  play(() => {
    Depot { manager, ann, bo, .. } = open_depot()
    (anns, bos) = (version_of(ann, ask_for(ann, 1, 5)), version_of(bo, ask_for(bo, 1, 5)))
    wait(24h)
    manager.send(Server.leave.send_back(anns, "Not then."))
    bo.send(Server.leave.withdraw(bos))
    expect manager.send(Server.review.waiting_count()) == 0
  })
}

test "the days that are left go by the workplace's date" {
  play(() => {
    Depot { manager, ann, .. } = open_depot()
    id = ask_for(ann, 1, 5)
    _ = manager.send(Server.workplace.set_time_zone(Edit.of("UTC", "Pacific/Honolulu")))
    wait(48h)
    grant(manager, ann, id)
    expect own_request(ann, id).days == march_days(2, 5)
  })
}
