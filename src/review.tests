import test_tabs { css }
import server/scenarios { becomes_true, wait }
import ../share/period { Period }
import ./depot { Depot, ask_for, grant, id_of, march, open_depot }
import ./leave { Asking }
import ./main { play }
import ./people

with scenarios, test_tabs

test "the queue says which requests are covered, which clash, and which are short" {
  play(() => {
    Depot { manager, ann, bo, cy } = open_depot()
    tab = manager.open_tab("/review")
    expect tab.is_visible("Nobody is waiting for a decision.")

    _ = (ask_for(cy, 15, 15), ask_for(bo, 9, 12), ask_for(manager, 10, 10))
    anns = ask_for(ann, 8, 10, "A wedding")
    expect becomes_true(15s, () => tab.texts(css("nav .badge")) == ["4"])
    expect tab.texts(css(".request :is(a, p, .status)")) == [
      "ann", "Mon, Mar 8 – Wed, Mar 10, 2027", "Every day is covered",
      "Clashes with bo on Mar 9 and Mar 10",
      "bo", "Tue, Mar 9 – Fri, Mar 12, 2027", "Every day is covered",
      "Clashes with ann on Mar 9 and Mar 10",
      "Manager", "Wed, Mar 10, 2027", "Every day is covered",
      "cy", "Mon, Mar 15, 2027", "Every day is covered",
    ]

    grant(manager, ann, anns)
    expect becomes_true(15s, () => tab.texts(css("nav .badge")) == ["3"])
    expect tab.texts(css(".status"))
      == ["Short on Mar 9 and Mar 10", "Every day is covered", "Every day is covered"]
  })
}

test "the book lists each year's requests, including one that has lapsed from the queue" {
  play(() => {
    Depot { manager, ann, bo, cy } = open_depot()
    _ = ask_for(ann, 1, 1, "The dentist")
    grant(manager, bo, ask_for(bo, 5, 9))
    new_year = Period {
      first: Date { year: 2027, month: 12, day: 31 },
      last: Date { year: 2028, month: 1, day: 3 },
    }

    _ = cy.send(Server.leave.ask(Asking { days: new_year, reason: "" }))
    expect manager.send(Server.review.waiting_count()) == 2
    wait(24h)

    tab = manager.open_tab("/review")
    expect tab.texts(css(".request :is(a, p)")) == ["cy", "Fri, Dec 31, 2027 – Mon, Jan 3, 2028"]
    tab.click("All requests")
    expect tab.texts(css("tbody :is(a, .badge)"))
      == ["cy", "Waiting", "bo", "Accepted", "ann", "Lapsed"]
    expect tab.texts(css("tbody tr > :nth-child(3)")) == ["2", "3", "1"]
    tab.click("The year after")
    expect tab.texts(css("tbody a")) == ["cy"]
  })
}

test "an employee isn't offered the queue, and is refused it" {
  play(() => {
    ann = open_depot().ann
    expect not ann.open_tab("/leave").texts(css("nav a")).has("Requests")
    expect ann.send(Server.review.queue()) fails e and e.kind is :forbidden
    expect ann.send(Server.review.in_year(none)) fails e and e.kind is :forbidden
  })
}

test "a manager is told when someone's leaving breaks the cover for accepted leave" {
  play(() => {
    Depot { manager, ann, .. } = open_depot()
    grant(manager, ann, ask_for(ann, 1, 3))
    wait(24h)
    expect manager.send(Server.review.broken_dates()).is_empty()

    manager.send(Server.people.set_left(id_of(manager, "cy"), true))
    tab = manager.open_tab("/leave")
    expect tab.has_text(css(".broken"), "Cover is short on Mar 2 and Mar 3,")
    tab.click("See why")
    expect tab.texts(css(".day.short .date")) == ["2", "3"]
    expect tab.texts(css(".gap > *")) == ["Nobody at work can do Reception.", "Away: ann"]

    manager.send(Server.people.set_left(id_of(manager, "cy"), false))
    expect becomes_true(15s, () => tab.count(css(".broken, .short")) == 0)
  })
}

test "a short day isn't called broken if its only leave is a leaver's" {
  play(() => {
    Depot { manager, ann, bo, .. } = open_depot()
    grant(manager, ann, ask_for(ann, 8, 9))
    grant(manager, bo, ask_for(bo, 12, 15))
    for name in ["ann", "cy"] {
      manager.send(Server.people.set_left(id_of(manager, name), true))
    }

    expect manager.send(Server.review.broken_dates()) == [march(12), march(15)]

    manager.send(Server.people.set_left(id_of(manager, "ann"), false))
    expect manager.send(Server.review.broken_dates()) == [march(8), march(9), march(12), march(15)]
  })
}
