// What an absence does to cover, on the screens and in decisions.
import test_tabs { css }
import server/scenarios { wait }
import ./absence_steps
import ./depot {
  Depot, ask_for, between, cancel_absence, grant, id_of, invited, march, move_absence, open_depot,
  own_request, report_absence, tick_for,
}
import ./main { play }
import ./posts
import ./review

with scenarios, test_tabs

test "an absence is saved though it breaks cover, and the managers are warned" {
  set_time_limit(2m)
  play(() => {
    (Depot { manager, ann, bo, cy }, (mo, _)) = (open_depot(), invited("mo", :manager))
    cys = ask_for(cy, 1, 5)
    grant(manager, cy, cys)
    id = report_absence(ann, 1, 2, "Migraine")
    tab = bo.open_tab("/")
    expect tab.texts(css(".day.short .date")) == ["1", "2"]
    for day in ["Mon, Mar 1", "Tue, Mar 2"] {
      tab.click("{day}: short, and needs you")
      expect tab.texts(css("aside :is(.gap > *, dt, dd, h3, strong)")) == [
        "Nobody at work can do Reception.",
        "Away: ann and cy",
        "Dispatch",
        "bo",
        "Away",
        "ann",
        "cy",
      ]
    }

    expect own_request(cy, cys).standing is :accepted
    for reader in [manager, mo] {
      expect reader.open_tab("/leave")
        .has_text(css(".broken"), "Cover is short on Mar 1 and Mar 2,")
    }

    wait(24h)
    expect manager.send(Server.review.broken_dates()) == [march(2)]
    move_absence(ann, id, march(1))
    office = manager.open_tab("/")
    expect office.is_visible("Tue, Mar 2: covered") and office.count(css(".broken")) == 0
  })
}

test "a request that was covered when it was opened is refused after an absence" {
  play(() => {
    Depot { manager, ann, bo, .. } = open_depot()
    id = ask_for(bo, 5, 8)
    tab = manager.open_tab("/requests/{id}")
    expect tab.is_visible("Each of these 2 days is covered.")
    tab.set_network(:late_request(2s))
    tab.click("Accept")
    anns = report_absence(ann, 1, 5)
    wait(6s)
    expect tab.is_visible("This can't be accepted, since Friday, March 5 wouldn't be covered.")

    move_absence(ann, anns, march(4))
    grant(manager, bo, id)
  })
}

test "on a day that absences have made short, leave is refused only if it makes that worse" {
  play(() => {
    (Depot { manager, ann, bo, cy }, (di, _), (ed, _)) =
      (open_depot(), invited("di"), invited("ed"))
    manager.send(Server.posts.set_tick(tick_for(manager, "di", "Dispatch"), true))
    (anns, cys) = (report_absence(ann, 1, 5), report_absence(cy, 1, 5))
    (bos, dis, eds) = (ask_for(bo, 3, 3), ask_for(di, 3, 3), ask_for(ed, 3, 3))
    anyway = "Short anyway on Mar 3, which doesn't block it"
    expect manager.open_tab("/review").texts(css(".request :is(a, .status)")) == [
      "bo", anyway, "Clashes with di on Mar 3",
      "di", anyway, "Clashes with bo on Mar 3",
      "ed", anyway,
    ]
    expect di.open_tab("/").is_visible("Wed, Mar 3: short")

    grant(manager, ed, eds)
    grant(manager, bo, bos)
    expect di.open_tab("/").is_visible("Wed, Mar 3: short, and needs you")
    expect grant(manager, di, dis) fails e
      and e.message
        == "This can't be accepted, since Wednesday, March 3 would have another post unfilled."

    cancel_absence(ann, anns)
    cancel_absence(cy, cys)
    expect di.open_tab("/").is_visible("Wed, Mar 3: covered")
    grant(manager, di, dis)
  })
}

test "a requester is judged as if they had no absence, and is listed once a day" {
  play(() => {
    Depot { manager, ann, bo, cy } = open_depot()
    grant(manager, bo, ask_for(bo, 4, 4))
    absence = report_absence(ann, 1, 5)
    expect manager.send(Server.review.broken_dates()) == [march(4)]
    tab = ann.open_tab("/")
    tab.click("Thu, Mar 4: short")
    expect tab.is_visible("Ask for this day off")
    expect grant(manager, ann, ask_for(ann, 4, 4)) fails e
      and e.message == "This can't be accepted, since Thursday, March 4 wouldn't be covered."

    // Cy is needed on March 5 whether or not Ann's leave is accepted, so they don't clash.
    (anns, _) = (ask_for(ann, 5, 5), ask_for(cy, 5, 5))
    expect manager.send(Server.review.queue()).map(it => (it.blocking_dates, it.clashes.size))
      == [([march(4)], 0), ([], 0), ([march(5)], 0)]
    grant(manager, ann, anns)
    expect bo.open_tab("/").texts(css(".day[aria-label^='Fri, Mar 5:'] .name")) == ["ann"]

    cancel_absence(ann, absence)
    expect own_request(ann, anns).standing is :accepted
    month = bo.open_tab("/")
    expect month.texts(css(".day:has(.name) :is(.date, .name)")) == ["4", "You", "5", "ann"]
    expect month.count(css(".day.short")) == 0
  })
}

test "nobody is told that they're needed on a day of their own absence" {
  play(() => {
    Depot { manager, ann, bo, cy } = open_depot()
    grant(manager, bo, ask_for(bo, 4, 4))
    tab = ann.open_tab("/?day=2027-03-04")
    expect tab.is_visible("Thu, Mar 4: needs you")

    absence = report_absence(ann, 1, 5)
    tab.reload()
    expect tab.is_visible("Thu, Mar 4: short")
    expect tab.count(css(".day .warning, .day[aria-label*='needs you'], aside .alert")) == 0
    expect cy.open_tab("/").texts(css(".day:has(.warning) .date")) == ["1", "2", "3", "4", "5"]
    expect grant(manager, ann, ask_for(ann, 4, 4)) fails e
      and e.message == "This can't be accepted, since Thursday, March 4 wouldn't be covered."

    cancel_absence(ann, absence)
    tab.reload()
    expect tab.is_visible("Thu, Mar 4: needs you")
    expect tab.texts(css("aside .alert")) == ["Cover would be short without you."]
  })
}

test "a colleague sees a past absence as Away, with nothing to open" {
  play(() => {
    Depot { manager, bo, .. } = open_depot()
    days = between((2, 25), (2, 26))
    _ = manager.send(Server.absence_steps.record(id_of(manager, "ann"), days, "Hospital"))
    tab = bo.open_tab("/?month=2027-02&day=2027-02-25")
    expect tab.texts(css(".day:has(.name) :is(.date, .name)")) == ["25", "ann", "26", "ann"]
    expect tab.texts(css("aside :is(h3, strong, a)")) == ["Away", "ann"]
    expect not tab.received_text().contains("Hospital")
  })
}
