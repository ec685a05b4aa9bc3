// The screens that report an absence, list it, and show it.
import test_tabs { css }
import server/scenarios { wait }
import ./depot { Depot, ask_for, march, move_absence, open_depot, report_absence }
import ./main { play }

with scenarios, test_tabs

test "someone reports an absence, finds it with their leave, moves it and cancels it" {
  play(() => {
    ann = open_depot().ann
    _ = ask_for(ann, 8, 8)
    tab = ann.open_tab("/leave")
    tab.click("Report an absence")
    expect tab.value("First day") == "2027-03-01"
    tab.type("Expected last day", "2027-03-03")
    tab.type("Reason (optional)", "Migraine")
    tab.click("Report it")
    expect tab.texts(css("section :is(h2, a, small, .badge)")) == [
      "Absences", "Mon, Mar 1 – Wed, Mar 3, 2027", "3 working days · Migraine", "Recorded",
      "Waiting for a decision", "Mon, Mar 8, 2027", "1 working day", "Waiting",
    ]

    tab.click("Mon, Mar 1 – Wed, Mar 3, 2027")
    tab.click("Move last day")
    tab.type("New last day", "2027-03-08")
    tab.click("Save")
    expect tab.is_visible("Mon, Mar 1 – Mon, Mar 8, 2027 · 6 working days")
    tab.click("Cancel absence")
    tab.click("Cancel it for good")
    expect tab.count(css(".actions > *")) == 0
    expect tab.texts(css(".reason, .history :is(strong, span)")) == [
      "Migraine",
      "ann recorded it", "Mon, Mar 1 – Wed, Mar 3, 2027",
      "ann moved its last day", "Mon, Mar 1 – Mon, Mar 8, 2027",
      "ann cancelled it",
    ]
    tab.visit("/leave")
    expect tab.texts(css(".request .badge")) == ["Waiting", "Cancelled"]
  })
}

test "a report that's refused keeps what was typed, and one that's sent is saved once" {
  play(() => {
    tab = open_depot().ann.open_tab("/report")
    tab.type("First day", "2027-01-29")
    tab.type("Reason (optional)", "Flu")
    tab.click("Report it")
    expect tab.has_text(css("form"), "The first day has to be from 30 days ago to tomorrow.")

    tab.type("First day", "2027-02-26")
    tab.set_network(each(:lost_request(1), :lost_reply(1), :repeat(5s)))
    tab.click("Report it")
    wait(45s)
    expect tab.texts(css(".request small")) == ["2 working days · Flu"]
  })
}

test "a manager whose screen is out of date can't move the last day" {
  play(() => {
    Depot { manager, ann, .. } = open_depot()
    id = report_absence(ann, 1, 3)
    tab = manager.open_tab("/absences/{id}")
    tab.click("Move last day")
    tab.type("New last day", "2027-03-02")
    move_absence(ann, id, march(5))
    wait(each(0s, 20s))
    tab.click("Save")
    expect tab.screen().contains("has changed since you")
    tab.reload()
    expect tab.is_visible("Mon, Mar 1 – Fri, Mar 5, 2027 · 5 working days")
  })
}

test "once a day has passed only a manager is offered cancelling, and a colleague can't open it" {
  play(() => {
    Depot { manager, ann, bo, .. } = open_depot()
    address = "/absences/{report_absence(ann, 1, 3, "Migraine")}"
    wait(24h)
    expect ann.open_tab(address).texts(css(".actions > *")) == ["Move last day"]
    expect manager.open_tab(address).texts(css(".actions > *"))
      == ["Cancel absence", "Move last day"]
    tab = bo.open_tab(address)
    expect tab.is_visible("There's no such absence, or it isn't yours.")
    expect not tab.received_text().contains("Migraine")
  })
}
