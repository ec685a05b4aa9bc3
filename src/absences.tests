// The screens that report an absence, list it, and show it.
import test_tabs { css }
import time { Date }
import server/scenarios { wait }
import ../share/period { Period }
import ./absence_steps
import ./depot {
  Depot, as_manager, ask_for, between, cancel_absence, grant, id_of, march, move_absence,
  open_depot, report_absence,
}
import ./main { play }
import ./old_book { play_on_old_book }
import ./people
import ./review

with scenarios, test_tabs

test "someone reports an absence, finds it with their leave, moves it and cancels it" {
  play(() => {
    ann = open_depot().ann
    _ = ask_for(ann, 8, 8)
    tab = ann.open_tab("/leave")
    tab.click("Report an absence")
    expect tab.value("First day") == "2027-03-01"
    tab.type("Expected last day", "2027-03-03")
    tab.type("Reason (optional)", "Migraine")
    tab.click("Report it")
    expect tab.texts(css("section :is(h2, a, small, .badge)")) == [
      "Absences", "Mon, Mar 1 – Wed, Mar 3, 2027", "3 working days · Migraine", "Recorded",
      "Waiting for a decision", "Mon, Mar 8, 2027", "1 working day", "Waiting",
    ]

    tab.click("Mon, Mar 1 – Wed, Mar 3, 2027")
    tab.click("Move last day")
    tab.type("New last day", "2027-03-08")
    tab.click("Save")
    expect tab.is_visible("Mon, Mar 1 – Mon, Mar 8, 2027 · 6 working days")
    tab.click("Cancel absence")
    tab.click("Cancel it for good")
    expect tab.count(css(".actions > *")) == 0
    expect tab.texts(css(".reason, .history :is(strong, span)")) == [
      "Migraine",
      "ann recorded it", "Mon, Mar 1 – Wed, Mar 3, 2027",
      "ann moved its last day", "Mon, Mar 1 – Mon, Mar 8, 2027",
      "ann cancelled it",
    ]
    tab.visit("/leave")
    expect tab.texts(css(".request .badge")) == ["Waiting", "Cancelled"]
  })
}

test "a report that's refused keeps what was typed, and one that's sent is saved once" {
  play(() => {
    tab = open_depot().ann.open_tab("/report")
    tab.type("First day", "2027-01-29")
    tab.type("Reason (optional)", "Flu")
    tab.click("Report it")
    expect tab.has_text(css("form"), "The first day has to be from 30 days ago to tomorrow.")

    tab.type("First day", "2027-02-26")
    tab.set_network(each(:lost_request(1), :lost_reply(1), :repeat(5s)))
    tab.click("Report it")
    wait(45s)
    expect tab.texts(css(".request small")) == ["2 working days · Flu"]
  })
}

test "a manager whose screen is out of date can't move the last day" {
  play(() => {
    Depot { manager, ann, .. } = open_depot()
    id = report_absence(ann, 1, 3)
    tab = manager.open_tab("/absences/{id}")
    tab.click("Move last day")
    tab.type("New last day", "2027-03-02")
    move_absence(ann, id, march(5))
    wait(each(0s, 20s))
    tab.click("Save")
    expect tab.screen().contains("has changed since you")
    tab.reload()
    expect tab.is_visible("Mon, Mar 1 – Fri, Mar 5, 2027 · 5 working days")
  })
}

test "once a day has passed only a manager is offered cancelling, and a colleague can't open it" {
  play(() => {
    Depot { manager, ann, bo, .. } = open_depot()
    address = "/absences/{report_absence(ann, 1, 3, "Migraine")}"
    wait(24h)
    expect ann.open_tab(address).texts(css(".actions > *")) == ["Move last day"]
    expect manager.open_tab(address).texts(css(".actions > *"))
      == ["Cancel absence", "Move last day"]
    tab = bo.open_tab(address)
    expect tab.is_visible("There's no such absence, or it isn't yours.")
    expect not tab.received_text().contains("Migraine")
  })
}

test "a manager records an absence for someone who hasn't left" {
  play(() => {
    manager = open_depot().manager
    manager.send(Server.people.set_left(id_of(manager, "cy"), true))
    tab = manager.open_tab("/review?show=absences")
    expect tab.is_visible("There are no absences for this year.")
    tab.click("Record an absence")
    tab.type("Who is absent", "cy")
    expect tab.count(css("[role=option]")) == 0
    tab.type("Who is absent", "an")
    expect tab.texts(css("[role=option]")) == ["Manager", "ann"]
    tab.click(css("[role=option]", text: "ann"))
    tab.type("First day", "2027-02-25")
    tab.type("Expected last day", "2027-02-26")
    tab.type("Reason (optional)", "Hospital")
    tab.click("Record it")
    expect tab.has_text(css("h1"), "Absence for ann") and tab.is_visible("Hospital")
    expect tab.is_visible("Thu, Feb 25 – Fri, Feb 26, 2027 · 2 working days")
  })
}

test "a manager can tell apart two people who share a name" {
  play_on_old_book([("Sam", "sam"), ("Sam", "samira")], () => {
    tab = as_manager().open_tab("/record")
    tab.type("Who is absent", "Sam")
    expect tab.texts(css("[role=option]")) == ["Sam (sam@example.com)", "Sam (samira@example.com)"]
  })
}

test "a manager is offered both people whose names read alike, with their addresses" {
  play_on_old_book([("Ann Lee", "ann"), ("Ann  Lee", "annie")], () => {
    tab = as_manager().open_tab("/record")
    tab.type("Who is absent", "Ann L")
    expect tab.texts(css("[role=option]")).sorted()
      == ["Ann Lee (ann@example.com)", "Ann Lee (annie@example.com)"]
  })
}

test "managers see everyone's absences by year, each with its working days" {
  play(() => {
    Depot { manager, ann, bo, cy } = open_depot()
    cancel_absence(manager, report_absence(ann, 2, 8))
    _ = bo.send(Server.absence_steps.report(between((2, 25), (2, 26)), "Hospital"))
    into_next_year = Period { first: march(1), last: Date { year: 2028, month: 1, day: 3 } }
    _ = cy.send(Server.absence_steps.report(into_next_year, ""))
    tab = manager.open_tab("/review")
    tab.click("Absences")
    expect tab.texts(css("tbody :is(a, .badge)"))
      == ["ann", "Cancelled", "cy", "Recorded", "bo", "Recorded"]
    expect tab.texts(css("tbody tr > :nth-child(3)")) == ["5", "221", "2"]
    expect tab.is_visible("Hospital")
    tab.click("The year after")
    expect tab.texts(css("tbody a")) == ["cy"]
    expect ann.send(Server.review.absences_in_year(none)) fails e and e.kind is :forbidden
  })
}

test "the calendar leads to an absence only for the person and the managers" {
  play(() => {
    Depot { manager, ann, bo, .. } = open_depot()
    grant(manager, ann, ask_for(ann, 1, 1))
    id = report_absence(ann, 1, 1)
    expect bo.open_tab("/").texts(css("aside .person :is(strong, a)")) == ["ann"]
    for reader in [ann, manager] {
      tab = reader.open_tab("/")
      expect tab.texts(css("aside .person a")) == ["ann", "Absent"]
      tab.click("Absent: ann")
      expect tab.address() == "/absences/{id}"
    }
  })
}

test "a request's screen and an absence's each say who sees the reason" {
  play(() => {
    Depot { manager, ann, bo, .. } = open_depot()
    (request, absence) =
      ("/requests/{ask_for(ann, 8, 9)}", "/absences/{report_absence(bo, 1, 2, "Flu")}")
    for (reader, address, who) in [
      (ann, request, "you"),
      (bo, absence, "you"),
      (manager, request, "ann"),
      (manager, absence, "bo"),
    ] {
      expect reader.open_tab(address).texts(css(".private"))
        == ["Only {who} and the managers see this."]
    }
  })
}
