// The screens that ask for leave, list it, and show one request.
import test_tabs { css }
import server/scenarios { becomes_true, wait }
import ./depot { Depot, ask_for, grant, open_depot, version_of }
import ./main { play }

with scenarios, test_tabs

test "an employee sees each day's cover as they choose their days, and then asks" {
  play(() => {
    Depot { manager, ann, bo, .. } = open_depot()
    grant(manager, bo, ask_for(bo, 8, 9))
    tab = ann.open_tab("/leave")
    expect tab.is_visible("You haven't asked for any leave yet.")
    tab.click("Ask for leave")
    tab.type("First day", "2027-03-05")
    tab.type("Reason (optional)", "A wedding")
    expect tab.value("Last day") == "2027-03-05" and tab.is_visible("This day is covered.")

    tab.type("Last day", "2027-03-08")
    expect tab.has_text(css(".alert"), "Cover is short on Mar 8.")
    expect tab.texts(css(".cover h3")) == ["Fri, Mar 5", "Mon, Mar 8"]
    expect tab.texts(css(".cover .badge")) == ["Covered", "Short"]
    expect tab.texts(css(".cover:not(.short) dd")) == ["cy", "bo"]
    expect tab.texts(css(".cover.short :is(dt, dd)")) == ["Reception", "cy"]
    expect tab.texts(css(".gap > *")) == [
      "Reception and Dispatch need 2 people, and have only cy between them.",
      "Away: ann and bo",
    ]

    tab.click("Send request")
    expect tab.texts(css(".request :is(a, small, .badge)"))
      == ["Fri, Mar 5 – Mon, Mar 8, 2027", "2 working days · A wedding", "Waiting"]
  })
}

// A date field reports a change as each of its parts is typed, so it passes through other dates.
test "retyping the first day of a one-day request leaves it one day long" {
  play(() => {
    tab = open_depot().ann.open_tab("/ask?day=2027-03-29")
    for date in ["2027-04-29", "2027-04-05"] { tab.type("First day", date) }
    expect tab.value("Last day") == "2027-04-05"
  })
}

test "the last day depends on where the first ends up, and not on the dates that it passes through" {
  dates: List<Text> = ["2026-01-05", "2027-03-05", "2027-03-12", "2027-03-29"]
  (chosen, passed, first) = (each("", "2027-03-12"), dates[each(0..4)], dates[each(1..4)])
  play(() => {
    tab = open_depot().ann.open_tab("/ask")
    if chosen != "" {
      tab.type("First day", "2027-03-08")
      tab.type("Last day", chosen)
    }

    for date in [passed, first] { tab.type("First day", date) }
    expect tab.value("Last day") == if chosen >= first { chosen } else { first }
  })
}

test "days that have passed are refused, and what was typed stays" {
  play(() => {
    tab = open_depot().ann.open_tab("/ask?day=2027-02-26")
    tab.type("Reason (optional)", "A wedding")
    tab.click("Send request")
    expect tab.has_text(css("form"), "The first day has already passed.")
    expect tab.value("Reason (optional)") == "A wedding"
  })
}

test "a request is saved once, whatever the network does" {
  play(() => {
    tab = open_depot().ann.open_tab("/ask?day=2027-03-08")
    tab.set_network(each(:lost_request(1), :lost_reply(1), :repeat(5s)))
    tab.click("Send request")
    wait(45s)
    expect tab.texts(css(".request a")) == ["Mon, Mar 8, 2027"]
  })
}

test "a person's own requests are grouped by where they stand" {
  play(() => {
    Depot { manager, ann, bo, .. } = open_depot()
    _ = (ask_for(ann, 23, 23), ask_for(ann, 22, 22), ask_for(bo, 24, 24))
    for day in [1, 15] { grant(manager, ann, ask_for(ann, day, day)) }
    manager.send(Server.leave.send_back(version_of(ann, ask_for(ann, 29, 29)), "Not then."))
    wait(24h)
    expect ann.open_tab("/leave").texts(css("section :is(h2, a)")) == [
      "Returned to you", "Mon, Mar 29, 2027",
      "Waiting for a decision", "Mon, Mar 22, 2027", "Tue, Mar 23, 2027",
      "Booked", "Mon, Mar 15, 2027",
      "Past and withdrawn", "Mon, Mar 1, 2027",
    ]
  })
}

test "a request is returned with a note, changed, accepted, shortened and withdrawn" {
  play(() => {
    Depot { manager, ann, .. } = open_depot()
    address = "/requests/{ask_for(ann, 8, 12, "A wedding")}"
    (office, home) = (manager.open_tab(address), ann.open_tab(address))
    expect office.texts(css(".actions > *")) == ["Return", "Accept"]
      and office.is_visible("A wedding")
    expect home.texts(css(".actions > *")) == ["Withdraw", "Change"]

    office.click("Return")
    office.type("Note", "Friday is stocktaking.")
    office.click("Return it")
    expect becomes_true(15s, () => home.is_visible("Friday is stocktaking."))
    home.click("Change")
    home.type("Last day", "2027-03-11")
    home.click("Send again")
    expect becomes_true(
      15s,
      () => office.is_visible("Mon, Mar 8 – Thu, Mar 11, 2027 · 4 working days"),
    )
    office.reload()
    office.click("Accept")

    home.reload()
    home.click("End early")
    home.type("New last day", "2027-03-09")
    home.click("Save")
    expect home.texts(css(".cover h3")) == ["Mon, Mar 8", "Tue, Mar 9"]
    home.click("Withdraw")
    home.click("Withdraw it")
    expect home.count(css(".actions > *")) == 0
    expect home.texts(css(".history strong")) == [
      "ann asked",
      "Manager returned it",
      "ann sent it again",
      "Manager accepted it",
      "ann ended it early",
      "ann withdrew it",
    ]
  })
}

test "a manager whose screen is out of date is told that the day is no longer covered" {
  play(() => {
    Depot { manager, ann, bo, .. } = open_depot()
    (anns, bos) = (ask_for(ann, 8, 9), ask_for(bo, 9, 10))
    tab = manager.open_tab("/requests/{anns}")
    expect tab.is_visible("bo's request is waiting too. Only one of them can be away on Mar 9.")

    tab.set_network(:late_request(2s))
    tab.click("Accept")
    grant(manager, bo, bos)
    wait(6s)
    expect tab.is_visible("This can't be accepted, since Tuesday, March 9 wouldn't be covered.")
    expect tab.texts(css(".cover .badge")) == ["Covered", "Short"] and tab.is_disabled("Accept")
  })
}

test "a long request is folded, but its short days show" {
  play(() => {
    Depot { manager, ann, bo, .. } = open_depot()
    grant(manager, bo, ask_for(bo, 30, 30))
    tab = ann.open_tab("/requests/{ask_for(ann, 1, 31)}")
    expect tab.count(css(".cover")) == 11 and tab.texts(css(".short h3")) == ["Tue, Mar 30"]
    tab.click("Show all 23 days")
    expect tab.count(css(".cover")) == 23
  })
}

test "a colleague who has a request's address can't open it" {
  play(() => {
    Depot { ann, bo, .. } = open_depot()
    tab = bo.open_tab("/requests/{ask_for(ann, 8, 9, "An operation")}")
    expect tab.is_visible("There's no such request, or it isn't yours.")
    expect not tab.received_text().contains("An operation")
  })
}

test "leave that's under way shows cover only for the days that are left" {
  play(() => {
    Depot { manager, ann, .. } = open_depot()
    id = ask_for(ann, 1, 3)
    grant(manager, ann, id)
    wait(24h)
    tab = ann.open_tab("/requests/{id}")
    expect tab.texts(css(".cover h3")) == ["Tue, Mar 2", "Wed, Mar 3"]
    expect tab.texts(css("h1 .badge, .actions > *")) == ["Under way", "End early"]
  })
}
