// An employee's screens.
import test_tabs { css }
import server/scenarios { wait }
import ./depot { Depot, ask_for, grant, open_depot, version_of }
import ./main { play }

with scenarios, test_tabs

test "an employee sees each day's cover as they choose their days, and then asks" {
  play(() => {
    Depot { manager, ann, bo, .. } = open_depot()
    grant(manager, bo, ask_for(bo, 8, 9))
    tab = ann.open_tab("/leave")
    expect tab.is_visible("You haven't asked for any leave yet.")
    tab.click("Ask for leave")
    tab.type("First day", "2027-03-05")
    tab.type("Reason (optional)", "A wedding")
    expect tab.value("Last day") == "2027-03-05" and tab.is_visible("This day is covered.")

    tab.type("Last day", "2027-03-08")
    expect tab.has_text(css(".alert"), "Cover is short on Mar 8.")
    expect tab.texts(css(".cover h3")) == ["Fri, Mar 5", "Mon, Mar 8"]
    expect tab.texts(css(".cover .badge")) == ["Covered", "Short"]
    expect tab.texts(css(".cover dd")) == ["cy", "bo"]
    expect tab.texts(css(".gap > *")) == [
      "Reception and Dispatch need 2 people, and have only cy between them.",
      "Away: ann and bo",
    ]

    tab.click("Send request")
    expect tab.texts(css(".request :is(a, small, .badge)"))
      == ["Fri, Mar 5 – Mon, Mar 8, 2027", "2 working days · A wedding", "Waiting"]
  })
}

test "days that have passed are refused, and what was typed stays" {
  play(() => {
    tab = open_depot().ann.open_tab("/ask?day=2027-02-26")
    tab.type("Reason (optional)", "A wedding")
    tab.click("Send request")
    expect tab.has_text(css("form"), "The first day has already passed.")
    expect tab.value("Reason (optional)") == "A wedding"
  })
}

test "a request is saved once, whatever the network does" {
  play(() => {
    tab = open_depot().ann.open_tab("/ask?day=2027-03-08")
    tab.set_network(each(:lost_request(1), :lost_reply(1), :repeat(5s)))
    tab.click("Send request")
    wait(45s)
    expect tab.texts(css(".request a")) == ["Mon, Mar 8, 2027"]
  })
}

test "a person's own requests are grouped by where they stand" {
  play(() => {
    Depot { manager, ann, bo, .. } = open_depot()
    _ = (ask_for(ann, 23, 23), ask_for(ann, 22, 22), ask_for(bo, 24, 24))
    for day in [1, 15] { grant(manager, ann, ask_for(ann, day, day)) }
    manager.send(Server.leave.send_back(version_of(ann, ask_for(ann, 29, 29)), "Not then."))
    wait(24h)
    expect ann.open_tab("/leave").texts(css("section :is(h2, a)")) == [
      "Returned to you", "Mon, Mar 29, 2027",
      "Waiting for a decision", "Mon, Mar 22, 2027", "Tue, Mar 23, 2027",
      "Booked", "Mon, Mar 15, 2027",
      "Past and withdrawn", "Mon, Mar 1, 2027",
    ]
  })
}
