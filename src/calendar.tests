import test_tabs { css }
import server/backend
import server/scenarios { wait }
import ./depot {
  Depot, as_manager, ask_for, grant, id_of, march, march_days, open_depot, set_workdays,
}
import ./main { play }
import ./office { busy_office }
import ./people
import ./person { Person }
import ./workplace

with scenarios, test_tabs

test "an employee sees who is away, and the days when they're needed, but not who has asked" {
  play(() => {
    Depot { manager, ann, bo, cy } = open_depot()
    grant(manager, ann, ask_for(ann, 5, 8, "A wedding"))
    _ = (ask_for(bo, 9, 9), ask_for(cy, 16, 16))
    tab = cy.open_tab("/")
    expect tab.count(css(".day")) == 23
    expect tab.texts(css(".day:has(.name) :is(.date, .name)"))
      == ["5", "ann", "8", "ann", "16", "You"]
    expect tab.texts(css(".day:has(.waiting) .date")) == ["16"]
    expect tab.texts(css(".day:has(.warning) .date")) == ["5", "8"]
    expect tab.texts(css("aside :is(h2, dd)")) == ["Monday, Mar 1", "ann", "bo"]

    tab.click("Mon, Mar 8: needs you")
    expect tab.texts(css("aside :is(dt, dd, h3, strong)"))
      == ["Reception", "cy", "Dispatch", "bo", "Away", "ann"]
    expect tab.texts(css("aside a")) == ["Ask for this day off"]
    tab.click("Ask for this day off")
    expect tab.value("First day") == "2027-03-08"
  })
}

test "a manager sees who has asked, and can open their request" {
  play(() => {
    Depot { manager, bo, .. } = open_depot()
    id = ask_for(bo, 9, 9)
    tab = manager.open_tab("/")
    tab.click("Tue, Mar 9: covered")
    tab.click(css("aside a", text: "bo"))
    expect tab.address() == "/requests/{id}"
  })
}

test "closed and past days have no cover, and each day is under its weekday" {
  play(() => {
    manager = as_manager()
    manager.send(Server.workplace.close("Easter", march_days(26, 26)))
    wait(24h)
    tab = manager.open_tab("/")
    expect tab.is_visible("Set up your leave book")
    expect tab.texts(css(".quiet .date")) == ["1", "26"]
    tab.click("Fri, Mar 26: closed")
    expect tab.is_visible("Closed for Easter.")

    tab.click("The month after")
    expect tab.texts(css("h1, aside h2")) == ["April 2027", "Thursday, Apr 1"]
    expect tab.bounding_box("Thu, Apr 1: covered").x
      == tab.bounding_box(css(".weekday", text: "Thu")).x
  })
}

test "a part-timer is away only on their own days, and someone who has left isn't shown" {
  play(() => {
    Depot { manager, ann, .. } = open_depot()
    set_workdays(manager, "ann", [:tuesday, :friday])
    grant(manager, ann, ask_for(ann, 8, 12))
    tab = manager.open_tab("/")
    expect tab.texts(css(".day:has(.name) .date")) == ["9", "12"]

    manager.send(Server.people.set_left(id_of(manager, "ann"), true))
    tab.reload()
    expect tab.count(css(".day .name")) == 0
  })
}

test "a busy day shows three names, and counts the rest" {
  play(() => {
    Depot { manager, ann, bo, cy } = open_depot()
    for person in [ann, bo, cy, copy manager] { _ = ask_for(person, 9, 9) }
    tab = manager.open_tab("/?day=2027-03-09")
    expect tab.texts(css(".day :is(.name, small)")) == ["You", "ann", "bo", "+1 more"]
    expect tab.texts(css("aside strong")) == ["Manager", "ann", "bo", "cy"]
  })
}

test "on a phone, a long name wraps and isn't cut off" {
  set_time_limit(2m)
  play(() => {
    tab = busy_office().manager.open_tab("/")
    tab.resize(360, 740)
    long = css(".day[aria-label^='Thu, Mar 4:'] .name", text: "Dev Ramakrishnan")
    expect not tab.overflows_horizontally(long)
    expect tab.bounding_box(long).height > 1.5 * tab.bounding_box(css(".key .waiting")).height
  })
}

test "the order of two people who share a name doesn't show which of them is on leave" {
  var db = State {}
  for id in ["a", "b"] { db.people.insert(id, Person { name: "Sam" }) }
  user = backend.fake_user("a")
  for (on_leave, absent) in [("a", "b"), ("b", "a")] {
    listed = [
      Spell { source: :request, id: "x", person_id: on_leave, days: march_days(1, 1) },
      Spell { source: :absence, id: "x", person_id: absent, days: march_days(1, 1) },
    ]
    expect entries(db, user, listed, march(1)).map(((_, it)) => it.is_me) == [true, false]
  }
}
