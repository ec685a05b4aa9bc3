// What a day's panel says of when people are back.
import calls { Edit }
import test_tabs { css }
import time { Date }
import server/scenarios { TestClient, wait }
import ../share/period { Period }
import ./depot {
  Depot, ask_for, between, cancel_absence, grant, march, march_days, move_absence, open_depot,
  report_absence, set_workdays, version_of,
}
import ./leave { Asking }
import ./main { play }
import ./workplace

with scenarios, test_tabs

const listing = "aside :is(h3, .person strong, .person small)"

fn panel(reader: TestClient, date: Date) -> List<Text> {
  tab = reader.open_tab("/?month={date.year_month()}&day={date}")
  listed = tab.texts(css(listing))
  tab.close()
  listed
}

fn take_leave(manager: TestClient, person: TestClient, days: Period) -> Text {
  id = person.send(Server.leave.ask(Asking { days, reason: "" }))
  grant(manager, person, id)
  id
}

test "everyone sees when someone is back, and it moves when their leave is ended early" {
  set_time_limit(2m)
  play(() => {
    Depot { manager, ann, bo, .. } = open_depot()
    id = take_leave(manager, ann, march_days(3, 5))
    for reader in [ann, bo, manager] {
      for day in 3..=5 {
        expect panel(reader, march(day)) == ["Away", "ann", "Back on Monday, March 8"]
      }
    }

    left_open = bo.open_tab("/?day=2027-03-03")
    ann.send(Server.leave.shorten(version_of(ann, id), march(4)))
    wait(20s)
    expect left_open.texts(css(listing)) == ["Away", "ann", "Back on Friday, March 5"]
    expect panel(bo, march(4)) == ["Away", "ann", "Back on Friday, March 5"]
  })
}

test "it skips weekdays that they don't work, and closed days until they're reopened" {
  play(() => {
    Depot { manager, ann, bo, .. } = open_depot()
    set_workdays(manager, "ann", [:monday, :tuesday, :wednesday])
    _ = take_leave(manager, ann, march_days(22, 24))
    manager.send(Server.workplace.close("Easter", march_days(26, 29)))
    expect panel(bo, march(22)) == ["Away", "ann", "Back on Tuesday, March 30"]

    manager.send(Server.workplace.reopen(march(29)))
    expect panel(bo, march(22)) == ["Away", "ann", "Back on Monday, March 29"]
  })
}

test "it skips more leave that follows with no working day between, into another month" {
  play(() => {
    Depot { manager, ann, bo, .. } = open_depot()
    (second, third) = (between((4, 1), (4, 2)), between((4, 5), (4, 6)))
    ids = [march_days(25, 31), second, third].map(days => take_leave(manager, bo, days))
    expect panel(ann, march(25)) == ["Away", "bo", "Back on Wednesday, April 7"]

    bo.send(Server.leave.withdraw(version_of(bo, ids[1])))
    expect panel(ann, march(25)) == ["Away", "bo", "Back on Thursday, April 1"]
    expect panel(ann, third.first) == ["Away", "bo", "Back on Wednesday, April 7"]
  })
}

test "a request makes no difference until it's accepted, whoever is looking" {
  set_time_limit(2m)
  play(() => {
    Depot { manager, ann, bo, .. } = open_depot()
    _ = take_leave(manager, bo, march_days(8, 9))
    id = ask_for(bo, 10, 12)
    for reader in [ann, bo, manager] {
      expect panel(reader, march(8)) == ["Away", "bo", "Back on Wednesday, March 10"]
    }

    expect panel(manager, march(10)) == ["Waiting for a decision", "bo"]
    manager.send(Server.leave.send_back(version_of(bo, id), "Is it both weeks?"))
    for reader in [ann, bo, manager] {
      expect panel(reader, march(8)) == ["Away", "bo", "Back on Wednesday, March 10"]
    }

    asked = Asking { days: march_days(10, 12), reason: "" }
    _ = bo.send(Server.leave.change(id, Edit.of(asked, asked)))
    grant(manager, bo, id)
    for reader in [ann, bo, manager] {
      expect panel(reader, march(8)) == ["Away", "bo", "Back on Monday, March 15"]
    }
  })
}

test "it has its year unless that's the workplace's current one, whichever month is shown" {
  play(() => {
    Depot { manager, bo, cy, .. } = open_depot()
    christmas = between((12, 27), (12, 31))
    _ = take_leave(manager, cy, christmas)
    expect panel(bo, christmas.first) == ["Away", "cy", "Back on Monday, January 3, 2028"]

    next_year = Date { year: 2028, month: 1, day: 10 }
    _ = take_leave(manager, cy, Period { first: next_year, last: next_year })
    expect panel(bo, next_year) == ["Away", "cy", "Back on Tuesday, January 11, 2028"]
  })
}

test "a day that has passed shows none" {
  play(() => {
    Depot { manager, ann, bo, .. } = open_depot()
    _ = take_leave(manager, ann, march_days(1, 3))
    wait(24h)
    expect panel(bo, march(1)) == ["Away", "ann"]
    expect panel(bo, march(2)) == ["Away", "ann", "Back on Thursday, March 4"]
  })
}

test "an absence has a day back and is skipped, just as leave is" {
  play(() => {
    Depot { manager, ann, bo, .. } = open_depot()
    _ = (take_leave(manager, ann, march_days(1, 1)), ask_for(ann, 2, 2))
    id = report_absence(ann, 2, 3)
    for day in 1..=3 {
      expect panel(bo, march(day)) == ["Away", "ann", "Back on Thursday, March 4"]
    }

    _ = take_leave(manager, ann, march_days(8, 9))
    move_absence(ann, id, march(5))
    expect panel(ann, march(2))
      == ["Away", "ann", "Back on Wednesday, March 10", "Waiting for a decision", "ann"]

    cancel_absence(ann, id)
    expect panel(bo, march(1)) == ["Away", "ann", "Back on Tuesday, March 2"]
  })
}

test "on a phone it's under the name, and isn't cut off" {
  play(() => {
    Depot { manager, ann, .. } = open_depot()
    last = Date { year: 2028, month: 9, day: 26 }
    _ = report_absence(ann, 1, 5)
    _ = take_leave(manager, ann, between((3, 8), (12, 31)))
    _ = take_leave(manager, ann, Period { first: Date { year: 2028, month: 1, day: 3 }, last })
    tab = manager.open_tab("/")
    tab.resize(320, 740)
    (name, back) = (css("aside .person strong"), css("aside .person small"))
    expect tab.texts(back) == ["Back on Wednesday, September 27, 2028"]
    expect not tab.overflows_horizontally(css("aside .person"))
    expect tab.bounding_box(back).x == tab.bounding_box(name).x
    expect tab.bounding_box(back).y > tab.bounding_box(name).y
  })
}
