// Which dates are given with their year.
import calls { Edit }
import test_tabs { css }
import server/scenarios { TestClient, checkpoint, wait }
import ../share/period { Period }
import ./depot { Depot, grant, id_of, mail_to, march, open_depot }
import ./leave { Asking }
import ./main { play }
import ./people
import ./workplace

with scenarios, test_tabs

fn ask_for_day(person: TestClient, date: Date) -> Text {
  person.send(Server.leave.ask(Asking { days: Period { first: date, last: date }, reason: "" }))
}

test "mails always give the year, and a clash or a refusal does unless it's this one" {
  (date, mailed, clash, refused) = each(
    (
      Date { year: 2028, month: 3, day: 13 },
      "Monday, March 13, 2028",
      "Mar 13, 2028",
      "Monday, March 13, 2028",
    ),
    (march(10), "Wednesday, March 10, 2027", "Mar 10", "Wednesday, March 10"),
  )

  play(() => {
    (Depot { manager, ann, bo, .. }, since) = (open_depot(), checkpoint())
    (anns, bos) = (ask_for_day(ann, date), ask_for_day(bo, date))
    wait(1m)
    expect mail_to("manager", since).map(lines => lines[0])
      == ["ann has asked for leave: {mailed}", "bo has asked for leave: {mailed}"]
    expect manager.open_tab("/review").is_visible("Clashes with bo on {clash}")
    grant(manager, ann, anns)
    expect grant(manager, bo, bos) fails e
      and e.message == "This can't be accepted, since {refused} wouldn't be covered."
  })
}

// The scenes are set in March, and at the two edges of New Year, where UTC has the other year.
test "each warning gives the year just when it isn't the workplace's" {
  set_time_limit(2m)
  (time_zone, delay, this_year) = each(
    ("UTC", 0h, 2027),
    ("Pacific/Auckland", 24h * 305 + 3h, 2028),
    ("Pacific/Honolulu", 24h * 305 + 17h, 2027),
  )

  (date, short_name, long_name) = each(
    (Date { year: 2027, month: 12, day: 31 }, "Dec 31", "December 31"),
    (Date { year: 2028, month: 1, day: 3 }, "Jan 3", "January 3"),
    (Date { year: 2029, month: 1, day: 2 }, "Jan 2", "January 2"),
  )

  if date.year < this_year { return }
  year = if date.year == this_year { "" } else { ", {date.year}" }
  day = "{short_name}{year}"
  play(() => {
    wait(delay)
    (Depot { manager, ann, bo, cy }, since) = (open_depot(), checkpoint())
    _ = manager.send(Server.workplace.set_time_zone(Edit.of("UTC", time_zone)))
    (anns, bos) = (ask_for_day(ann, date), ask_for_day(bo, date))
    expect shows(manager, "/review", "Clashes with bo on {day}")
    expect shows(manager, "/requests/{bos}", "Only one of them can be away on {day}.")

    grant(manager, ann, anns)
    expect grant(manager, bo, bos) fails e and e.message.contains("{long_name}{year} wouldn't")
    expect shows(manager, "/review", "Short on {day}")
    for (person, address) in [
      (bo, "/requests/{bos}"),
      (bo, "/leave/{bos}"),
      (cy, "/ask?day={date}"),
    ] {
      tab = person.open_tab(address)
      expect tab.has_text(css(".alert"), "Cover is short on {day}.")
      expect tab.texts(css(".short h3"))[0].ends_with(day)
    }

    manager.send(Server.people.set_left(id_of(manager, "cy"), true))
    expect shows(manager, "/leave", "short on {day}, while someone is away. See why")
    wait(1m)
    mails = mail_to("manager", since) + mail_to("ann", since)
    expect mails.size == 3 and mails.all(lines => lines[0].ends_with("{long_name}, {date.year}"))
  })
}

// Whether a warning on that screen ends with these words.
fn shows(person: TestClient, address: Str, ending: Str) -> Bool {
  person.open_tab(address).texts(css(".status, .alert, .broken")).any(it => it.ends_with(ending))
}
