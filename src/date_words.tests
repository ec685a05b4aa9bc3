// Which dates are given with their year.
import test_tabs { css }
import server/scenarios { TestClient, checkpoint, wait }
import ../share/period { Period }
import ./depot { Depot, grant, march, open_depot }
import ./leave { Asking }
import ./leave_mail { mail_to }
import ./main { play }

with scenarios, test_tabs

fn ask_for_day(person: TestClient, date: Date) -> Text {
  person.send(Server.leave.ask(Asking { days: Period { first: date, last: date }, reason: "" }))
}

test "mails always give the year, and a clash or a refusal does unless it's this one" {
  (date, mailed, clash, refused) = each(
    (
      Date { year: 2028, month: 3, day: 13 },
      "Monday, March 13, 2028",
      "Mar 13, 2028",
      "Monday, March 13, 2028",
    ),
    (march(10), "Wednesday, March 10, 2027", "Mar 10", "Wednesday, March 10"),
  )

  play(() => {
    (Depot { manager, ann, bo, .. }, since) = (open_depot(), checkpoint())
    (anns, bos) = (ask_for_day(ann, date), ask_for_day(bo, date))
    wait(1m)
    expect mail_to("manager", since).map(lines => lines[0])
      == ["ann has asked for leave: {mailed}", "bo has asked for leave: {mailed}"]
    expect manager.open_tab("/review").is_visible("Clashes with bo on {clash}")
    grant(manager, ann, anns)
    expect grant(manager, bo, bos) fails e
      and e.message == "This can't be accepted, since {refused} wouldn't be covered."
  })
}
