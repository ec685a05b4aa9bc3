// These call the server directly, as anyone could.
import tasks
import time { Date }
import server/scenarios
import ./absences
import ./depot { Depot, march, march_days, open_depot, report_absence }
import ./leave { refusal_of }
import ./main { play }
import ./people { id_of, invited }

with scenarios

// From one month and day in 2027 to another.
pub fn between(first: (Int, Int), last: (Int, Int)) -> Period {
  Period { first: in_2027(first), last: in_2027(last) }
}

fn in_2027(date: (Int, Int)) -> Date { Date.of(2027, date.0, date.1) else panic("no such date") }

test "an absence can start from 30 days ago to tomorrow, and run for 366 days" {
  (days, working_days) = each(
    (between((1, 30), (2, 1)), 1),
    (march_days(2, 2), 1),
    (Period { first: march(1), last: Date { year: 2028, month: 2, day: 29 } }, 262),
  )

  play(() => {
    ann = open_depot().ann
    _ = ann.send(Server.absence_steps.report(days, ""))
    expect ann.send(Server.absences.mine()).map(it => (it.days, it.working_days))
      == [(days, working_days)]
  })
}

test "an absence that can't be recorded is refused, with the reason" {
  play(() => {
    Depot { manager, ann, .. } = open_depot()
    ann_id = id_of(manager, "ann")
    for (days, why) in [
      (between((1, 29), (2, 1)), "The first day has to be from 30 days ago to tomorrow."),
      (march_days(3, 3), "The first day has to be from 30 days ago to tomorrow."),
      (between((2, 27), (2, 28)), "An absence has to include one of the person's working days."),
    ] {
      expect refusal_of(ann, Server.absence_steps.report(days, "")) == why
      expect refusal_of(manager, Server.absence_steps.record(ann_id, days, "")) == why
    }

    too_long = `{"days": {"first": "2027-03-01", "last": "2028-03-01"}, "reason": ""}`
    expect ann.post("/_calls/absence_steps/report", too_long).contains("within a year of it")
    expect ann.send(Server.absences.mine()).is_empty()

    _ = report_absence(ann, 2, 3)
    expect report_absence(ann, 1, 2) fails e
      and e.message == "There's already an absence for some of those days."
    _ = report_absence(ann, 1, 1)

    bo_id = id_of(manager, "bo")
    manager.send(Server.people.set_left(bo_id, true))
    expect refusal_of(manager, Server.absence_steps.record(bo_id, march_days(1, 1), ""))
      == "That person has left."
  })
}

test "only a manager records someone else's, and only they and the current managers open it" {
  play(() => {
    (Depot { manager, ann, bo, .. }, (mo, mo_id)) = (open_depot(), invited("mo", :manager))
    recording =
      Server.absence_steps.record(id_of(manager, "ann"), between((2, 25), (2, 26)), "Hospital")
    expect bo.send(recording) fails e and e.kind is :forbidden
    id = mo.send(recording)
    for reader in [ann, manager, mo] {
      shown = reader.send(Server.absences.detail(id))
      expect shown.summary.reason == "Hospital" and shown.summary.working_days == 2
      expect shown.history.map(it => (it.by_name, it.step)) == [("mo", :recorded)]
    }

    manager.send(Server.people.set_role(mo_id, :employee))
    for colleague in [bo, mo] {
      expect colleague.send(Server.absences.detail(id)) fails e and e.kind is :not_found
      expect colleague.send(Server.absences.mine()).is_empty()
    }
  })
}

test "when someone and a manager record the same day at once, exactly one is saved" {
  play(() => {
    Depot { manager, ann, .. } = open_depot()
    ann_id = id_of(manager, "ann")
    simulate(only: [], () => {
      replies = tasks.map_index(2, i => match i {
        0 => ann.post_call(Server.absence_steps.report(march_days(1, 2), ""))
        else => manager.post_call(Server.absence_steps.record(ann_id, march_days(2, 5), ""))
      })

      expect replies.count(reply => reply.contains("already an absence")) == 1
      expect ann.send(Server.absences.mine()).size == 1
    })
  })
}
