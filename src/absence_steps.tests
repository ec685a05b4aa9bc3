// These call the server directly, as anyone could.
import calls { Edit }
import tasks
import time { Date }
import server/scenarios { wait }
import ./absences
import ./calendar
import ./depot {
  Depot, between, cancel_absence, id_of, in_2027, invited, march, march_days, move_absence,
  open_depot, refusal_of, report_absence, restart, seen_absence,
}
import ./main { play }
import ./people
import ./review
import ./workplace

with scenarios

test "an absence can start from 30 days ago to tomorrow, and run for 366 days" {
  (days, working_days) = each(
    (between((1, 30), (2, 1)), 1),
    (march_days(2, 2), 1),
    (Period { first: march(1), last: Date { year: 2028, month: 2, day: 29 } }, 262),
  )

  play(() => {
    ann = open_depot().ann
    _ = ann.send(Server.absence_steps.report(days, ""))
    expect ann.send(Server.absences.mine()).map(it => (it.days, it.working_days))
      == [(days, working_days)]
  })
}

test "an absence that can't be recorded is refused, with the reason" {
  play(() => {
    Depot { manager, ann, .. } = open_depot()
    ann_id = id_of(manager, "ann")
    for (days, why) in [
      (between((1, 29), (2, 1)), "The first day has to be from 30 days ago to tomorrow."),
      (march_days(3, 3), "The first day has to be from 30 days ago to tomorrow."),
      (between((2, 27), (2, 28)), "An absence has to include one of the person's working days."),
    ] {
      expect refusal_of(ann, Server.absence_steps.report(days, "")) == why
      expect refusal_of(manager, Server.absence_steps.record(ann_id, days, "")) == why
    }

    too_long = `{"days": {"first": "2027-03-01", "last": "2028-03-01"}, "reason": ""}`
    expect ann.post("/_calls/absence_steps/report", too_long).contains(period.bad_last_day)
    expect ann.send(Server.absences.mine()).is_empty()

    later = report_absence(ann, 2, 3)
    expect report_absence(ann, 1, 2) fails e
      and e.message == "There's already an absence for some of those days."
    id = report_absence(ann, 1, 1)
    expect move_absence(ann, id, march(2)) fails e and e.message.contains("already an absence")
    cancel_absence(ann, later)
    move_absence(ann, id, march(2))

    bo_id = id_of(manager, "bo")
    manager.send(Server.people.set_left(bo_id, true))
    expect refusal_of(manager, Server.absence_steps.record(bo_id, march_days(1, 1), ""))
      == "That person has left."
  })
}

test "only a manager records someone else's, and only they and the current managers open it" {
  play(() => {
    (Depot { manager, ann, bo, .. }, (mo, mo_id)) = (open_depot(), invited("mo", :manager))
    recording =
      Server.absence_steps.record(id_of(manager, "ann"), between((2, 25), (2, 26)), "Hospital")
    expect bo.send(recording) fails e and e.kind is :forbidden
    id = mo.send(recording)
    for reader in [ann, manager, mo] {
      shown = reader.send(Server.absences.detail(id))
      expect shown.summary.reason == "Hospital" and shown.summary.working_days == 2
      expect shown.history.map(it => (it.by_name, it.step)) == [("mo", :recorded)]
    }

    manager.send(Server.people.set_role(mo_id, :employee))
    (seen, last) = (seen_absence(ann, id), in_2027((2, 25)))
    for call in [
      Server.absence_steps.cancel(seen),
      Server.absence_steps.move_last_day(seen, last),
    ] {
      for colleague in [bo, mo] { expect colleague.send(call) fails e and e.kind is :not_found }
      expect refusal_of(ann, call) == "Only a manager can take away a day that has passed."
    }

    move_absence(manager, id, last)
    expect ann.send(Server.absences.detail(id)).history
        .map(it => (it.by_name, it.step, it.days.last))
      == [("mo", :recorded, in_2027((2, 26))), ("Manager", :moved, last)]
    for colleague in [bo, mo] {
      expect colleague.send(Server.absences.detail(id)) fails e and e.kind is :not_found
      expect colleague.send(Server.absences.mine()).is_empty()
    }
  })
}

test "when someone and a manager record the same day at once, exactly one is saved" {
  play(() => {
    Depot { manager, ann, .. } = open_depot()
    ann_id = id_of(manager, "ann")
    simulate(only: [], () => {
      replies = tasks.map_index(2, i => match i {
        0 => ann.post_call(Server.absence_steps.report(march_days(1, 2), ""))
        else => manager.post_call(Server.absence_steps.record(ann_id, march_days(2, 5), ""))
      })

      expect replies.count(reply => reply.contains("already an absence")) == 1
      expect ann.send(Server.absences.mine()).size == 1
    })
  })
}

test "a step from an old screen is refused, and a cancelled absence stays as it is" {
  play(() => {
    Depot { manager, ann, .. } = open_depot()
    id = report_absence(ann, 1, 3)
    seen = seen_absence(manager, id)
    move_absence(ann, id, march(5))
    for call in [
      Server.absence_steps.move_last_day(seen, march(2)),
      Server.absence_steps.cancel(seen),
    ] {
      expect refusal_of(manager, call).contains("changed since you saw it")
    }

    restart()
    shown = manager.send(Server.absences.detail(id))
    expect shown.summary.days == march_days(1, 5) and shown.history.size == 2

    cancel_absence(manager, id)
    expect ann.send(Server.absences.mine()).map(it => it.is_cancelled) == [true]
    expect manager.send(Server.review.absences_in_year(none)).absences
      == ann.send(Server.absences.mine())
    for person in [ann, manager] {
      expect move_absence(person, id, march(4)) fails e and e.message.contains("has been cancelled")
      expect cancel_absence(person, id) fails e and e.message.contains("has been cancelled")
    }
  })
}

test "a last day moves within an absence's limits, however long ago it began" {
  play(() => {
    Depot { manager, ann, .. } = open_depot()
    id = ann.send(Server.absence_steps.report(between((1, 30), (3, 31)), ""))
    wait(48h)
    for (last, why) in [
      (in_2027((1, 29)), "on or after the first"),
      (Date { year: 2028, month: 1, day: 31 }, "within a year of it"),
      (in_2027((1, 31)), "working days"),
      (march(31), "already its last day"),
    ] {
      expect move_absence(manager, id, last) fails e and e.message.contains(why)
    }

    move_absence(ann, id, Date { year: 2028, month: 1, day: 30 })
    expect move_absence(ann, id, march(1)) fails e and e.kind is :forbidden
    move_absence(ann, id, march(2))
    move_absence(manager, id, in_2027((2, 1)))
    move_absence(ann, id, in_2027((2, 2)))

    manager.send(Server.people.set_left(id_of(manager, "ann"), true))
    move_absence(manager, id, march(1))
    cancel_absence(manager, id)
  })
}

test "which days have passed goes by the workplace's date" {
  play(() => {
    Depot { manager, ann, .. } = open_depot()
    _ = manager.send(Server.workplace.set_time_zone(Edit.of("UTC", "Pacific/Honolulu")))
    expect report_absence(ann, 2, 2) fails e and e.message.contains("to tomorrow")
    id = report_absence(ann, 1, 1)
    wait(24h)
    cancel_absence(ann, id)
  })
}

test "when an absence is moved and cancelled at once, only one of those goes through" {
  play(() => {
    Depot { manager, ann, .. } = open_depot()
    id = report_absence(ann, 1, 3)
    seen = seen_absence(ann, id)
    simulate(only: [], () => {
      replies = tasks.map_index(2, i => match i {
        0 => ann.post_call(Server.absence_steps.move_last_day(seen, march(5)))
        else => manager.post_call(Server.absence_steps.cancel(seen))
      })

      expect replies.count(reply => reply.status() == 200) == 1
      shown = ann.send(Server.absences.detail(id))
      expect shown.history.size == 2 and shown.summary.is_cancelled == (replies[1].status() == 200)
    })
  })
}

test "an invitation can still be withdrawn, and its person's absences stay under their name" {
  play(() => {
    manager = open_depot().manager
    manager.send(Server.people.invite("Di", "dye@example.com", :employee))
    di_id = id_of(manager, "dye")
    id = manager.send(Server.absence_steps.record(di_id, march_days(1, 2), ""))
    manager.send(Server.people.withdraw(di_id))
    manager.send(Server.people.invite("Di", each("di@example.com", "dye@example.com"), :employee))

    expect manager.send(Server.review.absences_in_year(none)).absences.map(it => (it.name, it.days))
      == [("Di", march_days(1, 2))]
    expect manager.send(Server.calendar.month(none)).days.all(day => day.away.is_empty())
    expect manager.send(Server.absence_steps.record(di_id, march_days(2, 2), "")) fails e
      and e.kind is :not_found
    cancel_absence(manager, id)
  })
}
