import calls { Edit, Seen }
import json
import server/access_test { Customer }
import server/scenarios { TestClient, anonymous }
import server/two_worlds
import ./absence_steps
import ./absences
import ./calendar
import ./depot {
  Depot, as_manager, ask_for, between, grant, id_of, invited, march, march_days, move_absence,
  open_depot, own_request, report_absence, version_of,
}
import ./leave { Asking, Version }
import ./main { play }
import ./people
import ./posts { Tick }
import ./requests
import ./staffing

// This finds each export by itself, and fails if an employee can see or change what's another's, or
// use what's only for managers.
test "each route keeps users apart" with scenarios {
  set_time_limit(20m)
  access_test.run(play, set_up_users, [
    :shared("/_calls/reset/*"),
    :shared("/_calls/staffing/*"),
    :shared_reply("/_calls/calendar/month"),
  ])
}

// Each of these plays a scene twice, changing only a secret, and fails if any route then sends an
// outsider something different.
test "only a manager can tell what someone's email address is" with scenarios {
  set_time_limit(20m)
  two_worlds.run(play, worlds => {
    (manager, (bo, _)) = (as_manager(), invited("bo"))
    _ = worlds.secretly_either(
      owner: manager,
      outsiders: [bo, anonymous()],
      () => manager.post_call(Server.people.invite("Ann", "ann@example.com", :employee)),
      () => manager.post_call(Server.people.invite("Ann", "amy@example.com", :employee)),
    )
  })
}

// In the next three, Mo is a manager when the secret is made, and is then demoted.
test "a colleague can't tell what the reason for leave is, even once it's accepted" with scenarios {
  set_time_limit(20m)
  two_worlds.run(play, worlds => {
    (Depot { manager, ann, bo, .. }, (mo, mo_id)) = (open_depot(), invited("mo", :manager))
    days = march_days(1, 3)
    _ = worlds.secretly_either(
      owner: ann,
      outsiders: [bo, mo, anonymous()],
      () => ann.post_call(Server.leave.ask(Asking { days, reason: "An operation" })),
      () => ann.post_call(Server.leave.ask(Asking { days, reason: "" })),
    )
    id = ann.send(Server.requests.mine())[0].version.id
    grant(mo, ann, id)
    manager.send(Server.people.set_role(mo_id, :employee))
    for colleague in [bo, mo] { pry(colleague, Version { id, revision: 2 }, manager) }
  })
}

test "a colleague can't tell what note a request was returned with" with scenarios {
  set_time_limit(20m)
  two_worlds.run(play, worlds => {
    (Depot { manager, ann, bo, .. }, (mo, mo_id)) = (open_depot(), invited("mo", :manager))
    seen = version_of(ann, ask_for(ann, 1, 3))
    _ = worlds.secretly_either(
      owner: manager,
      outsiders: [bo, mo, anonymous()],
      () => mo.post_call(Server.leave.send_back(seen, "Can the operation wait?")),
      () => mo.post_call(Server.leave.send_back(seen, "Not then.")),
    )
    manager.send(Server.people.set_role(mo_id, :employee))
    for colleague in [bo, mo] { pry(colleague, seen.value, manager) }
  })
}

test "a colleague can't tell that a request is waiting, even if it clashes with theirs"
    with scenarios {
  set_time_limit(20m)
  two_worlds.run(play, worlds => {
    (Depot { manager, ann, bo, .. }, (mo, mo_id)) = (open_depot(), invited("mo", :manager))
    asking = Server.leave.ask(Asking { days: march_days(1, 3), reason: "An interview" })
    reply =
      worlds.secretly(owner: ann, outsiders: [bo, mo, anonymous()], () => ann.post_call(asking))
    hidden = Version { id: json.decode<Text>(reply.body), revision: 1 }
    manager.send(Server.people.set_role(mo_id, :employee))
    for colleague in [bo, mo] { pry(colleague, hidden, manager) }
  })
}

test "a colleague can't tell what the reason for an absence is, even if they recorded it"
    with scenarios {
  set_time_limit(20m)
  two_worlds.run(play, worlds => {
    (Depot { manager, ann, bo, .. }, (mo, mo_id)) = (open_depot(), invited("mo", :manager))
    (ann_id, days) = (id_of(manager, "ann"), march_days(1, 3))
    _ = worlds.secretly_either(
      owner: ann,
      outsiders: [bo, mo, anonymous()],
      () => mo.post_call(Server.absence_steps.record(ann_id, days, "Hospital")),
      () => mo.post_call(Server.absence_steps.record(ann_id, days, "")),
    )
    manager.send(Server.people.set_role(mo_id, :employee))
    seen = Seen.of(ann.send(Server.absences.mine())[0].version)
    for colleague in [bo, mo] {
      _ = colleague.post_call(Server.absence_steps.move_last_day(seen, march(2)))
      _ = colleague.post_call(Server.absence_steps.cancel(seen))
      _ = colleague.post_call(Server.absence_steps.remove_reason(seen))
    }
  })
}

test "a colleague can't tell whether a day away is leave or absence" with scenarios {
  set_time_limit(20m)
  two_worlds.run(play, worlds => {
    Depot { manager, ann, bo, cy } = open_depot()
    (seen, ann_id) = (version_of(ann, ask_for(ann, 1, 3)), id_of(manager, "ann"))
    _ = worlds.secretly_either(
      owner: manager,
      outsiders: [bo, anonymous()],
      () => manager.post_call(Server.leave.accept(seen)),
      () => manager.post_call(Server.absence_steps.record(ann_id, march_days(1, 3), "Flu")),
    )

    // This makes March 2 short, so that the gaps and the new rule for leave are compared too.
    _ = report_absence(cy, 2, 2)
    _ = bo.post_call(Server.absence_steps.record(ann_id, march_days(1, 3), ""))
    pry(bo, seen.value, manager)
  })
}

// These are the calls whose arguments two_worlds can't make up. `hidden` is for March 1 to 3.
fn pry(colleague: TestClient, hidden: Version, manager: TestClient) {
  for first in 1..=4 {
    for last in first..=4 {
      days = march_days(first, last)
      _ = colleague.send(Server.requests.preview(days, none))
      _ = colleague.post_call(Server.requests.preview(days, hidden.id))
    }
  }

  try_each_step(colleague, hidden)
  book_and_shorten(colleague, manager)

  // The change makes the withdrawal out of date, so this is left waiting and its clashes are read.
  own = ask_for(colleague, 1, 3)
  try_each_step(colleague, version_of(colleague, own).value)
  expect own_request(colleague, own).standing is :waiting
}

fn try_each_step(colleague: TestClient, version: Version) {
  (seen, asking) = (Seen.of(version), Asking { days: march_days(1, 3), reason: "" })
  _ = colleague.post_call(Server.leave.accept(seen))
  _ = colleague.post_call(Server.leave.send_back(seen, "Not then."))
  for last in 1..=4 {
    _ = colleague.post_call(Server.leave.shorten(seen, march(last)))
  }

  _ = colleague.post_call(Server.leave.change(version.id, Edit.of(asking, asking)))
  _ = colleague.post_call(Server.leave.withdraw(seen))
}

fn book_and_shorten(colleague: TestClient, manager: TestClient) {
  // Cover may not allow the hidden request's own days.
  same_days = ask_for(colleague, 1, 4)
  if manager.post_call(Server.leave.accept(version_of(colleague, same_days))).status() == 200 {
    for last in reverse 1..4 { shorten_to(colleague, same_days, last) }
  }

  colleague.send(Server.leave.withdraw(version_of(colleague, same_days)))
  next_days = ask_for(colleague, 4, 12)
  grant(manager, colleague, next_days)
  for last in reverse 9..12 { shorten_to(colleague, next_days, last) }
}

fn shorten_to(colleague: TestClient, id: Str, last: Int) {
  colleague.send(Server.leave.shorten(version_of(colleague, id), march(last)))
}

// This is called for each of two employees, on one server.
fn set_up_users(name: Str) -> Customer {
  (manager, (employee, _), (signed_out, _)) = (as_manager(), invited(name), invited("old-{name}"))
  expect signed_out.post("/_calls/sign_out", "").status() == 204

  // A manager rightly gets mail about everyone, so this one isn't named after either employee.
  (leaver, leaver_id) = invited("boss-{name.first_bytes(1)}", :manager)
  _ = ask_for(leaver, 8, 9, "Moving house")
  asked = Asking { days: march_days(8, 9), reason: "" }
  explained = Edit.of(asked, Asking { ..asked, reason: "{name} has a wedding" })
  _ = employee.send(Server.leave.change(ask_for(employee, 8, 9), explained))
  granted = ask_for(employee, 15, 19, "{name} is going away")
  tick_everyone(manager)
  grant(manager, employee, granted)
  employee.send(Server.leave.shorten(version_of(employee, granted), march(18)))
  cold = employee.send(Server.absence_steps.report(between((2, 25), (2, 25)), "{name} has a cold"))
  move_absence(employee, cold, between((2, 25), (2, 26)).last)
  _ = employee.send(Server.calendar.month(march(1).year_month()))
  Customer {
    people: [employee],
    staff: [copy manager],
    staff_only: [
      "/_calls/people/*", "/_calls/posts/*", "/_calls/review/*", "/_calls/workplace/*",
      "/_calls/leave/accept", "/_calls/leave/send_back", "/_calls/absence_steps/record",
      "/_calls/absence_steps/remove_reason",
    ],
    refused: [(signed_out, "/_calls/account/me")],
    leavers: [(leaver, manager.new_call(Server.people.set_left(leaver_id, true)))],
  }
}

// The test may have added posts by now, and no leave is accepted while those can't be filled.
fn tick_everyone(manager: TestClient) {
  overview = manager.send(Server.staffing.overview())
  for post in overview.posts {
    for person in overview.people {
      manager.send(Server.posts.set_tick(Tick { person_id: person.id, post_id: post.id }, true))
    }
  }
}
