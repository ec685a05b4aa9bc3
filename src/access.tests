import calls { Edit }
import server/access_test { Customer }
import server/scenarios { TestClient, anonymous }
import server/two_worlds
import ./account { as_manager }
import ./calendar
import ./depot { Depot, ask_for, grant, march, march_days, open_depot, version_of }
import ./leave { Asking }
import ./main { play }
import ./people { invited }
import ./posts { Tick }
import ./requests
import ./staffing

// This finds each export by itself, and fails if an employee can see or change what's another's, or
// use what's only for managers.
test "each route keeps users apart" with scenarios {
  set_time_limit(5m)
  access_test.run(play, set_up_users, [
    :shared("/_calls/reset/*"),
    :shared("/_calls/staffing/*"),
    :shared_reply("/_calls/calendar/month"),
  ])
}

// Each of these plays a scene twice, changing only a secret, and fails if any route then sends an
// outsider something different.
test "only a manager can tell what someone's email address is" with scenarios {
  set_time_limit(5m)
  two_worlds.run(play, worlds => {
    (manager, (bo, _)) = (as_manager(), invited("bo"))
    _ = worlds.secretly_either(
      owner: manager,
      outsiders: [bo, anonymous()],
      () => manager.post_call(Server.people.invite("Ann", "ann@example.com", :employee)),
      () => manager.post_call(Server.people.invite("Ann", "amy@example.com", :employee)),
    )
  })
}

test "a colleague can't tell what the reason for leave is, even once it's accepted" with scenarios {
  set_time_limit(5m)
  two_worlds.run(play, worlds => {
    Depot { manager, ann, bo, .. } = open_depot()
    days = march_days(1, 3)
    _ = worlds.secretly_either(
      owner: ann,
      outsiders: [bo, anonymous()],
      () => ann.post_call(Server.leave.ask(Asking { days, reason: "An operation" })),
      () => ann.post_call(Server.leave.ask(Asking { days, reason: "" })),
    )
    grant(manager, ann, ann.send(Server.requests.mine())[0].version.id)
    try_the_same_days(bo)
  })
}

test "a colleague can't tell what note a request was returned with" with scenarios {
  set_time_limit(5m)
  two_worlds.run(play, worlds => {
    Depot { manager, ann, bo, .. } = open_depot()
    seen = version_of(ann, ask_for(ann, 1, 3))
    _ = worlds.secretly_either(
      owner: manager,
      outsiders: [bo, anonymous()],
      () => manager.post_call(Server.leave.send_back(seen, "Can the operation wait?")),
      () => manager.post_call(Server.leave.send_back(seen, "Not then.")),
    )
    try_the_same_days(bo)
  })
}

test "a colleague can't tell that a request is waiting, even if it clashes with theirs"
    with scenarios {
  set_time_limit(5m)
  two_worlds.run(play, worlds => {
    Depot { ann, bo, .. } = open_depot()
    asking = Server.leave.ask(Asking { days: march_days(1, 3), reason: "An interview" })
    _ = worlds.secretly(owner: ann, outsiders: [bo, anonymous()], () => ann.post_call(asking))
    try_the_same_days(bo)
  })
}

// These are the calls whose arguments two_worlds can't make up.
fn try_the_same_days(colleague: TestClient) {
  asking = Asking { days: march_days(1, 3), reason: "" }
  _ = colleague.send(Server.requests.preview(asking.days, none))
  id = ask_for(colleague, 1, 3)
  _ = colleague.send(Server.leave.change(id, Edit.of(asking, asking)))
  _ = colleague.post_call(Server.leave.shorten(version_of(colleague, id), march(2)))
}

// This is called for each of two employees, on one server.
fn set_up_users(name: Str) -> Customer {
  (manager, (employee, _), (signed_out, _)) = (as_manager(), invited(name), invited("old-{name}"))
  expect signed_out.post("/_calls/sign_out", "").status() == 204

  // A manager rightly gets mail about everyone, so this one isn't named after either employee.
  (leaver, leaver_id) = invited("boss-{name.first_bytes(1)}", :manager)
  _ = ask_for(leaver, 8, 9, "Moving house")
  asked = Asking { days: march_days(8, 9), reason: "" }
  explained = Edit.of(asked, Asking { ..asked, reason: "{name} has a wedding" })
  _ = employee.send(Server.leave.change(ask_for(employee, 8, 9), explained))
  granted = ask_for(employee, 15, 19, "{name} is going away")
  tick_everyone(manager)
  grant(manager, employee, granted)
  employee.send(Server.leave.shorten(version_of(employee, granted), march(18)))
  _ = employee.send(Server.calendar.month(march(1).year_month()))
  Customer {
    people: [employee],
    staff: [copy manager],
    staff_only: [
      "/_calls/people/*", "/_calls/posts/*", "/_calls/review/*", "/_calls/workplace/*",
      "/_calls/leave/accept", "/_calls/leave/send_back",
    ],
    refused: [(signed_out, "/_calls/account/me")],
    leavers: [(leaver, manager.new_call(Server.people.set_left(leaver_id, true)))],
  }
}

// The test may have added posts by now, and no leave is accepted while those can't be filled.
fn tick_everyone(manager: TestClient) {
  overview = manager.send(Server.staffing.overview())
  for post in overview.posts {
    for person in overview.people {
      manager.send(Server.posts.set_tick(Tick { person_id: person.id, post_id: post.id }, true))
    }
  }
}
