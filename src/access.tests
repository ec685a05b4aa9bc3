import server/access_test { Customer }
import server/scenarios { anonymous }
import server/two_worlds
import ./account { as_manager }
import ./main { play }
import ./people { invited }

// This finds each export by itself, and fails if an employee can see or change what's another's, or
// use what's only for managers.
test "each route keeps users apart" with scenarios {
  set_time_limit(5m)
  access_test.run(play, set_up_users, [
    :shared("/_calls/reset/*"),
    :shared("/_calls/staffing/*"),
  ])
}

// This plays a scene twice, changing only a secret, and fails if any route then sends an outsider
// something different.
test "only a manager can tell what someone's email address is" with scenarios {
  set_time_limit(5m)
  two_worlds.run(play, worlds => {
    (manager, (bo, _)) = (as_manager(), invited("bo"))
    _ = worlds.secretly_either(
      owner: manager,
      outsiders: [bo, anonymous()],
      () => manager.post_call(Server.people.invite("Ann", "ann@example.com", :employee)),
      () => manager.post_call(Server.people.invite("Ann", "amy@example.com", :employee)),
    )
  })
}

// This is called for each of two employees, on one server.
fn set_up_users(name: Str) -> Customer {
  (manager, (employee, _), (signed_out, _)) = (as_manager(), invited(name), invited("old-{name}"))
  expect signed_out.post("/_calls/sign_out", "").status() == 204
  (leaver, leaver_id) = invited("left-{name}", :manager)
  Customer {
    people: [employee],
    staff: [copy manager],
    staff_only: ["/_calls/people/*", "/_calls/posts/*", "/_calls/workplace/*"],
    refused: [(signed_out, "/_calls/account/me")],
    leavers: [(leaver, manager.new_call(Server.people.set_left(leaver_id, true)))],
  }
}
