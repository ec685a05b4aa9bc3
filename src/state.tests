// These tests break each rule in `State.rules` on purpose. The mutations never do, so nothing else
// would notice if a rule were weakened or removed.
import ./depot { march }

// Returns whether the rules let someone make this edit. Mo is a manager, and Ann and Bo aren't.
fn is_allowed(user_id: Str, make_edit: fn(edit State)) -> Bool {
  before = sample_state()
  role: Role = if user_id == "mo" { :manager } else { :employee }
  var after = copy before, tx = saved_state.fake_tx(user_id, Moment.epoch(), role.rank)
  make_edit(edit after)
  saved_state.run_rules(before, after, edit tx)
  tx.broken_rule is none
}

// Either Ann or Bo has to be on reception.
fn sample_state() -> State {
  var db = State {}
  db.posts.insert("reception", Post { name: "Reception" })
  db.people.insert("ann", Person { name: "Ann", post_ids: Set<Text>.of(["reception"]) })
  db.people.insert("bo", Person { name: "Bo", post_ids: Set<Text>.of(["reception"]) })
  db
}

fn is_only_for_managers(make_edit: fn(edit State)) -> Bool {
  is_allowed("mo", make_edit) and not is_allowed("ann", make_edit)
}

test "only a manager changes how the workplace is set up" {
  expect is_only_for_managers(db => db.posts.put("dispatch", Post { name: "Dispatch" }))
  expect is_only_for_managers(db => db.posts.remove("reception"))
  expect is_only_for_managers(db => db.people.put("ann", Person { name: "Ann" }))
  expect is_only_for_managers(db => db.people.put("cy", Person { name: "Cy" }))
  expect is_only_for_managers(db => db.closed_days.put(march(8), "Fair"))
  expect is_only_for_managers(db => { db.time_zone = "Asia/Tokyo" })
}
