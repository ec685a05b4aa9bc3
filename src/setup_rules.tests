// These tests break each rule about the people and the setup on purpose.
import ./depot { broken_rule, march }
import ./person { Person }
import ./state { Post }

// The rule that an edit breaks, in a book where Ann and Bo can both do reception.
fn broken_by(user_id: Str, make_edit: fn(edit State)) -> Text {
  var before = State {}
  before.posts.insert("reception", Post { name: "Reception" })
  before.people.insert("ann", Person { name: "Ann", post_ids: Set<Text>.of(["reception"]) })
  before.people.insert("bo", Person { name: "Bo", post_ids: Set<Text>.of(["reception"]) })
  broken_rule(before, user_id, Moment.epoch(), make_edit)
}

fn is_only_for_managers(make_edit: fn(edit State)) -> Bool {
  broken_by("mo", make_edit) == "" and broken_by("ann", make_edit).contains("only a manager")
}

test "only a manager changes how the workplace is set up" {
  expect is_only_for_managers(db => db.posts.put("dispatch", Post { name: "Dispatch" }))
  expect is_only_for_managers(db => db.posts.remove("reception"))
  expect is_only_for_managers(db => db.people.put("ann", Person { name: "Ann" }))
  expect is_only_for_managers(db => db.people.put("cy", Person { name: "Cy" }))
  expect is_only_for_managers(db => db.closed_days.put(march(8), "Fair"))
  expect is_only_for_managers(db => db.withdrawn_names.put("cy", "Cy"))
  expect is_only_for_managers(db => { db.time_zone = "Asia/Tokyo" })
}

test "nobody is given a name that someone else has" {
  expect broken_by("mo", db => db.people.put(each("bo", "cy"), Person { name: " ANN " }))
    .contains("a name")
  expect broken_by("mo", db => {
    for id in ["cy", "di"] { db.people.put(id, Person { name: "Sam" }) }
  }).contains("a name")

  // Ann may keep her name, and the server may add Mo under any.
  for id in ["ann", "mo"] {
    expect broken_by("mo", db => db.people.put(id, Person { name: "ANN" })) == ""
  }
}
