import ../share/week { Weekday, Weekdays, every_weekday }

fn hire(edit db: State, name: state.Name, post_ids: [Text], workdays: Weekdays = every_weekday) {
  db.people.insert(name, Person { name, first_workdays: workdays, post_ids: Set.of(post_ids) })
}

// Di is a part-timer, and banking is only needed on Fridays.
fn depot() -> State {
  var db = State {}
  db.posts.insert("1", Post { name: "Reception" })
  db.posts.insert("2", Post { name: "Dispatch" })
  db.posts.insert("3", Post { name: "Banking", weekdays: [:friday] })
  hire(edit db, "ann", ["1", "2", "3"])
  hire(edit db, "bo", ["1"])
  hire(edit db, "cy", ["2"])
  hire(edit db, "di", ["2"], workdays: [:tuesday])
  db
}

test "specialists get their own posts, and an all-rounder fills in" {
  team = Team(depot())
  reception = Placement { post: "Reception", person: "bo" }
  expect team.cover(Shift { weekday: :monday }, [])
    == :covered([reception, Placement { post: "Dispatch", person: "cy" }])
  expect team.cover(Shift { weekday: :monday }, ["cy"])
    == :covered([reception, Placement { post: "Dispatch", person: "ann" }])
}

test "a gap names the posts, who is left for them, and who could have helped" {
  gap = Gap {
    posts: ["Reception", "Dispatch"],
    people: ["ann"],
    away: ["bo", "cy"],
    not_working: ["di"],
  }

  expect Team(depot()).cover(Shift { weekday: :monday }, ["cy", "bo"])
    == :short([gap], [Placement { post: "Reception", person: "ann" }])
}

test "a part-timer gives cover only on their own days" {
  team = Team(depot())
  expect Weekday.all.filter(day => team.is_covered(Shift { weekday: day }, ["bo", "cy"]))
    == [:tuesday]
}

test "a post needs someone only on its own days" {
  team = Team(depot())
  expect Weekday.all.filter(day => not team.is_covered(Shift { weekday: day }, ["ann"]))
    == [:friday]
}

test "someone who has left gives no cover" {
  var db = depot()
  _ = db.people.update("ann", person => { person.has_left = true })
  expect Team(db).cover(Shift { weekday: :friday }, []) == :short(
    [Gap { posts: ["Banking"], people: [], away: [], not_working: [] }],
    [Placement { post: "Reception", person: "bo" }, Placement { post: "Dispatch", person: "cy" }],
  )
}
