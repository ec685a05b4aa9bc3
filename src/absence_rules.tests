// These tests break each rule about absences on purpose, including their allowance.
import server/private_rows { Private }
import ../share/period { Period }
import ./absence { Absence, AbsenceEvent }
import ./allowance { Tally }
import ./depot { broken_rule, march, march_days }
import ./reason { Reason }

// The rule that an edit breaks on March 10. Ann is absent from March 8 to 12, and has cancelled
// March 1.
fn broken_by(user_id: Str, with_reason: Str = "flu", make_edit: fn(edit State)) -> Text {
  var before = State {}
  before.absences.insert("flu", Absence { ..absence("ann", 8, 12), revision: 1 })
  before.absences.insert("slip", Absence {
    ..absence("ann", 1, 1),
    is_cancelled: true,
    revision: 1,
  })

  before.absence_reasons.insert(with_reason, Private<Reason>("ann", "Flu"))
  before.absence_history.insert(("flu", 1), history_line("ann"))

  broken_rule(before, user_id, march(10).start_of_day(), db => {
    db.tallies.put(user_id, Tally { date: march(10), count: 1 })
    make_edit(edit db)
  })
}

fn absence(person_id: Str, first: Int, last: Int) -> Absence {
  Absence { person_id, days: march_days(first, last), revision: 2 }
}

fn history_line(owner_id: Str, by_id: Str = "ann") -> Private<AbsenceEvent> {
  days = march_days(8, 12)
  Private(owner_id, AbsenceEvent { step: :recorded, by_id, at: Moment.epoch(), days })
}

fn revise(edit db: State, id: Str, saved: Absence) {
  db.absences.put(id, saved)
  db.absence_history.insert((id, 2), history_line(saved.person_id))
}

fn broken_by_saving(user_id: Str, id: Str, saved: Absence) -> Text {
  broken_by(user_id, db => revise(edit db, id, saved))
}

test "only the person or a manager records or changes an absence" {
  (id, saved) = each(("new", absence("ann", 5, 5)), ("flu", absence("ann", 8, 15)))
  expect broken_by_saving(each("ann", "mo"), id, saved) == ""
  expect broken_by_saving("bo", id, saved).contains("only the person")
}

test "an absence stays on record as it was, apart from the steps that it may take" {
  for rule in [
    broken_by("mo", db => db.absences.remove("flu")),
    broken_by("mo", db => db.absence_history.remove(("flu", 1))),
    broken_by("mo", db => db.absence_history.put(("flu", 1), history_line("ann", by_id: "mo"))),
    broken_by_saving("mo", "flu", absence("ann", 9, 12)),
    broken_by_saving("mo", "flu", absence("bo", 8, 12)),
    broken_by_saving("mo", "slip", absence("ann", 1, 1)),
    broken_by_saving("mo", "slip", Absence { ..absence("ann", 1, 1), is_cancelled: true }),
  ] {
    expect rule.contains("stays on record")
  }
}

test "only a manager takes away a day that has passed" {
  expect broken_by_saving("ann", "flu", absence("ann", 8, 9)) == ""
  for saved in [absence("ann", 8, 8), Absence { ..absence("ann", 8, 12), is_cancelled: true }] {
    expect broken_by_saving("mo", "flu", saved) == ""
    expect broken_by_saving("ann", "flu", saved).contains("has passed")
  }
}

test "each edit of an absence is a new revision, with a line in its history" {
  moved = Absence { ..absence("ann", 8, 15), revision: each(1, 2) }
  expect broken_by("ann", db => db.absences.put("flu", moved)).contains("new revision")
}

test "an absence's reason and history belong to whoever is absent" {
  for rule in [
    broken_by("mo", db => db.absence_history.insert(("flu", 2), history_line("mo"))),
    broken_by("mo", db => db.absence_reasons.insert("slip", Private<Reason>("mo", "Flu"))),
  ] {
    expect rule.contains("belong")
  }
}

test "recording or moving an absence counts toward its sender's allowance, and cancelling doesn't" {
  (id, saved, is_counted) = each(
    ("new", absence("ann", 5, 5), true),
    ("flu", absence("ann", 8, 15), true),
    ("flu", Absence { ..absence("ann", 8, 12), is_cancelled: true }, false),
  )

  rule = broken_by("mo", db => {
    revise(edit db, id, saved)
    db.tallies.remove("mo")
  })

  expect if is_counted { rule.contains("allowance") } else { rule == "" }
}

test "nobody has two absences for the same day" {
  expect broken_by_saving("mo", "new", absence("ann", 1, 7)) == ""
  expect broken_by_saving("mo", "new", absence("bo", 8, 12)) == ""
  expect broken_by_saving("mo", "new", absence("ann", 1, 8)).contains("two absences")
}

fn broken_by_removing(user_id: Str, id: Str, revised: Absence?) -> Text {
  broken_by(user_id, with_reason: id, db => {
    db.absence_reasons.remove(id)
    db.tallies.remove(user_id)
    if revised is some(saved) { revise(edit db, id, saved) }
  })
}

test "only a manager removes a reason, in a step that changes nothing else and isn't counted" {
  (id, saved, on_more_change) = each(
    ("flu", absence("ann", 8, 12), "removes"),
    ("slip", Absence { ..absence("ann", 1, 1), is_cancelled: true }, "stays on record"),
  )

  expect broken_by_removing("mo", id, saved) == ""
  expect broken_by_removing("ann", id, saved).contains("only a manager")
  expect broken_by_removing("mo", id, none).contains("removes")
  for changed in [
    Absence { ..saved, is_cancelled: not saved.is_cancelled },
    Absence { ..saved, days: Period { ..saved.days, last: march(13) } },
  ] {
    expect broken_by_removing("mo", id, changed).contains(on_more_change)
  }
}

test "an absence is never given another reason, whether or not it has lost its first" {
  (id, reason) = (each("slip", "flu"), Private<Reason>("ann", "A cold"))
  expect broken_by(each("ann", "mo"), db => db.absence_reasons.put(id, reason))
    .contains("never given another")
}
