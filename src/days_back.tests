// The day that someone is back, at the edges of what a book can hold.
import ./absence { Absence }
import ./depot { march, march_days }
import ./person { Person }
import ./request { Request }

fn with_ann() -> State {
  var db = State {}
  db.people.insert("ann", Person { name: "Ann" })
  db
}

fn back_after(db: State, date: Date) -> Date? {
  shown = Period { first: date, last: date }
  DaysBack(db, spells.away_from(db, date), shown).after("ann", date, march(1))
}

test "a closure of several years is skipped" {
  var db = with_ann()
  db.requests.insert("1", Request { person_id: "ann", days: march_days(1, 1), status: :accepted })
  for date in march(2).through(Date { year: 2031, month: 12, day: 31 }) {
    db.closed_days.insert(date, "Rebuilding")
  }

  expect back_after(db, march(1)) == Date { year: 2032, month: 1, day: 1 }
}

test "there's no day back after the last date that there is" {
  last = Date { year: 9999, month: 12, day: 31 }
  var db = with_ann()
  db.absences.insert("1", Absence { person_id: "ann", days: Period { first: last, last } })
  expect back_after(db, last) is none
}

test "there's no day back for someone whose invitation was withdrawn" {
  var db = State {}
  db.absences.insert("1", Absence { person_id: "ann", days: march_days(1, 3) })
  expect back_after(db, march(1)) is none
}
