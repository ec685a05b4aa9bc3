// When the people who are away are at work again. Leave and absence count alike, or else the day
// would tell a colleague which is which.
import time { Date }
import ../share/period { Period }
import ./book
import ./cover_spec { is_at_work, is_away, is_day_back }
import ./spells { Spell, are_spells_from }
import ./state { State }

// The days at work of each person who is away during a period. They're found once, so that a long
// leave isn't walked again for each day that's shown.
pub type DaysBack { at_work: Map<Text, List<Date>> }

pub spec fn DaysBack.is_from(self, db: State, shown: Period) -> Bool {
  every id: Text {
    every date: Date {
      if shown.first <= date <= shown.last and is_away(db, id, date) {
        @at_work.get(id) is some(days) and are_days_at_work(days, db, id, shown)
      }
    }
  }
}

// They're all days at work, and include each one up to the first that's beyond the period.
spec fn are_days_at_work(days: [Date], db: State, person_id: Text, shown: Period) -> Bool {
  opaque
  (every day in days { is_at_work(db, person_id, day) }) and every date: Date {
    if shown.first < date and is_at_work(db, person_id, date) {
      days.has(date) or any day in days { shown.last < day < date }
    }
  }
}

pub fn DaysBack.new(db: State, spells: [Spell], shown: Period) -> DaysBack {
  proved require are_spells_from(spells, db, shown.first)
  claim result.is_from(db, shown)

  people = Set.of(spells.filter(it => it.days.overlaps(shown)).map(it => it.person_id)).keys()
  prove every id: Text {
    every date: Date {
      if shown.first <= date <= shown.last and is_away(db, id, date) { people.has(id) }
    }
  }

  var at_work = Map<Text, List<Date>>()
  for at, id in people {
    invariant every done in people[..at] {
      at_work.get(done) is some(days) and are_days_at_work(days, db, done, shown)
    }

    at_work[id] = days_at_work(db, id, spells, shown)
  }

  DaysBack { at_work }
}

// The first day after this one on which the person is at work. A day that has passed has none.
pub fn DaysBack.after(self, person_id: Text, date: Date, today: Date) -> Date? {
  claim if date < today { result is none }
  claim every db: State {
    every shown: Period {
      if @is_from(db, shown)
          and today <= date
          and shown.has(date)
          and is_away(db, person_id, date) {
        is_day_back(db, person_id, date, result)
      }
    }
  }

  if date < today { return none }
  (try @at_work.get(person_id)).filter(it => it > date).min()
}

// The person's days at work after the period's first day, as far as the first that's beyond it.
fn days_at_work(db: State, person_id: Text, spells: [Spell], shown: Period) -> List<Date> {
  proved require are_spells_from(spells, db, shown.first)
  claim are_days_at_work(result, db, person_id, shown)

  // Someone whose invitation was withdrawn keeps their absences, but has no working day to find.
  if not db.people.has(person_id) { return [] }
  away = spells.filter(it => it.person_id == person_id).map(it => it.days)
  var found = List<Date>(), date = shown.first
  loop {
    invariant shown.first <= date and every day: Date {
      found.has(day) == (shown.first < day <= date and is_at_work(db, person_id, day))
    }

    date = date.plus_days(1) else return found
    if not away.any(days => days.has(date)) and book.works_on(db, person_id, date) {
      found.push(date)
      if date > shown.last { return found }
    }
  }
}
