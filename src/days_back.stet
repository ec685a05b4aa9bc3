// When the people who are away are at work again. Leave and absence count alike, or else the day
// would tell a colleague which is which.
import time { Date }
import ../share/period { Period }
import ./absence { Absence }
import ./book
import ./cover_spec { is_at_work, is_away, is_day_back }
import ./request { Request }
import ./state { State }

// The days at work of each person who is away during a period. They're found once, so that a long
// leave isn't walked again for each day that's shown.
pub type DaysBack { at_work: Map<Text, List<Date>> }

pub spec fn DaysBack.is_from(self, db: State, shown: Period) -> Bool {
  every id: Text {
    every date: Date {
      if shown.first <= date <= shown.last and is_away(db, id, date) {
        @at_work.get(id) is some(days) and are_days_at_work(days, db, id, shown)
      }
    }
  }
}

// They're all days at work, and include each one up to the first that's beyond the period.
spec fn are_days_at_work(days: [Date], db: State, person_id: Text, shown: Period) -> Bool {
  opaque
  (every day in days { is_at_work(db, person_id, day) }) and every date: Date {
    if shown.first < date and is_at_work(db, person_id, date) {
      days.has(date) or any day in days { shown.last < day < date }
    }
  }
}

// A spell is a person's id, and the days of one accepted request or absence of theirs.
spec fn has_spell(spells: [(Text, Period)], person_id: Text, date: Date) -> Bool {
  any (id, days) in spells { id == person_id and days.first <= date <= days.last }
}

// These are just the days that each person is away, from this date on.
spec fn are_spells_from(spells: [(Text, Period)], db: State, first: Date) -> Bool {
  every person_id: Text {
    every date: Date {
      if first <= date {
        is_away(db, person_id, date) == has_spell(spells, person_id, date)
      }
    }
  }
}

pub fn DaysBack.new(
  db: State,
  accepted: [(Text, Request)],
  absences: [(Text, Absence)],
  shown: Period,
) -> DaysBack {
  proved require book.is_accepted_from(accepted, db, shown.first)
  proved require book.is_absences_from(absences, db, shown.first)
  claim result.is_from(db, shown)

  spells = spells_from(db, accepted, absences, shown.first)
  people = Set.of(spells.filter(((_, days)) => days.overlaps(shown)).map(((id, _)) => id)).keys()
  prove every id: Text {
    every date: Date {
      if shown.first <= date <= shown.last and is_away(db, id, date) { people.has(id) }
    }
  }

  var at_work = Map<Text, List<Date>>()
  for at, id in people {
    invariant every done in people[..at] {
      at_work.get(done) is some(days) and are_days_at_work(days, db, done, shown)
    }

    at_work[id] = days_at_work(db, id, spells, shown)
  }

  DaysBack { at_work }
}

fn spells_from(
  db: State,
  accepted: [(Text, Request)],
  absences: [(Text, Absence)],
  first: Date,
) -> List<(Text, Period)> {
  proved require book.is_accepted_from(accepted, db, first)
  proved require book.is_absences_from(absences, db, first)
  claim are_spells_from(result, db, first)

  spells = accepted.map(((_, it)) => (it.person_id, it.days))
    + absences.map(((_, it)) => (it.person_id, it.days))
  prove every (_, it) in accepted { spells.has((it.person_id, it.days)) }
  prove every (_, it) in absences { spells.has((it.person_id, it.days)) }
  prove every person_id: Text {
    every date: Date {
      if cover_spec.is_on_leave(db, person_id, date) and first <= date {
        has_spell(spells, person_id, date)
      }
    }
  }

  prove every person_id: Text {
    every date: Date {
      if cover_spec.is_absent(db, person_id, date) and first <= date {
        has_spell(spells, person_id, date)
      }
    }
  }

  prove every (id, days) in spells {
    every date: Date {
      if days.first <= date <= days.last { is_away(db, id, date) }
    }
  }

  spells
}

// The first day after this one on which the person is at work. A day that has passed has none.
pub fn DaysBack.after(self, person_id: Text, date: Date, today: Date) -> Date? {
  claim if date < today { result is none }
  claim every db: State {
    every shown: Period {
      if @is_from(db, shown)
          and today <= date
          and shown.has(date)
          and is_away(db, person_id, date) {
        is_day_back(db, person_id, date, result)
      }
    }
  }

  if date < today { return none }
  (try @at_work.get(person_id)).filter(it => it > date).min()
}

// The person's days at work after the period's first day, as far as the first that's beyond it.
fn days_at_work(db: State, person_id: Text, spells: [(Text, Period)], shown: Period) -> List<Date> {
  proved require are_spells_from(spells, db, shown.first)
  claim are_days_at_work(result, db, person_id, shown)

  // Someone whose invitation was withdrawn keeps their absences, but has no working day to find.
  if not db.people.has(person_id) { return [] }
  away = spells.filter(((id, _)) => id == person_id).map(((_, days)) => days)
  var found = List<Date>(), date = shown.first
  loop {
    invariant shown.first <= date and every day: Date {
      found.has(day) == (shown.first < day <= date and is_at_work(db, person_id, day))
    }

    date = date.plus_days(1) else return found
    if not away.any(days => days.has(date)) and book.works_on(db, person_id, date) {
      found.push(date)
      if date > shown.last { return found }
    }
  }
}
