// When the people who are away are at work again. Leave and absence count alike, or else the day
// would tell a colleague which is which.
import time { Date }
import ../share/period { Period }
import ./absence { Absence }
import ./book
import ./request { Request }
import ./state { State }

// The days at work of each person who is away during a period. They're found once, so that a long
// leave isn't walked again for each day that's shown.
pub type DaysBack { at_work: Map<Text, List<Date>> }

pub fn DaysBack.new(
  db: State,
  accepted: [(Text, Request)],
  absences: [(Text, Absence)],
  shown: Period,
) -> DaysBack {
  spells = accepted.map(((_, it)) => (it.person_id, it.days))
    + absences.map(((_, it)) => (it.person_id, it.days))
  people = Set.of(spells.filter(((_, days)) => days.overlaps(shown)).map(((id, _)) => id)).keys()
  DaysBack { at_work: Map.of(people, id => (id, days_at_work(db, id, spells, shown))) }
}

// The first day after this one on which the person is at work. A day that has passed has none.
pub fn DaysBack.after(self, person_id: Text, date: Date, today: Date) -> Date? {
  if date < today { return none }
  (try @at_work.get(person_id)).filter(it => it > date).min()
}

// Those after the period's first day, as far as the first that's beyond it.
fn days_at_work(db: State, person_id: Text, spells: [(Text, Period)], shown: Period) -> List<Date> {
  // Someone whose invitation was withdrawn keeps their absences, but has no working day to find.
  if not db.people.has(person_id) { return [] }
  away = spells.filter(((id, _)) => id == person_id).map(((_, days)) => days)
  var found = List<Date>(), date = shown.first
  loop {
    date = date.plus_days(1) else return found
    if not away.any(days => days.has(date)) and book.works_on(db, person_id, date) {
      found.push(date)
      if date > shown.last { return found }
    }
  }
}
