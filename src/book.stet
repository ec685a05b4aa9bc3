// Questions about the leave that's in the book. Nothing here knows who is asking.
import time { Date }
import ../share/period { Period }
import ../share/week { Weekday }
import ./request { Request }
import ./state { State }
import ./team { Team }

// A day when the workplace is open. `away` has the ids of the people on accepted leave.
pub data OpenDay { date: Date, weekday: Weekday, away: List<Text> }

pub fn accepted_from(db: State, date: Date) -> List<Request> {
  db.requests.all_by(it => it.accepted_until).from(date).values()
}

pub fn open_days(db: State, dates: [Date]) -> List<OpenDay> {
  earliest = dates.min() else return []
  accepted = accepted_from(db, earliest)
  dates.filter_map(date => OpenDay {
    date,
    weekday: try db.open_weekday(date),
    away: accepted.filter(it => it.days.has(date)).map(it => it.person_id),
  })
}

// The dates in a period on which this person would be at work.
pub fn working_dates(db: State, person_id: Str, days: Period) -> List<Date> {
  person = db.people.get(person_id) else return []
  days.dates()
    .filter(date => db.open_weekday(date) is some(weekday) and person.workdays.has(weekday))
}

// The first of someone's working days in a period that isn't covered, counting only accepted leave.
pub fn first_short_day(db: State, person_id: Str, days: Period) -> Date? {
  team = Team(db)
  working_days = open_days(db, working_dates(db, person_id, days))
  working_days.first_where(day => not team.is_covered(day.weekday, day.away))?.date
}

// Whether the person has a waiting or accepted request for any of these days, other than
// `except_id`.
pub fn has_asked_for(db: State, person_id: Str, days: Period, except_id: Str) -> Bool {
  theirs = db.requests.all_with_key(it => it.person, person_id).to_list()
  theirs.any(((id, other)) => id != except_id and other.is_live() and other.days.overlaps(days))
}
