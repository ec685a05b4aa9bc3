// Questions about the leave that's in the book. Nothing here knows who is asking.
import time { Date }
import ../share/period { Period }
import ../share/week { Weekday }
import ./request { Request }
import ./state { State }
import ./team { Team }

// A day when the workplace is open. `away` has the ids of the people on accepted leave.
pub data OpenDay { date: Date, weekday: Weekday, away: List<Text> }

pub fn accepted_from(db: State, date: Date) -> List<(Text, Request)> {
  db.requests.all_by(it => it.accepted_until).from(date).to_list()
}

pub fn open_days(db: State, dates: [Date]) -> List<OpenDay> {
  earliest = dates.min() else return []
  accepted = accepted_from(db, earliest).map(((_, request)) => request)
  dates.filter_map(date => OpenDay {
    date,
    weekday: try db.open_weekday(date),
    away: accepted.filter(it => it.days.has(date)).map(it => it.person_id),
  })
}

// Whether this person would be at work on a date, if they had no leave.
pub fn works_on(db: State, person_id: Str, date: Date) -> Bool {
  weekday = db.open_weekday(date) else return false
  db.people.read(person_id, person => person.workdays.has(weekday)) == true
}

pub fn working_dates(db: State, person_id: Str, days: Period) -> List<Date> {
  days.dates().filter(date => works_on(db, person_id, date))
}

// The first of someone's working days in a period that isn't covered, counting only accepted leave.
pub fn first_short_day(db: State, person_id: Str, days: Period) -> Date? {
  team = Team(db)
  working_days = open_days(db, working_dates(db, person_id, days))
  working_days.first_where(day => not team.is_covered(day.weekday, day.away))?.date
}

// Whether the person has a waiting or accepted request for any of these days, other than
// `except_id`.
pub fn has_asked_for(db: State, person_id: Str, days: Period, except_id: Str) -> Bool {
  theirs = db.requests.all_with_key(it => it.person, person_id).to_list()
  theirs.any(((id, other)) => id != except_id and other.is_live() and other.days.overlaps(days))
}
