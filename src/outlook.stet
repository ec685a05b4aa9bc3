// What someone's leave would do to cover.
import time { Date }
import ../share/period { Period }
import ./book { OpenDay }
import ./state { State }
import ./team { Cover, Team }

pub data DayCover { key date: Date, cover: Cover }

// Someone's working days in a period.
pub type Outlook { person_id: Text, days: List<OpenDay> }

pub fn Outlook.new(db: State, person_id: Str, period: Period) -> Outlook {
  Outlook { person_id, days: book.open_days(db, book.working_dates(db, person_id, period)) }
}

// Each day's cover, with this person away.
pub fn Outlook.cover(self, team: Team) -> List<DayCover> {
  @days.map(day => DayCover {
    date: day.date,
    cover: team.cover(day.weekday, day.away + [@person_id]),
  })
}

pub fn Outlook.short_dates(self, team: Team) -> List<Date> {
  short = @days.filter(day => not team.is_covered(day.weekday, day.away + [@person_id]))
  short.map(day => day.date)
}

// By a colleague's id, the dates on which either they or this person could be away, but not both.
// Finding everyone at once saves a search for each pair of requests.
pub fn Outlook.clashing_dates(self, team: Team) -> Map<Text, List<Date>> {
  var dates = Map<Text, List<Date>>()
  for day in @days {
    needed = team.indispensable(day.weekday, day.away + [@person_id]) else continue
    if needed.is_empty() { continue }
    needed_anyway = team.indispensable(day.weekday, day.away)
      else panic("one more person at work can't make a day short")
    for id in needed {
      if not needed_anyway.has(id) { dates.get_or_insert(id, []).push(day.date) }
    }
  }

  dates
}
