// What someone's leave would do to cover.
import time { Date }
import ../share/period { Period }
import ./book { OpenDay }
import ./request { Request }
import ./state { State }
import ./team { Cover, Team }

pub data DayCover { key date: Date, cover: Cover }

// Someone's working days in a period, as they'd be with that person away.
pub type Outlook { days: List<OpenDay> }

pub fn Outlook.new(db: State, person_id: Text, period: Period) -> Outlook {
  days = book.open_days(db, book.working_dates(db, person_id, period))
  Outlook { days: days.map(day => OpenDay { ..day, away: day.away + [person_id] }) }
}

pub fn Outlook.cover(self, team: Team) -> List<DayCover> {
  @days.map(day => DayCover { date: day.date, cover: team.cover(day.weekday, day.away) })
}

pub fn Outlook.short_dates(self, team: Team) -> List<Date> {
  @days.filter(day => not team.is_covered(day.weekday, day.away)).map(day => day.date)
}

// The dates that are covered with this leave, but not with the other request's too.
pub fn Outlook.clashing_dates(self, team: Team, other: Request) -> List<Date> {
  @days
    .filter(
      day => other.days.has(day.date) and team.depends_on(other.person_id, day.weekday, day.away)
    )
    .map(day => day.date)
}
