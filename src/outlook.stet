// What someone's leave would do to cover.
import time { Date }
import ../share/period { Period }
import ./book { OpenDay }
import ./request { Request }
import ./state { State }
import ./team { Cover, Team }

pub data DayCover { key date: Date, cover: Cover }

// Someone's working days in a period.
pub type Outlook { person_id: Text, days: List<OpenDay> }

pub fn Outlook.new(db: State, person_id: Str, period: Period) -> Outlook {
  Outlook { person_id, days: book.open_days(db, book.working_dates(db, person_id, period)) }
}

// Each day's cover, with this person away.
pub fn Outlook.cover(self, team: Team) -> List<DayCover> {
  @days.map(day => DayCover {
    date: day.date,
    cover: team.cover(day.weekday, day.away + [@person_id]),
  })
}

pub fn Outlook.short_dates(self, team: Team) -> List<Date> {
  @days.filter(day => not can_spare(team, day, [@person_id])).map(day => day.date)
}

// The dates on which either this person or the other could be away, but not both.
pub fn Outlook.clashing_dates(self, team: Team, other: Request) -> List<Date> {
  clashing = @days.filter(day => {
    other.days.has(day.date)
      and not can_spare(team, day, [@person_id, other.person_id])
      and can_spare(team, day, [@person_id])
      and can_spare(team, day, [other.person_id])
  })

  clashing.map(day => day.date)
}

fn can_spare(team: Team, day: OpenDay, person_ids: [Text]) -> Bool {
  team.is_covered(day.weekday, day.away + person_ids)
}
