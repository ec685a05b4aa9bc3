// What someone's leave would do to cover.
import time { Date }
import ../share/period { Period }
import ./book { OpenDay }
import ./state { State }
import ./team { Cover, Effect, Team }

// A day that's short, but doesn't block the leave, is short anyway.
pub data DayCover { key date: Date, cover: Cover, blocks: Bool }

// Someone's working days in a period.
pub type Outlook { person_id: Text, days: List<OpenDay> }

pub fn Outlook.new(db: State, person_id: Str, period: Period) -> Outlook {
  Outlook { person_id, days: book.open_days(db, book.working_dates(db, person_id, period)) }
}

// Each day's cover, with this person away.
pub fn Outlook.cover(self, team: Team) -> List<DayCover> {
  @days.map(day => {
    cover = team.cover(day.shift, day.away + [@person_id])
    blocks = cover is :short(_, _) and team.effect_of(@person_id, day.shift, day.away).blocks()
    DayCover { date: day.date, cover, blocks }
  })
}

pub fn Outlook.effects(self, team: Team) -> List<(Date, Effect)> {
  @days.map(day => (day.date, team.effect_of(@person_id, day.shift, day.away)))
}

// By a colleague's id, the dates on which either they or this person could be away, but not both.
// Those are the colleagues who are needed only once this person is away, and there are none if this
// person is needed anyway, or is absent. Finding everyone at once saves a search for each pair of
// requests.
pub fn Outlook.clashing_dates(self, team: Team) -> Map<Text, List<Date>> {
  var dates = Map<Text, List<Date>>()
  for day in @days {
    needed = team.indispensable(day.shift, day.away + [@person_id])
    if needed.is_empty() { continue }
    needed_anyway = team.indispensable(day.shift, day.away)
    for id in needed {
      if not needed_anyway.has(id) { dates.get_or_insert(id, []).push(day.date) }
    }
  }

  dates
}
