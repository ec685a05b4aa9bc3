// Each day's cover and who is away. Everyone may see it, so it never reads a reason.
import time { Date, YearMonth }
import server/backend { Now, User }
import ../share/week
import ./access
import ./book
import ./request { Request }
import ./state { State }
import ./team { Cover, Team }

// `request_id` is given only to those who may open the request.
pub data Absence { name: Text, is_me: Bool, request_id: Text? }

// A past day has no cover, since the posts and ticks may have changed. `needs_me` means that the
// user's leave would be refused for that day.
pub type DayState = closed(name: Text) | past | open(cover: Cover, needs_me: Bool)

pub data Day { key date: Date, state: DayState, away: List<Absence>, waiting: List<Absence> }
pub data Month { month: YearMonth, today: Date, has_posts: Bool, days: List<Day> }

// The page leaves this year out of its warnings. A device's own clock may be in another.
export query this_year(_: User, db: State, now: Now) -> Int { db.today(now).year }

// The weekdays of a month, which by default is this one.
export query month(user: User, db: State, now: Now, chosen: YearMonth?) -> Month {
  (today, team) = (db.today(now), Team(db))
  shown = chosen else today.year_month()
  accepted = book.accepted_from(db, shown.first_day())
  waiting = access.waiting_requests(db, user, today)
  dates = shown.first_day().through(shown.last_day()).filter(it => week.weekday_of(it) is not none)
  days = dates.map(date => {
    away = accepted.filter(((_, request)) => request.days.has(date))
    asking = waiting.filter(((_, request)) => request.days.has(date))
    Day {
      date,
      state: state_of(db, team, user, date, today, away.map(((_, request)) => request.person_id)),
      away: absences(db, user, date, away),
      waiting: absences(db, user, date, asking),
    }
  })

  Month { month: shown, today, has_posts: db.posts.size() > 0, days }
}

fn state_of(db: State, team: Team, user: User, date: Date, today: Date, away: [Text]) -> DayState {
  weekday = db.open_weekday(date) else return :closed(db.closed_days.get(date) else "Weekend")
  if date < today { return :past }
  needs_me = not away.has(user.id) and team.effect_of(user.id, weekday, away).blocks()
  :open(team.cover(weekday, away), needs_me)
}

// This leaves out anyone who has left, or who wouldn't have been at work that day anyway.
fn absences(db: State, user: User, date: Date, requests: [(Text, Request)]) -> List<Absence> {
  missed = requests.filter(((_, request)) => {
    book.works_on(db, request.person_id, date) and not db.has_left(request.person_id)
  })

  listed = missed.map(((id, request)) => Absence {
    name: db.name_of(request.person_id),
    is_me: request.person_id == user.id,
    request_id: if access.may_open(user, request.person_id) { id } else { none },
  })

  listed.sorted_by(absence => absence.name)
}
