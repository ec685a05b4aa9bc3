// Each day's cover and who is away. Everyone may see it, so it never reads a reason.
import time { Date, YearMonth }
import server/backend { Now, User }
import ../share/period { Period }
import ../share/week
import ./absence { Absence }
import ./access
import ./book
import ./cover_spec { is_away, is_day_back }
import ./days_back { DaysBack }
import ./request { Request }
import ./roles { Role }
import ./state { State }
import ./team { Cover, Team }

// Someone who is away, or has asked to be. The ids are given only to those who may open them, so a
// colleague can't tell leave from absence. There's no `back_on` for a past day, or for having
// asked.
pub data Entry { name: Text, is_me: Bool, request_id: Text?, absence_id: Text?, back_on: Date? }

// A past day has no cover, since the posts and ticks may have changed. `needs_me` means that the
// user isn't away that day, and their leave would be refused for it.
pub type DayState = closed(name: Text) | past | open(cover: Cover, needs_me: Bool)

pub data Day { key date: Date, state: DayState, away: List<Entry>, waiting: List<Entry> }
pub data Month { month: YearMonth, today: Date, has_posts: Bool, days: List<Day> }

// The page leaves this year out of its warnings. A device's own clock may be in another.
export query this_year(_: User, db: State, now: Now) -> Int { db.today(now).year }

// An absence usually starts on this day.
export query today(_: User, db: State, now: Now) -> Date { db.today(now) }

// The weekdays of a month, which by default is this one.
export query month(user: User, db: State, now: Now, chosen: YearMonth?) -> Month {
  claim succeeds and every day in result.days {
    every entry in day.away {
      if day.date < db.today(now) {
        entry.back_on is none
      } else {
        says_when_back(entry, db, day.date)
      }
    }
  }

  claim succeeds and every day in result.days {
    every entry in day.waiting { entry.back_on is none }
  }

  // Nobody is called in from their leave or their absence.
  claim succeeds and every day in result.days {
    if day.state is :open(_, true) { not is_away(db, user.id, day.date) }
  }

  (today, team) = (db.today(now), Team(db))
  shown = chosen else today.year_month()
  accepted = book.accepted_from(db, shown.first_day())
  absences = book.absences_from(db, shown.first_day())
  waiting = access.waiting_requests(db, user, today)
  whole_month = Period { first: shown.first_day(), last: shown.last_day() }
  days_back = DaysBack(db, accepted, absences, whole_month)
  dates = whole_month.dates().filter(it => week.weekday_of(it) is not none)
  days = dates.map(date => {
    (on_leave, absent) = (request_ids_on(accepted, date), absence_ids_on(absences, date))
    prove book.is_accepted_from(accepted, db, date) and book.is_absences_from(absences, db, date)
    prove every id: Text {
      (on_leave.has(id) or absent.has(id)) == is_away(db, id, date)
    }

    away = entries(db, user, date, on_leave, absent, id => days_back.after(id, date, today))
    prove every entry in away {
      if date < today { entry.back_on is none } else { says_when_back(entry, db, date) }
    }

    state = state_of(db, team, user, date, today, on_leave.keys() + absent.keys())
    prove if state is :open(_, true) { not is_away(db, user.id, date) }
    Day {
      date,
      state,
      away,
      waiting: entries(db, user, date, request_ids_on(waiting, date), Map(), _ => none),
    }
  })

  Month { month: shown, today, has_posts: db.posts.size() > 0, days }
}

// It has the name of someone who is away on that date, and the day that they're back.
spec fn says_when_back(entry: Entry, db: State, date: Date) -> Bool {
  opaque
  any id: Text {
    db.people.row(id) is some(person)
      and entry.name == person.name
      and is_away(db, id, date)
      and is_day_back(db, id, date, entry.back_on)
  }
}

// These two go by the person's id, since nobody has two of either for one day.
fn request_ids_on(requests: [(Text, Request)], date: Date) -> Map<Text, Text> {
  claim every db: State {
    if book.is_accepted_from(requests, db, date) {
      every id: Text { result.has(id) == cover_spec.is_on_leave(db, id, date) }
    }
  }

  Map.of(requests.filter(((_, it)) => it.days.has(date)), ((id, it)) => (it.person_id, id))
}

fn absence_ids_on(absences: [(Text, Absence)], date: Date) -> Map<Text, Text> {
  claim every db: State {
    if book.is_absences_from(absences, db, date) {
      every id: Text { result.has(id) == cover_spec.is_absent(db, id, date) }
    }
  }

  Map.of(absences.filter(((_, it)) => it.days.has(date)), ((id, it)) => (it.person_id, id))
}

fn state_of(db: State, team: Team, user: User, date: Date, today: Date, away: [Text]) -> DayState {
  claim if result is :open(_, true) { not away.has(user.id) }

  shift = db.open_shift(date) else return :closed(db.closed_days.get(date) else "Weekend")
  if date < today { return :past }
  needs_me = not away.has(user.id) and team.effect_of(user.id, shift, away).blocks()
  :open(team.cover(shift, away), needs_me)
}

// This leaves out anyone who has left, or who wouldn't have been at work that day anyway.
fn entries(
  db: State,
  user: User,
  date: Date,
  request_ids: Map<Text, Text>,
  absence_ids: Map<Text, Text>,
  back_on: fn(Text) -> Date?,
) -> List<Entry> {
  claim if user.role < Role.manager.rank {
    every entry in result {
      entry.is_me or (entry.request_id is none and entry.absence_id is none)
    }
  }

  claim every entry in result {
    any id: Text {
      (request_ids.has(id) or absence_ids.has(id))
        and db.people.row(id) is some(person)
        and entry.name == person.name
        and entry.back_on == back_on(id)
    }
  }

  everyone = Set.of(request_ids.keys() + absence_ids.keys()).keys()
  missed = everyone.filter(id => book.works_on(db, id, date) and not db.has_left(id))

  // Namesakes go by id, or else their order would show which of them is on leave.
  missed.map(id => (db.name_of(id), id)).sorted().map(((name, id)) => Entry {
    name,
    is_me: id == user.id,
    request_id: if access.may_open(user, id) { request_ids.get(id) } else { none },
    absence_id: if access.may_open(user, id) { absence_ids.get(id) } else { none },
    back_on: back_on(id),
  })
}
