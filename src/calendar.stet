// Each day's cover and who is away. Everyone may see it, so it never reads a reason.
import time { Date, YearMonth }
import server/backend { Now, User }
import ../share/period { Period }
import ../share/week
import ./access
import ./book
import ./cover_spec { is_away, is_day_back }
import ./days_back { DaysBack }
import ./roles { Role }
import ./spells { Source, Spell, are_spells_from, has_spell }
import ./state { State }
import ./team { Cover, Team }

// Someone who is away, or has asked to be. The ids are given only to those who may open them, so a
// colleague can't tell leave from absence. There's no `back_on` for a past day, or for having
// asked.
pub data Entry { name: Text, is_me: Bool, request_id: Text?, absence_id: Text?, back_on: Date? }

// A past day has no cover, since the posts and ticks may have changed. `needs_me` means that the
// user isn't away that day, and their leave would be refused for it.
pub type DayState = closed(name: Text) | past | open(cover: Cover, needs_me: Bool)

pub data Day { key date: Date, state: DayState, away: List<Entry>, waiting: List<Entry> }
pub data Month { month: YearMonth, today: Date, has_posts: Bool, days: List<Day> }

// The page leaves this year out of its warnings. A device's own clock may be in another.
export query this_year(_: User, db: State, now: Now) -> Int { db.today(now).year }

// An absence usually starts on this day.
export query today(_: User, db: State, now: Now) -> Date { db.today(now) }

// The weekdays of a month, which by default is this one.
export query month(user: User, db: State, now: Now, chosen: YearMonth?) -> Month {
  claim succeeds and every day in result.days {
    every entry in day.away {
      if day.date < db.today(now) {
        entry.back_on is none
      } else {
        says_when_back(entry, db, day.date)
      }
    }
  }

  claim succeeds and every day in result.days {
    every entry in day.waiting { entry.back_on is none }
  }

  // Nobody is called in from their leave or their absence.
  claim succeeds and every day in result.days {
    if day.state is :open(_, true) { not is_away(db, user.id, day.date) }
  }

  (today, team) = (db.today(now), Team(db))
  shown = chosen else today.year_month()
  whole_month = Period { first: shown.first_day(), last: shown.last_day() }
  away = spells.away_from(db, whole_month.first)
  asked = access.waiting_requests(db, user, today).map(((id, it)) => spells.of_request(id, it))
  days_back = DaysBack(db, away, whole_month)
  days = whole_month.dates().filter(it => week.weekday_of(it) is not none).map(date => Day {
    date,
    state: state_of(db, team, user, date, today, spells.people_on(away, date)),
    away: away_entries(db, user, away, days_back, date, today),
    waiting: entries(db, user, asked, date).map(((_, entry)) => entry),
  })

  Month { month: shown, today, has_posts: db.posts.size() > 0, days }
}

spec fn links_only_to_own(entry: Entry) -> Bool {
  entry.is_me or (entry.request_id is none and entry.absence_id is none)
}

// It has the name of someone who is away on that date, and the day that they're back.
spec fn says_when_back(entry: Entry, db: State, date: Date) -> Bool {
  opaque
  any id: Text {
    db.people.row(id) is some(person)
      and entry.name == person.name
      and is_away(db, id, date)
      and is_day_back(db, id, date, entry.back_on)
  }
}

fn state_of(db: State, team: Team, user: User, date: Date, today: Date, away: [Text]) -> DayState {
  claim if result is :open(_, true) { not away.has(user.id) }

  shift = db.open_shift(date) else return :closed(db.closed_days.get(date) else "Weekend")
  if date < today { return :past }
  needs_me = not away.has(user.id) and team.effect_of(user.id, shift, away).blocks()
  :open(team.cover(shift, away), needs_me)
}

fn away_entries(
  db: State,
  user: User,
  away: [Spell],
  days_back: DaysBack,
  date: Date,
  today: Date,
) -> List<Entry> {
  claim if user.role < Role.manager.rank {
    every entry in result { links_only_to_own(entry) }
  }

  claim every shown: Period {
    if are_spells_from(away, db, shown.first) and days_back.is_from(db, shown) and shown.has(date) {
      every entry in result {
        if date < today { entry.back_on is none } else { says_when_back(entry, db, date) }
      }
    }
  }

  entries(db, user, away, date)
    .map(((id, entry)) => Entry { ..entry, back_on: days_back.after(id, date, today) })
}

// The people who have one of these spells on a date, each with their id. This leaves out anyone who
// has left, or who wouldn't have been at work that day anyway.
fn entries(db: State, user: User, listed: [Spell], date: Date) -> List<(Text, Entry)> {
  claim if user.role < Role.manager.rank {
    every (_, entry) in result { links_only_to_own(entry) }
  }

  claim every (id, entry) in result {
    has_spell(listed, id, date)
      and db.people.row(id) is some(person)
      and entry.name == person.name
      and entry.back_on is none
  }

  everyone = Set.of(spells.people_on(listed, date)).keys()
  missed = everyone.filter(id => book.works_on(db, id, date) and not db.has_left(id))
  (request_ids, absence_ids) = (ids_on(listed, :request, date), ids_on(listed, :absence, date))

  // Namesakes go by id, or else their order would show which of them is on leave.
  missed.map(id => (db.name_of(id), id)).sorted().map(((name, id)) => {
    entry = Entry {
      name,
      is_me: id == user.id,
      request_id: if access.may_open(user, id) { request_ids.get(id) } else { none },
      absence_id: if access.may_open(user, id) { absence_ids.get(id) } else { none },
      back_on: none,
    }

    (id, entry)
  })
}

// This goes by the person's id, since nobody has two requests for one day, or two absences.
fn ids_on(listed: [Spell], source: Source, date: Date) -> Map<Text, Text> {
  found = listed.filter(it => it.source == source and it.days.has(date))
  Map.of(found, it => (it.person_id, it.id))
}
