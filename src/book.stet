// Questions about the leave and the absences that are in the book. Nothing here knows who is
// asking.
import time { Date }
import ../share/period { Period }
import ./cover_spec { falls_on, is_away, is_open, is_spare, is_spare_throughout, is_working_day }
import ./shift { Shift }
import ./spells
import ./state { State }
import ./team { Effect, Team }

// A day when the workplace is open. `away` has the ids of the people who are on accepted leave
// or absent, and doesn't say which.
pub data OpenDay { date: Date, shift: Shift, away: List<Text> }

// It has the date's own shift, and just the people who are away then.
pub spec fn OpenDay.is_from(self, db: State) -> Bool {
  falls_on(@date, @shift) and every id: Text { @away.has(id) == is_away(db, id, @date) }
}

pub fn open_days(db: State, dates: [Date]) -> List<OpenDay> {
  claim every day in result { day.is_from(db) }
  claim every day in result { dates.has(day.date) and is_open(db, day.date) }
  claim every date in dates {
    if is_open(db, date) {
      any day in result { day.date == date }
    }
  }

  earliest = dates.min() else return []
  away = spells.away_from(db, earliest)
  dates.filter_map(date => OpenDay {
    date,
    shift: try db.open_shift(date),
    away: spells.people_on(away, date),
  })
}

// Whether this person would be at work on a date, if they weren't away.
pub fn works_on(db: State, person_id: Str, date: Date) -> Bool {
  claim result == is_working_day(db, person_id, date)

  shift = db.open_shift(date) else return false
  db.people.read(person_id, person => person.works(shift)) == true
}

pub fn working_dates(db: State, person_id: Str, days: Period) -> List<Date> {
  claim every date: Date {
    result.has(date) == (days.first <= date <= days.last and is_working_day(db, person_id, date))
  }

  days.dates().filter(date => works_on(db, person_id, date))
}

// Those of these dates that are open, and not covered.
pub fn short_dates(db: State, dates: [Date]) -> List<Date> {
  claim every date: Date {
    result.has(date)
      == (dates.has(date) and is_open(db, date) and not cover_spec.is_covered(db, date))
  }

  team = Team(db)
  days = open_days(db, dates)
  prove every day in days {
    cover_spec.is_covered(db, day.date) == cover_spec.can_do_without(db, day.shift, day.away)
  } by {
    open_day_decides_cover(db, day)
  }

  days.filter(day => not team.is_covered(day.shift, day.away)).map(day => day.date)
}

// The first of someone's working days in a period on which fewer posts can be filled without them.
pub fn first_blocked_day(db: State, person_id: Str, days: Period) -> (Date, Effect)? {
  claim if result is none { is_spare_throughout(db, person_id, days) }
  claim if result is none {
    every date: Date {
      if days.first <= date <= days.last and is_working_day(db, person_id, date) {
        cover_spec.is_replaceable(db, person_id, date)
      }
    }
  }

  claim if result is some((date, _)) {
    days.first <= date <= days.last
      and is_working_day(db, person_id, date)
      and not is_spare(db, person_id, date)
  }

  team = Team(db)
  working_days = open_days(db, working_dates(db, person_id, days))
  for at, day in working_days {
    invariant every earlier in working_days[..at] {
      is_spare(db, person_id, earlier.date)
        and cover_spec.is_replaceable(db, person_id, earlier.date)
    }

    effect = team.effect_of(person_id, day.shift, day.away)
    proof open_day_decides_leave(db, person_id, day)
    if effect.blocks() { return (day.date, effect) }
  }

  none
}

proof fn open_day_decides_leave(db: State, person_id: Text, day: OpenDay) {
  require day.is_from(db)
  claim is_spare(db, person_id, day.date)
    == cover_spec.can_spare(db, day.shift, day.away, person_id)
  claim if cover_spec.can_replace(db, day.shift, day.away, person_id) {
    cover_spec.is_replaceable(db, person_id, day.date)
  }

  prove cover_spec.is_everyone_away(db, day.date, day.away)
}

proof fn open_day_decides_cover(db: State, day: OpenDay) {
  require day.is_from(db)
  claim cover_spec.is_covered(db, day.date) == cover_spec.can_do_without(db, day.shift, day.away)
}

// Whether the person has a waiting or accepted request for any of these days, other than
// `except_id`.
pub fn has_asked_for(db: State, person_id: Str, days: Period, except_id: Str) -> Bool {
  claim result == any id: Text {
    id != except_id
      and db.requests.row(id) is some(other)
      and other.person_id == person_id
      and other.status is :waiting | :accepted
      and other.days.first <= days.last
      and days.first <= other.days.last
  }

  theirs = db.requests.all_with_key(it => it.person, person_id).to_list()
  theirs.any(((id, other)) => id != except_id and other.is_live() and other.days.overlaps(days))
}

// Whether the person is absent on any of these days, other than by `except_id`.
pub fn has_absence_in(db: State, person_id: Str, days: Period, except_id: Str) -> Bool {
  claim result == any id: Text {
    id != except_id
      and db.absences.row(id) is some(other)
      and other.person_id == person_id
      and not other.is_cancelled
      and other.days.first <= days.last
      and days.first <= other.days.last
  }

  theirs = db.absences.all_with_key(it => it.person, person_id).to_list()
  theirs.any(
    ((id, other)) => id != except_id and not other.is_cancelled and other.days.overlaps(days)
  )
}
