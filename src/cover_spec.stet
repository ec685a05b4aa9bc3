// What "covered", "spare" and "back" mean, in terms of the saved rows alone. The claims about cover
// are written in these words. Nothing here calls the code that they judge, so one slip can't change
// both.
import time { Date }
import ../share/period { Period }
import ./person { Person }
import ./shift { Shift }
import ./state { Post, State }

pub spec fn posts_on(db: State, shift: Shift) -> List<(Text, Post)> {
  db.posts.entries().filter(((_, post)) => post.weekdays.has(shift.weekday))
}

// It's in the week of the person's last change by then, or in their first week if there was none.
pub spec fn works(person: Person, shift: Shift) -> Bool {
  changes = match shift.date {
    some(date) => person.week_changes.filter(it => it.first_day <= date)
    none => person.week_changes
  }

  (changes.last()?.workdays else person.first_workdays).has(shift.weekday)
}

pub spec fn can_take(db: State, person_id: Text, post_id: Text, shift: Shift) -> Bool {
  db.people.row(person_id) is some(person)
    and person.post_ids.has(post_id)
    and works(person, shift)
    and not person.has_left
}

// A rota has a person's id for each post that's needed, in the posts' order, or none if that post
// is unfilled. Each of them can take that post, and nobody does two jobs.
pub spec fn is_rota(db: State, shift: Shift, rota: [Text?]) -> Bool {
  needed = posts_on(db, shift)
  rota.size == needed.size and every i, place in rota {
    if place is some(person_id) {
      can_take(db, person_id, needed[i].0, shift) and every other in 0..i { rota[other] != place }
    }
  }
}

pub spec fn filled_posts<T: Exact>(rota: [T?]) -> List<Int> {
  range_list(0, rota.size).filter(i => rota.get(i) is some(some(_)))
}

pub spec fn is_rota_without(db: State, shift: Shift, away: [Text], rota: [Text?]) -> Bool {
  is_rota(db, shift, rota) and every place in rota {
    if place is some(id) { not away.has(id) }
  }
}

pub spec fn can_do_without(db: State, shift: Shift, away: [Text]) -> Bool {
  any rota: List<Text?> {
    is_rota_without(db, shift, away, rota) and not rota.has(none)
  }
}

// No rota without those people fills more posts than this one does.
pub spec fn is_fullest(db: State, shift: Shift, away: [Text], rota: [Text?]) -> Bool {
  is_rota_without(db, shift, away, rota) and every other: List<Text?> {
    if is_rota_without(db, shift, away, other) {
      filled_posts(other).size <= filled_posts(rota).size
    }
  }
}

// The other rota fills each post that this one does, without that person. Anyone that it brings in
// isn't away.
pub spec fn replaces(
  db: State,
  shift: Shift,
  away: [Text],
  person_id: Text,
  rota: [Text?],
  other: [Text?],
) -> Bool {
  is_rota(db, shift, other)
    and (every i in 0..min(rota.size, other.size) { rota[i] is none or other[i] is not none })
    and every place in other {
      if place is some(id) { id != person_id and (rota.has(place) or not away.has(id)) }
    }
}

pub spec fn can_replace(db: State, shift: Shift, away: [Text], person_id: Text) -> Bool {
  opaque
  every rota: List<Text?> {
    if is_rota(db, shift, rota) {
      any other: List<Text?> { replaces(db, shift, away, person_id, rota, other) }
    }
  }
}

// As many posts can be filled without this person as with them, whether or not they're in `away`.
pub spec fn can_spare(db: State, shift: Shift, away: [Text], person_id: Text) -> Bool {
  opaque
  every rota: List<Text?> {
    if is_rota(db, shift, rota) and every place in rota {
      if place is some(id) { id == person_id or not away.has(id) }
    } {
      any other: List<Text?> {
        is_rota_without(db, shift, away, other)
          and not other.has(some(person_id))
          and filled_posts(other).size >= filled_posts(rota).size
      }
    }
  }
}

pub spec fn falls_on(date: Date, shift: Shift) -> Bool {
  shift.date == date
    and date.weekday() == match shift.weekday {
      :monday => 1
      :tuesday => 2
      :wednesday => 3
      :thursday => 4
      :friday => 5
    }
}

pub spec fn is_open(db: State, date: Date) -> Bool {
  date.weekday() <= 5 and db.closed_days.row(date) is none
}

pub spec fn is_working_day(db: State, person_id: Str, date: Date) -> Bool {
  is_open(db, date)
    and db.people.row(person_id) is some(person)
    and any shift: Shift { falls_on(date, shift) and works(person, shift) }
}

// For everyone who stays in the book, a day that has passed is a working day just if it was one.
pub spec fn past_working_days_stay(before: State, after: State, today: Date) -> Bool {
  every id: Text {
    every date: Date {
      if date < today
          and before.people.row(id) is not none
          and after.people.row(id) is not none
          and is_open(before, date) == is_open(after, date) {
        is_working_day(before, id, date) == is_working_day(after, id, date)
      }
    }
  }
}

pub spec fn gives_day_off(db: State, request_id: Text, person_id: Text, date: Date) -> Bool {
  db.requests.row(request_id) is some(request)
    and request.person_id == person_id
    and request.status is :accepted
    and request.days.first <= date <= request.days.last
}

pub spec fn is_on_leave(db: State, person_id: Text, date: Date) -> Bool {
  any request_id: Text { gives_day_off(db, request_id, person_id, date) }
}

pub spec fn is_absent(db: State, person_id: Text, date: Date) -> Bool {
  any absence_id: Text {
    db.absences.row(absence_id) is some(absence)
      and absence.person_id == person_id
      and not absence.is_cancelled
      and absence.days.first <= date <= absence.days.last
  }
}

pub spec fn is_away(db: State, person_id: Text, date: Date) -> Bool {
  is_on_leave(db, person_id, date) or is_absent(db, person_id, date)
}

// There's a rota for that date that fills every post, with nobody in it who is away.
pub spec fn is_covered(db: State, date: Date) -> Bool {
  any shift: Shift {
    falls_on(date, shift) and any rota: List<Text?> {
      is_rota(db, shift, rota)
        and every place in rota { place is some(id) and not is_away(db, id, date) }
    }
  }
}

pub spec fn is_everyone_away(db: State, date: Date, away: [Text]) -> Bool {
  every id: Text { away.has(id) == is_away(db, id, date) }
}

// This is the rule for leave, which judges the requester as if they had no absence.
pub spec fn is_spare(db: State, person_id: Text, date: Date) -> Bool {
  opaque
  any shift: Shift {
    any away: List<Text> {
      falls_on(date, shift)
        and is_everyone_away(db, date, away)
        and can_spare(db, shift, away, person_id)
    }
  }
}

// The person can be taken out of any rota at all, even one that counts on people who are absent
// now.
pub spec fn is_replaceable(db: State, person_id: Text, date: Date) -> Bool {
  opaque
  any shift: Shift {
    any away: List<Text> {
      falls_on(date, shift)
        and is_everyone_away(db, date, away)
        and can_replace(db, shift, away, person_id)
    }
  }
}

pub spec fn is_spare_throughout(db: State, person_id: Text, days: Period) -> Bool {
  opaque
  every date: Date {
    if days.first <= date <= days.last and is_working_day(db, person_id, date) {
      is_spare(db, person_id, date)
    }
  }
}

// If a request gives someone a working day off that it didn't give them before, they can be spared.
pub spec fn new_leave_is_spared(before: State, after: State) -> Bool {
  every id: Text {
    if after.requests.row(id)?.person_id is some(person_id) {
      every date: Date {
        if gives_day_off(after, id, person_id, date) and is_working_day(after, person_id, date) {
          gives_day_off(before, id, person_id, date)
            or (is_spare(after, person_id, date) and is_replaceable(after, person_id, date))
        }
      }
    }
  }
}

pub spec fn is_at_work(db: State, person_id: Text, date: Date) -> Bool {
  is_working_day(db, person_id, date) and not is_away(db, person_id, date)
}

// `back` is the first day after `date` on which the person is at work, or none if there's none.
pub spec fn is_day_back(db: State, person_id: Text, date: Date, back: Date?) -> Bool {
  opaque
  (if back is some(day) { date < day and is_at_work(db, person_id, day) }) and every later: Date {
    if date < later and is_at_work(db, person_id, later) { back is some(day) and day <= later }
  }
}
