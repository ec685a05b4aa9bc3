// What "covered" means, in terms of the saved rows alone. The claims about cover are written in
// these words. Nothing here calls the code that they judge, so one slip can't change both.
import time { Date }
import ../share/period { Period }
import ../share/week { Weekday }
import ./state { Post, State }

pub spec fn posts_on(db: State, weekday: Weekday) -> List<(Text, Post)> {
  db.posts.entries().filter(((_, post)) => post.weekdays.has(weekday))
}

pub spec fn can_take(db: State, person_id: Text, post_id: Text, weekday: Weekday) -> Bool {
  db.people.row(person_id) is some(person)
    and person.post_ids.has(post_id)
    and person.workdays.has(weekday)
    and not person.has_left
}

// A rota has a person's id for each post that's needed, in the posts' order, or none if that post
// is unfilled. Each of them can take that post, and nobody does two jobs.
pub spec fn is_rota(db: State, weekday: Weekday, rota: [Text?]) -> Bool {
  needed = posts_on(db, weekday)
  rota.size == needed.size and every i, place in rota {
    if place is some(person_id) {
      can_take(db, person_id, needed[i].0, weekday) and every other in 0..i { rota[other] != place }
    }
  }
}

pub spec fn filled_posts(rota: [Text?]) -> List<Int> {
  range_list(0, rota.size).filter(i => rota.get(i) is some(some(_)))
}

pub spec fn is_rota_without(db: State, weekday: Weekday, away: [Text], rota: [Text?]) -> Bool {
  is_rota(db, weekday, rota) and every place in rota {
    if place is some(id) { not away.has(id) }
  }
}

pub spec fn can_do_without(db: State, weekday: Weekday, away: [Text]) -> Bool {
  any rota: List<Text?> {
    is_rota_without(db, weekday, away, rota) and not rota.has(none)
  }
}

// No rota without those people fills more posts than this one does.
pub spec fn is_fullest(db: State, weekday: Weekday, away: [Text], rota: [Text?]) -> Bool {
  is_rota_without(db, weekday, away, rota) and every other: List<Text?> {
    if is_rota_without(db, weekday, away, other) {
      filled_posts(other).size <= filled_posts(rota).size
    }
  }
}

pub spec fn falls_on(date: Date, weekday: Weekday) -> Bool {
  date.weekday() == match weekday {
    :monday => 1
    :tuesday => 2
    :wednesday => 3
    :thursday => 4
    :friday => 5
  }
}

pub spec fn is_open(db: State, date: Date) -> Bool {
  date.weekday() <= 5 and db.closed_days.row(date) is none
}

pub spec fn is_working_day(db: State, person_id: Str, date: Date) -> Bool {
  is_open(db, date)
    and db.people.row(person_id) is some(person)
    and any weekday in person.workdays { falls_on(date, weekday) }
}

pub spec fn gives_day_off(db: State, request_id: Text, person_id: Text, date: Date) -> Bool {
  db.requests.row(request_id) is some(request)
    and request.person_id == person_id
    and request.status is :accepted
    and request.days.first <= date <= request.days.last
}

pub spec fn is_on_leave(db: State, person_id: Text, date: Date) -> Bool {
  any request_id: Text { gives_day_off(db, request_id, person_id, date) }
}

pub spec fn is_absent(db: State, person_id: Text, date: Date) -> Bool {
  any absence_id: Text {
    db.absences.row(absence_id) is some(absence)
      and absence.person_id == person_id
      and not absence.is_cancelled
      and absence.days.first <= date <= absence.days.last
  }
}

pub spec fn is_away(db: State, person_id: Text, date: Date) -> Bool {
  is_on_leave(db, person_id, date) or is_absent(db, person_id, date)
}

// There's a rota for that date that fills every post, with nobody in it who is away.
pub spec fn is_covered(db: State, date: Date) -> Bool {
  any weekday: Weekday {
    falls_on(date, weekday) and any rota: List<Text?> {
      is_rota(db, weekday, rota)
        and every place in rota { place is some(id) and not is_away(db, id, date) }
    }
  }
}

// As many posts can be filled on that date without this person as with them. Only other people's
// being away counts, so a rota "with them" may have them in it whatever the book says.
pub spec fn is_spare(db: State, person_id: Text, date: Date) -> Bool {
  every weekday: Weekday {
    every rota: List<Text?> {
      if falls_on(date, weekday) and is_rota(db, weekday, rota) and every place in rota {
        if place is some(id) { id == person_id or not is_away(db, id, date) }
      } {
        any other: List<Text?> {
          is_rota(db, weekday, other)
            and filled_posts(other).size >= filled_posts(rota).size
            and every place in other {
              if place is some(id) { id != person_id and not is_away(db, id, date) }
            }
        }
      }
    }
  }
}

pub spec fn is_spare_throughout(db: State, person_id: Text, days: Period) -> Bool {
  opaque
  every date: Date {
    if days.first <= date <= days.last and is_working_day(db, person_id, date) {
      is_spare(db, person_id, date)
    }
  }
}

// If a request gives someone a working day off that it didn't give them before, they can be spared.
pub spec fn new_leave_is_spared(before: State, after: State) -> Bool {
  every id: Text {
    if after.requests.row(id)?.person_id is some(person_id) {
      every date: Date {
        if gives_day_off(after, id, person_id, date) and is_working_day(after, person_id, date) {
          gives_day_off(before, id, person_id, date) or is_spare(after, person_id, date)
        }
      }
    }
  }
}

// The harm that the rule is there to stop. Whatever is done to the requests, an open day that could
// be covered still can, so only an absence or a change to the posts or the people can make it
// short.
pub proof fn leave_makes_no_day_short(before: State, after: State, date: Date) {
  require new_leave_is_spared(before, after)
  require identical(after.people, before.people) and identical(after.posts, before.posts)
  require identical(after.absences, before.absences)
  claim if is_open(after, date) and is_covered(before, date) { is_covered(after, date) }
}
