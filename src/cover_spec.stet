// What "covered" means, in terms of the saved rows alone. The claims about cover are written in
// these words. Nothing here calls the code that they judge, so one slip can't change both.
import time { Date }
import ../share/period { Period }
import ../share/week { Weekday }
import ./state { Post, State }

pub spec fn posts_on(db: State, weekday: Weekday) -> List<(Text, Post)> {
  db.posts.entries().filter(((_, post)) => post.weekdays.has(weekday))
}

pub spec fn can_take(db: State, person_id: Text, post_id: Text, weekday: Weekday) -> Bool {
  db.people.row(person_id) is some(person)
    and person.post_ids.has(post_id)
    and person.workdays.has(weekday)
    and not person.has_left
}

// A rota has a person's id for each post that's needed, in the posts' order. Each of them can take
// that post, and nobody does two jobs.
pub spec fn is_rota(db: State, weekday: Weekday, rota: [Text]) -> Bool {
  needed = posts_on(db, weekday)
  rota.size == needed.size
    and rota.all_distinct(id => id)
    and every i, person_id in rota { can_take(db, person_id, needed[i].0, weekday) }
}

pub spec fn can_do_without(db: State, weekday: Weekday, away: [Text]) -> Bool {
  any rota: List<Text> {
    is_rota(db, weekday, rota) and every id in rota { not away.has(id) }
  }
}

pub spec fn falls_on(date: Date, weekday: Weekday) -> Bool {
  date.weekday() == match weekday {
    :monday => 1
    :tuesday => 2
    :wednesday => 3
    :thursday => 4
    :friday => 5
  }
}

pub spec fn is_open(db: State, date: Date) -> Bool {
  date.weekday() <= 5 and db.closed_days.row(date) is none
}

pub spec fn is_working_day(db: State, person_id: Str, date: Date) -> Bool {
  is_open(db, date)
    and db.people.row(person_id) is some(person)
    and any weekday in person.workdays { falls_on(date, weekday) }
}

pub spec fn is_on_leave(db: State, person_id: Text, date: Date) -> Bool {
  any id: Text {
    db.requests.row(id) is some(request)
      and request.person_id == person_id
      and request.status is :accepted
      and request.days.first <= date <= request.days.last
  }
}

// There's a rota for that date with nobody in it who is on accepted leave.
pub spec fn is_covered(db: State, date: Date) -> Bool {
  any weekday: Weekday {
    falls_on(date, weekday) and any rota: List<Text> {
      is_rota(db, weekday, rota) and every id in rota { not is_on_leave(db, id, date) }
    }
  }
}

pub spec fn is_covered_throughout(db: State, person_id: Str, days: Period) -> Bool {
  every date: Date {
    if days.first <= date <= days.last and is_working_day(db, person_id, date) {
      is_covered(db, date)
    }
  }
}
