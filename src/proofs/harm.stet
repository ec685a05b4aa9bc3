// The harm that the rule for leave is there to stop. `State.rules` proves `new_leave_is_spared` of
// every mutation, and this says what follows from it.
import time { Date }
import ../cover_spec {
  can_replace, falls_on, filled_posts, gives_day_off, is_absent, is_away, is_covered,
  is_everyone_away, is_on_leave, is_open, is_replaceable, is_rota, is_working_day,
  new_leave_is_spared, replaces,
}
import ../shift { Shift }
import ../state { State }
import ./rotas

spec fn is_only_new_leave(before: State, after: State) -> Bool {
  new_leave_is_spared(before, after)
    and identical(after.people, before.people)
    and identical(after.posts, before.posts)
}

// `later` has the absences as they turn out, once any of them have been shortened or cancelled.
spec fn has_no_new_absence(db: State, later: State, date: Date) -> Bool {
  every id: Text { is_absent(db, id, date) or not is_absent(later, id, date) }
}

// Nobody in the rota is on leave in `db`, or absent in `later`.
spec fn is_workable(db: State, later: State, date: Date, shift: Shift, rota: [Text?]) -> Bool {
  is_rota(db, shift, rota) and every place in rota {
    if place is some(id) {
      not is_on_leave(db, id, date) and not is_absent(later, id, date)
    }
  }
}

spec fn fills_all_of(other: [Text?], rota: [Text?]) -> Bool {
  other.size == rota.size and every i in 0..rota.size { rota[i] is none or other[i] is not none }
}

// Whatever is done to the requests, the posts that could be filled together on an open day still
// can be, however the absences turn out.
pub proof fn leave_unfills_no_post(
  before: State,
  after: State,
  later: State,
  date: Date,
  shift: Shift,
  rota: [Text?],
) {
  require is_only_new_leave(before, after) and has_no_new_absence(after, later, date)
  require is_open(after, date) and falls_on(date, shift)
  require is_workable(before, later, date, shift, rota)
  claim any other: List<Text?> {
    is_workable(after, later, date, shift, other) and fills_all_of(other, rota)
  }

  prove is_rota(after, shift, rota)
  prove every i in 0..rota.size {
    if rota[i] is some(id) and is_on_leave(after, id, date) { is_replaceable(after, id, date) }
  } by {
    if rota[i] is some(id) { prove is_working_day(after, id, date) }
  }

  replace_each(after, later, date, shift, rota, rota)
}

// So a day that's covered stays covered.
pub proof fn leave_makes_no_day_short(before: State, after: State, date: Date) {
  require is_only_new_leave(before, after) and identical(after.absences, before.absences)
  claim if is_open(after, date) and is_covered(before, date) { is_covered(after, date) }

  prove every shift: Shift {
    every rota: List<Text?> {
      if is_open(after, date)
          and falls_on(date, shift)
          and is_rota(before, shift, rota)
          and every place in rota { place is some(id) and not is_away(before, id, date) } {
        is_covered(after, date)
      }
    }
  } by {
    leave_unfills_no_post(before, after, after, date, shift, rota)
  }
}

// Takes out of a rota each of the `suspects` who is on leave, one at a time.
proof fn replace_each(
  db: State,
  later: State,
  date: Date,
  shift: Shift,
  rota: [Text?],
  suspects: [Text?],
) {
  decreases suspects.size
  require has_no_new_absence(db, later, date) and falls_on(date, shift) and is_rota(db, shift, rota)
  require every place in rota {
    if place is some(id) {
      not is_absent(later, id, date)
        and (not is_on_leave(db, id, date)
          or (suspects.has(place) and is_replaceable(db, id, date)))
    }
  }

  claim any other: List<Text?> {
    is_workable(db, later, date, shift, other) and fills_all_of(other, rota)
  }

  if suspects.is_empty() {
    prove is_workable(db, later, date, shift, rota) and fills_all_of(rota, rota)
  } else if suspects[0] is some(id) and is_replaceable(db, id, date) {
    replace_one(db, date, shift, id, rota)
    prove every next: List<Text?> {
      if is_replacement(db, date, shift, id, rota, next) {
        any other: List<Text?> {
          is_workable(db, later, date, shift, other) and fills_all_of(other, rota)
        }
      }
    } by {
      replace_each(db, later, date, shift, next, suspects[1..])
    }
  } else {
    replace_each(db, later, date, shift, rota, suspects[1..])
  }
}

spec fn is_replacement(
  db: State,
  date: Date,
  shift: Shift,
  person_id: Text,
  rota: [Text?],
  other: [Text?],
) -> Bool {
  is_rota(db, shift, other) and fills_all_of(other, rota) and every place in other {
    if place is some(id) {
      id != person_id and (rota.has(place) or not is_away(db, id, date))
    }
  }
}

proof fn replace_one(db: State, date: Date, shift: Shift, person_id: Text, rota: [Text?]) {
  require is_replaceable(db, person_id, date) and falls_on(date, shift) and is_rota(db, shift, rota)
  claim any other: List<Text?> { is_replacement(db, date, shift, person_id, rota, other) }

  prove any away: List<Text> {
    is_everyone_away(db, date, away) and can_replace(db, shift, away, person_id)
  }

  prove every away: List<Text> {
    every other: List<Text?> {
      if is_everyone_away(db, date, away) and replaces(db, shift, away, person_id, rota, other) {
        is_replacement(db, date, shift, person_id, rota, other)
      }
    }
  }
}
