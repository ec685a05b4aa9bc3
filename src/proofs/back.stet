// What can't change the day that someone is back. `calendar.month` is proved to give that day.
import time { Date }
import ../cover_spec { is_away, is_day_back }
import ../state { State }

spec fn has_same_working_days(one: State, other: State) -> Bool {
  identical(one.people, other.people) and identical(one.closed_days, other.closed_days)
}

// It depends only on which days the person is away, so it can't tell leave from absence.
pub proof fn only_days_away_count(one: State, other: State, person_id: Text, date: Date) {
  require has_same_working_days(one, other)
  require every day: Date {
    is_away(one, person_id, day) == is_away(other, person_id, day)
  }

  claim gives_same_day(one, other, person_id, date)
}

// The two books may differ in any requests that neither has accepted.
pub proof fn only_accepted_requests_count(one: State, other: State, person_id: Text, date: Date) {
  require has_same_working_days(one, other) and identical(one.absences, other.absences)
  require every id: Text {
    if one.requests.row(id)?.status == :accepted or other.requests.row(id)?.status == :accepted {
      one.requests.row(id) == other.requests.row(id)
    }
  }

  claim gives_same_day(one, other, person_id, date)

  only_days_away_count(one, other, person_id, date)
}

spec fn gives_same_day(one: State, other: State, person_id: Text, date: Date) -> Bool {
  every back: Date? {
    every other_back: Date? {
      if is_day_back(one, person_id, date, back)
          and is_day_back(other, person_id, date, other_back) {
        back == other_back
      }
    }
  }
}
