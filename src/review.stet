// Everyone's requests, which only managers can call for.
import time { Date }
import server/backend { Now, Staff, User }
import ./access
import ./book
import ./outlook { Outlook }
import ./requests { Clash, Summary, clashes_with, summarize }
import ./standing { days_to_decide }
import ./state { State }
import ./team { Team }

pub data Queued {
  summary: Summary,
  blocking_dates: List<Date>,
  short_anyway_dates: List<Date>,
  clashes: List<Clash>,
}

export query waiting_count(manager: Staff, db: State, now: Now) -> Int {
  access.waiting_requests(db, User.of_staff(manager), db.today(now)).size
}

// The requests that need a decision, with the one that starts soonest first.
export query queue(manager: Staff, db: State, now: Now) -> List<Queued> {
  (user, today, team) = (User.of_staff(manager), db.today(now), Team(db))
  waiting = access.waiting_requests(db, user, today)
  waiting.map(((id, saved)) => {
    asked = Outlook(db, saved.person_id, days_to_decide(saved, today))
    effects = asked.effects(team)
    Queued {
      summary: summarize(db, user, id, saved, today),
      blocking_dates: effects.filter(((_, effect)) => effect.blocks()).map(((date, _)) => date),
      short_anyway_dates: effects
        .filter(((_, effect)) => effect is :short_anyway)
        .map(((date, _)) => date),
      clashes: clashes_with(db, team, asked, waiting),
    }
  })
}

// The days of accepted leave, from today on, that are no longer covered. Accepting leave can't
// cause that, but a change to the posts or the people can.
export query broken_dates(_: Staff, db: State, now: Now) -> List<Date> {
  (today, team) = (db.today(now), Team(db))
  var dates = Set<Date>()
  for (_, request) in book.accepted_from(db, today) {
    if db.has_left(request.person_id) { continue }
    dates.extend(book.working_dates(db, request.person_id, request.days))
  }

  days = book.open_days(db, dates.keys().filter(date => date >= today).sorted())
  days.filter(day => not team.is_covered(day.weekday, day.away)).map(day => day.date)
}

pub data YearOfRequests { year: Int, requests: List<Summary> }

// The requests that have a day in a year, which by default is this one.
export query in_year(manager: Staff, db: State, now: Now, chosen: time.Year?) -> YearOfRequests {
  (user, today) = (User.of_staff(manager), db.today(now))
  year = chosen else today.year
  found =
    db.requests.all().to_list().filter(((_, it)) => it.days.first.year <= year <= it.days.last.year)
  YearOfRequests {
    year,
    requests: found.map(((id, saved)) => summarize(db, user, id, saved, today)),
  }
}
