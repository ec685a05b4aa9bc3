// Everyone's requests and absences, which only managers can call for.
import time { Date }
import server/backend { Now, Staff, User }
import ./absences { AbsenceSummary }
import ./access
import ./book
import ./outlook { Outlook }
import ./requests { Clash, Summary, clashes_with, summarize }
import ./spells
import ./standing { days_to_decide }
import ./state { State }
import ./team { Team }

pub data Queued {
  summary: Summary,
  blocking_dates: List<Date>,
  short_anyway_dates: List<Date>,
  clashes: List<Clash>,
}

export query waiting_count(manager: Staff, db: State, now: Now) -> Int {
  access.waiting_requests(db, User.of_staff(manager), db.today(now)).size
}

// The requests that need a decision, with the one that starts soonest first.
export query queue(manager: Staff, db: State, now: Now) -> List<Queued> {
  (user, today, team) = (User.of_staff(manager), db.today(now), Team(db))
  waiting = access.waiting_requests(db, user, today)
  waiting.map(((id, saved)) => {
    asked = Outlook(db, saved.person_id, days_to_decide(saved, today))
    effects = asked.effects(team)
    Queued {
      summary: summarize(db, user, id, saved, today),
      blocking_dates: effects.filter(((_, effect)) => effect.blocks()).map(((date, _)) => date),
      short_anyway_dates: effects
        .filter(((_, effect)) => effect is :short_anyway)
        .map(((date, _)) => date),
      clashes: clashes_with(db, team, asked, waiting),
    }
  })
}

// The short days, from today on, on which someone who would be working is on leave or absent.
export query broken_dates(_: Staff, db: State, now: Now) -> List<Date> {
  today = db.today(now)
  var dates = Set<Date>()
  for spell in spells.away_from(db, today) {
    if db.has_left(spell.person_id) { continue }
    dates.extend(book.working_dates(db, spell.person_id, spell.days))
  }

  book.short_dates(db, dates.keys().filter(date => date >= today).sorted())
}

pub data YearOfRequests { year: Int, requests: List<Summary> }

// The requests that have a day in a year, which by default is this one.
export query in_year(manager: Staff, db: State, now: Now, chosen: time.Year?) -> YearOfRequests {
  (user, today) = (User.of_staff(manager), db.today(now))
  year = chosen else today.year
  found =
    db.requests.all().to_list().filter(((_, it)) => it.days.first.year <= year <= it.days.last.year)
  YearOfRequests {
    year,
    requests: found.map(((id, saved)) => summarize(db, user, id, saved, today)),
  }
}

pub data YearOfAbsences { year: Int, absences: List<AbsenceSummary> }

// The same for absences, including those that were cancelled.
export query absences_in_year(
  manager: Staff,
  db: State,
  now: Now,
  chosen: time.Year?,
) -> YearOfAbsences {
  (user, year) = (User.of_staff(manager), chosen else db.today(now).year)
  found =
    db.absences.all().to_list().filter(((_, it)) => it.days.first.year <= year <= it.days.last.year)
  YearOfAbsences {
    year,
    absences: found.map(((id, saved)) => absences.summarize(db, user, id, saved)),
  }
}
