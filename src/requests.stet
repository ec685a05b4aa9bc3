// Requests as they're shown to their requesters and to managers.
import fields
import time { Date }
import server/backend { Now, User }
import ../share/period { Period }
import ./access
import ./book
import ./leave { Version }
import ./outlook { DayCover, Outlook }
import ./reason { Reason }
import ./request { Request, Step }
import ./standing { Action, Standing, standing_of }
import ./state { State }
import ./team { Team }

pub data Summary {
  version: Version,
  name: Text,
  days: Period,
  working_days: Int,
  reason: Reason,
  standing: Standing,
}

pub Summary is fields.Fields

// Another waiting request, which couldn't be accepted as well because of these dates.
pub data Clash { key id: Text, name: Text, dates: List<Date> }

pub data HistoryLine { step: Step, by_name: Text, at: Moment, days: Period, note: Text }

pub data Detail {
  summary: Summary,
  is_mine: Bool,
  actions: List<Action>,
  cover: List<DayCover>,
  clashes: List<Clash>,
  history: List<HistoryLine>,
}

export query mine(user: User, db: State, now: Now) -> List<Summary> {
  today = db.today(now)
  listed = access.own_requests(db, user).map(((id, saved)) => summarize(db, user, id, saved, today))
  listed.sorted_by(summary => summary.days.first)
}

export query detail(user: User, db: State, now: Now, id: Text) -> Detail {
  (today, team) = (db.today(now), Team(db))
  saved = access.visible_request(db, user, id)
  summary = summarize(db, user, id, saved, today)
  in_question = days_in_question(saved.days, summary.standing, today)
    .map(days => Outlook(db, saved.person_id, days))
  rivals = if summary.standing is :waiting { access.waiting_requests(db, user, today) } else { [] }
  Detail {
    summary,
    is_mine: saved.person_id == user.id,
    actions: Action.all.filter(
      it => summary.standing.allows(it) and access.refusal(user, saved, it) is none
    ),
    cover: in_question.map(asked => asked.cover(team)) else [],
    clashes: in_question.map(asked => clashes_with(db, team, asked, rivals)) else [],
    history: history_of(db, user, id),
  }
}

// What cover would be if the user took these days. `id` is the request that they're changing, if
// any.
export query preview(user: User, db: State, now: Now, days: Period, id: Text?) -> List<DayCover> {
  if id is some(changed) { _ = access.visible_request(db, user, changed) }
  leave.check_days(db, user.id, days, id else "", db.today(now))
  Outlook(db, user.id, days).cover(Team(db))
}

pub fn summarize(db: State, user: User, id: Str, saved: Request, today: Date) -> Summary {
  Summary {
    version: Version(db, id, saved, today),
    name: db.name_of(saved.person_id),
    days: saved.days,
    working_days: book.working_dates(db, saved.person_id, saved.days).size,
    reason: leave.reason_for(db, user, id),
    standing: standing_of(db, saved, today),
  }
}

pub fn clashes_with(
  db: State,
  team: Team,
  asked: Outlook,
  rivals: [(Text, Request)],
) -> List<Clash> {
  by_person = asked.clashing_dates(team)
  rivals.filter_map(((id, rival)) => {
    dates = (try by_person.get(rival.person_id)).filter(date => rival.days.has(date))
    if dates.is_empty() { none } else { Clash { id, name: db.name_of(rival.person_id), dates } }
  })
}

// The days of a request whose cover still matters.
fn days_in_question(days: Period, current: Standing, today: Date) -> Period? {
  match current {
    :waiting | :accepted | :returned | :under_way => days.left_on(today)
    else => none
  }
}

fn history_of(db: State, user: User, id: Str) -> List<HistoryLine> {
  db.history.all().under(id).values().filter_map(stored => {
    request.Event { step, by_id, at, days, note } = try access.confidential(user, stored)
    HistoryLine { step, by_name: db.name_of(by_id), at, days, note }
  })
}
