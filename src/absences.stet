// Absences as they're shown to the people who are absent, and to managers.
import calls
import fields
import server/backend { Now, User }
import ../share/period { Period }
import ./absence { Absence, AbsenceEvent, AbsenceStep }
import ./absence_steps { AbsenceVersion }
import ./access
import ./book
import ./reason { Reason }
import ./state { State }

pub data AbsenceSummary {
  version: AbsenceVersion,
  name: Text,
  days: Period,
  working_days: Int,
  reason: Reason,
  is_cancelled: Bool,
}

pub AbsenceSummary is fields.Fields

pub data AbsenceLine { step: AbsenceStep, by_name: Text, at: Moment, days: Period }

pub data AbsenceDetail {
  summary: AbsenceSummary,
  is_mine: Bool,
  may_cancel: Bool,
  may_remove_reason: Bool,
  history: List<AbsenceLine>,
}

export query mine(user: User, db: State) -> List<AbsenceSummary> {
  listed = access.own_absences(db, user).map(((id, saved)) => summarize(db, user, id, saved))
  listed.sorted_by(summary => summary.days.first)
}

export query detail(user: User, db: State, now: Now, id: Text) -> AbsenceDetail {
  saved = access.visible_absence(db, user, id)
  summary = summarize(db, user, id, saved)
  AbsenceDetail {
    summary,
    is_mine: saved.person_id == user.id,
    may_cancel: db.today(now) <= saved.days.first or access.may_take_past_days(user),
    may_remove_reason: access.may_remove_reasons(user) and not summary.reason.is_blank(),
    history: history_of(db, user, id),
  }
}

pub fn summarize(db: State, user: User, id: Str, saved: Absence) -> AbsenceSummary {
  claim if succeeds and db.absence_reasons.row(id) is none { result.reason == "" }

  if not access.may_open(user, saved.person_id) { fail calls.not_found() }
  AbsenceSummary {
    version: AbsenceVersion { id, revision: saved.revision },
    name: db.name_of(saved.person_id),
    days: saved.days,
    working_days: book.working_dates(db, saved.person_id, saved.days).size,
    reason: absence_steps.reason_for(db, user, id),
    is_cancelled: saved.is_cancelled,
  }
}

fn history_of(db: State, user: User, id: Str) -> List<AbsenceLine> {
  db.absence_history.all().under(id).values().filter_map(stored => {
    AbsenceEvent { step, by_id, at, days } = try access.confidential(user, stored)
    AbsenceLine { step, by_name: db.name_of(by_id), at, days }
  })
}
