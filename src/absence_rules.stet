// The rules about absences, which are part of `State.rules`.
import time { Date }
import server/saved_state { Tx }
import ./absence { Absence, AbsenceStep }
import ./book
import ./state { State }

pub fn keep(before: State, after: State, edit tx: Tx, is_manager: Bool, today: Date) {
  kept_own = tx.keeps_rule(
    "only the person or a manager records or changes an absence",
    is_manager or only_own(before, after, tx.user_id),
  )
  proved require kept_own

  kept_records = tx.keeps_rule(
    "an absence stays on record, and only loses its reason, or is moved or cancelled while it stands",
    stay_on_record(before, after),
  )
  proved require kept_records

  kept_past_days = tx.keeps_rule(
    "only a manager takes away a day of absence that has passed",
    is_manager or past_days_stay(before, after, today),
  )
  proved require kept_past_days

  kept_revisions = tx.keeps_rule(
    "each edit of an absence is a new revision, with a line in its history",
    edits_are_revisions(before, after),
  )
  proved require kept_revisions

  kept_secrets = tx.keeps_rule(
    "an absence's reason and history belong to whoever is absent",
    secrets_are_the_persons(before, after),
  )
  proved require kept_secrets

  kept_reasons = tx.keeps_rule(
    "only a manager removes an absence's reason, and it's never given another",
    reasons_only_go(before, after, is_manager),
  )
  proved require kept_reasons
}

// The step that a change to an absence amounts to, or none if there's no such step. This goes by
// the rows, and not by what its history says.
pub fn step_taken(before: State, after: State, id: Str) -> AbsenceStep? {
  absence = try after.absences.get(id)
  earlier = before.absences.get(id) else return :recorded
  loses_reason = before.absence_reasons.has(id) and not after.absence_reasons.has(id)
  if loses_reason and absence == Absence { ..earlier, revision: earlier.revision + 1 } {
    return :reason_removed
  }

  is_the_same = absence.person_id == earlier.person_id and absence.days.first == earlier.days.first
  if earlier.is_cancelled or not is_the_same { return none }
  if absence.is_cancelled { :cancelled } else { :moved }
}

fn only_own(before: State, after: State, user_id: Str) -> Bool {
  after.absences.all_changes(before.absences, (_, _, saved) => saved?.person_id == user_id)
}

fn stay_on_record(before: State, after: State) -> Bool {
  after.absences.all_changes(
    before.absences,
    (id, _, _) => step_taken(before, after, id) is not none,
  ) and after.absence_history.all_old_rows(before.absence_history, _ => false)
}

fn past_days_stay(before: State, after: State, today: Date) -> Bool {
  after.absences.all_changes(before.absences, (_, was, saved) => {
    earlier = was else return true
    if today <= earlier.days.first { return true }
    absence = saved else return false
    reaches_yesterday = time.days_between(absence.days.last, today) <= 1
    not absence.is_cancelled and (absence.days.last >= earlier.days.last or reaches_yesterday)
  })
}

// A step names the revision that was seen, which only helps if every edit makes a new one.
fn edits_are_revisions(before: State, after: State) -> Bool {
  after.absences.all_changes(before.absences, (id, was, saved) => {
    absence = saved else return false
    absence.revision > (was?.revision else 0) and after.absence_history.has((id, absence.revision))
  })
}

// If a reason belonged to the manager who wrote it, they could still read it once they were
// demoted.
fn secrets_are_the_persons(before: State, after: State) -> Bool {
  after.absence_reasons.all_changes(
    before.absence_reasons,
    (id, _, saved) => saved is none or saved?.owner == after.absences.get(id)?.person_id,
  )
    and after.absence_history.all_changes(
      before.absence_history,
      ((id, _), _, saved) => saved?.owner == after.absences.get(id)?.person_id,
    )
}

fn reasons_only_go(before: State, after: State, is_manager: Bool) -> Bool {
  after.absence_reasons.all_changes(before.absence_reasons, (id, was, saved) => {
    step = step_taken(before, after, id)
    if saved is none {
      is_manager and step == :reason_removed
    } else {
      was is none and step == :recorded
    }
  })
}

// ## No day twice

pub fn no_day_recorded_twice(before: State, after: State) -> Bool {
  after.absences.all_changes(before.absences, (id, _, saved) => {
    absence = saved else return true
    absence.is_cancelled or not book.has_absence_in(after, absence.person_id, absence.days, id)
  })
}

// No two of a person's absences that stand have a day in common.
pub spec fn has_no_day_twice(db: State) -> Bool {
  every id: Text {
    every other_id: Text {
      if id != other_id
          and db.absences.row(id) is some(one)
          and db.absences.row(other_id) is some(other) {
        one.person_id != other.person_id
          or one.is_cancelled
          or other.is_cancelled
          or one.days.last < other.days.first
          or other.days.last < one.days.first
      }
    }
  }
}

pub proof fn new_book_has_no_day_twice() { claim has_no_day_twice(State {}) }
