// The tests behind those of `State.rules` that are about absences.
import time { Date }
import ./absence { Absence }
import ./book
import ./rules
import ./state { State }

pub fn only_own(before: State, after: State, user_id: Str) -> Bool {
  after.absences.all_changes(before.absences, (_, _, saved) => saved?.person_id == user_id)
}

// An absence that stands can have another last day or be cancelled, and any can lose its reason.
pub fn stay_on_record(before: State, after: State) -> Bool {
  after.absences.all_changes(before.absences, (id, was, saved) => {
    earlier = was else return true
    absence = saved else return false
    (not earlier.is_cancelled or only_loses_reason(before, after, id))
      and absence.person_id == earlier.person_id
      and absence.days.first == earlier.days.first
  })
    and after.absence_reasons.all_changes(
      before.absence_reasons,
      (_, was, saved) => was is none or saved is none,
    )
    and after.absence_history.all_old_rows(before.absence_history, _ => false)
}

// Its reason goes, in a new revision that's otherwise the same.
fn only_loses_reason(before: State, after: State, id: Str) -> Bool {
  before.absence_reasons.has(id)
    and not after.absence_reasons.has(id)
    and before.absences.get(id) is some(earlier)
    and after.absences.get(id) == Absence { ..earlier, revision: earlier.revision + 1 }
}

pub fn reasons_only_go(before: State, after: State, is_manager: Bool) -> Bool {
  after.absence_reasons.all_changes(before.absence_reasons, (id, _, saved) => {
    if saved is none {
      is_manager and only_loses_reason(before, after, id)
    } else {
      not before.absences.has(id)
    }
  })
}

pub fn past_days_stay(before: State, after: State, today: Date) -> Bool {
  after.absences.all_changes(before.absences, (_, was, saved) => {
    earlier = was else return true
    if today <= earlier.days.first { return true }
    absence = saved else return false
    reaches_yesterday = time.days_between(absence.days.last, today) <= 1
    not absence.is_cancelled and (absence.days.last >= earlier.days.last or reaches_yesterday)
  })
}

// A step names the revision that was seen, which only helps if every edit makes a new one.
pub fn edits_are_revisions(before: State, after: State) -> Bool {
  after.absences.all_changes(before.absences, (id, was, saved) => {
    absence = saved else return false
    absence.revision > (was?.revision else 0) and after.absence_history.has((id, absence.revision))
  })
}

// If a reason belonged to the manager who wrote it, they could still read it once they were
// demoted.
pub fn secrets_are_the_persons(before: State, after: State) -> Bool {
  after.absence_reasons.all_changes(
    before.absence_reasons,
    (id, _, saved) => saved is none or saved?.owner == after.absences.get(id)?.person_id,
  )
    and after.absence_history.all_changes(
      before.absence_history,
      ((id, _), _, saved) => saved?.owner == after.absences.get(id)?.person_id,
    )
}

pub fn within_allowance(before: State, after: State, user_id: Str, now: Moment) -> Bool {
  after.absences.all_changes(before.absences, (id, _, saved) => {
    saved?.is_cancelled == true
      or only_loses_reason(before, after, id)
      or rules.is_counted(before, after, user_id, now)
  })
}

pub fn no_day_recorded_twice(before: State, after: State) -> Bool {
  after.absences.all_changes(before.absences, (id, _, saved) => {
    absence = saved else return true
    absence.is_cancelled or not book.has_absence_in(after, absence.person_id, absence.days, id)
  })
}

// No two of a person's absences that stand have a day in common.
pub spec fn has_no_day_twice(db: State) -> Bool {
  every id: Text {
    every other_id: Text {
      if id != other_id
          and db.absences.row(id) is some(one)
          and db.absences.row(other_id) is some(other) {
        one.person_id != other.person_id
          or one.is_cancelled
          or other.is_cancelled
          or one.days.last < other.days.first
          or other.days.last < one.days.first
      }
    }
  }
}

pub proof fn new_book_has_no_day_twice() { claim has_no_day_twice(State {}) }
