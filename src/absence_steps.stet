// The steps that an absence goes through. None needs a decision, so none is refused over cover.
import calls { Seen }
import time { Date }
import server/backend { Staff, Tx, User }
import server/private_rows { Private }
import ../share/period { Period }
import ./absence { Absence, AbsenceEvent, AbsenceStep }
import ./absence_mail
import ./access
import ./allowance
import ./book
import ./people
import ./reason { Reason }
import ./state { State }

// An absence as someone saw it. If it has taken a step since, what they chose is refused.
pub data AbsenceVersion { id: Text, revision: Int }

const max_days_ago = 30

export mutation report(
  user: User,
  edit db: State,
  edit tx: Tx,
  days: Period,
  reason: Reason,
) -> Text {
  add(edit db, edit tx, user.id, days, reason)
}

export mutation record(
  _: Staff,
  edit db: State,
  edit tx: Tx,
  person_id: Text,
  days: Period,
  reason: Reason,
) -> Text {
  if people.find(db, person_id).has_left { fail calls.invalid("That person has left.") }
  add(edit db, edit tx, person_id, days, reason)
}

export mutation move_last_day(
  user: User,
  edit db: State,
  edit tx: Tx,
  seen: Seen<AbsenceVersion>,
  last: Date,
) {
  claim if succeeds { is_changed_as_seen(old db, db, seen.value) }

  saved = absence_as_seen(db, user, seen)
  if last == saved.days.last {
    fail calls.invalid("That's already its last day.", field: "last")
  }

  days = Period.between(saved.days.first, last)
    else fail calls.invalid(period.bad_last_day, field: "last")
  if last < saved.days.last and time.days_between(last, db.today(tx.now)) > 1 {
    access.check_may_take_past_days(user)
  }

  moved = Absence { ..saved, days }
  check_days(db, seen.value.id, moved)
  allowance.spend(edit db, tx.user_id, tx.now)
  save(edit db, edit tx, seen.value.id, moved, :moved)
}

export mutation cancel(user: User, edit db: State, edit tx: Tx, seen: Seen<AbsenceVersion>) {
  claim if succeeds { is_changed_as_seen(old db, db, seen.value) }

  saved = absence_as_seen(db, user, seen)
  if saved.days.first < db.today(tx.now) { access.check_may_take_past_days(user) }
  save(edit db, edit tx, seen.value.id, Absence { ..saved, is_cancelled: true }, :cancelled)
}

// A reason may have been typed for the wrong person, so even a cancelled absence can lose it.
export mutation remove_reason(
  manager: Staff,
  edit db: State,
  edit tx: Tx,
  seen: Seen<AbsenceVersion>,
) {
  claim if succeeds { is_changed_as_seen(old db, db, seen.value) }
  claim if succeeds { db.absence_reasons.row(seen.value.id) is none }

  (user, id) = (User.of_staff(manager), seen.value.id)
  saved = absence_as_seen(db, user, seen, even_if_cancelled: true)
  if reason_for(db, user, id).is_blank() { fail calls.invalid("This absence has no reason.") }
  db.absence_reasons.remove(id)
  save(edit db, edit tx, id, saved, :reason_removed)
}

// The absence was at the revision that was seen, and no request has changed with it.
spec fn is_changed_as_seen(before: State, after: State, seen: AbsenceVersion) -> Bool {
  before.absences.row(seen.id)?.revision == seen.revision
    and identical(after.requests, before.requests)
}

// ## What the steps share

pub fn reason_for(db: State, user: User, id: Str) -> Reason {
  stored = db.absence_reasons.get(id) else return ""
  access.confidential(user, stored) else fail calls.not_found()
}

fn absence_as_seen(
  db: State,
  user: User,
  seen: Seen<AbsenceVersion>,
  even_if_cancelled: Bool = false,
) -> Absence {
  saved = access.visible_absence(db, user, seen.value.id)
  if saved.is_cancelled and not even_if_cancelled {
    fail calls.invalid("This absence has been cancelled.")
  }

  seen.check_unchanged(AbsenceVersion { ..seen.value, revision: saved.revision })
  saved
}

fn add(edit db: State, edit tx: Tx, person_id: Str, days: Period, reason: Reason) -> Text {
  claim identical(db.requests, (old db).requests)

  days_ago = time.days_between(days.first, db.today(tx.now))
  if not (-1 <= days_ago <= max_days_ago) {
    fail calls.invalid("The first day has to be from {max_days_ago} days ago to tomorrow.")
  }

  (id, absence) = (tx.new_id(), Absence { person_id, days })
  check_days(db, id, absence)
  allowance.spend(edit db, tx.user_id, tx.now)
  db.absence_reasons.insert(id, Private(person_id, reason))
  db.absences.insert(id, absence)
  save(edit db, edit tx, id, absence, :recorded)
  id
}

fn check_days(db: State, id: Str, absence: Absence) {
  if book.working_dates(db, absence.person_id, absence.days).is_empty() {
    fail calls.invalid("An absence has to include one of the person's working days.")
  }

  if book.has_absence_in(db, absence.person_id, absence.days, id) {
    fail calls.invalid("There's already an absence for some of those days.")
  }
}

// Saves an absence as its next revision, adds the step to its history, and tells the others.
fn save(edit db: State, edit tx: Tx, id: Str, absence: Absence, step: AbsenceStep) {
  revised = Absence { ..absence, revision: absence.revision + 1 }
  event = AbsenceEvent { step, by_id: tx.user_id, at: tx.now, days: absence.days }
  db.absences.put(id, revised)
  db.absence_history.insert((id, revised.revision), Private(absence.person_id, event))
  absence_mail.announce(db, edit tx, id, revised, step)
}
