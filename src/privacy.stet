// Proves that what a colleague is sent doesn't depend on a reason or a note. Each proof makes a
// call twice, with the secret changed in between, and compares the replies or the refusals. Nothing
// runs this code. Add a case for each new export that an employee can call.
import calls { Edit, Seen }
import time { Date, YearMonth }
import server/backend { Now, Tx, User }
import server/private_rows { Private }
import ../share/period { Period }
import ./absence { Absence, AbsenceEvent }
import ./absence_steps { AbsenceVersion }
import ./absences
import ./account
import ./calendar
import ./leave { Asking, Note, Version }
import ./reason { Reason }
import ./request { Event, Request }
import ./requests
import ./roles { Role }
import ./staffing
import ./state { State }

// Something else to put in place of a reason, or of a line in a history.
pub type Secret =
  | reason(id: Text, row: Private<Reason>)
  | line(id: Text, revision: Int, row: Private<Event>)
  | absence_reason(id: Text, row: Private<Reason>)
  | absence_line(id: Text, revision: Int, row: Private<AbsenceEvent>)

fn Secret.is_kept_from(self, db: State, user: User) -> Bool {
  user.role < Role.manager.rank and match self {
    :reason(id, row) => row.owner != user.id and db.reasons.get(id)?.owner == row.owner
    :line(id, revision, row) =>
      row.owner != user.id and db.history.get((id, revision))?.owner == row.owner
    :absence_reason(id, row) =>
      row.owner != user.id and db.absence_reasons.get(id)?.owner == row.owner
    :absence_line(id, revision, row) =>
      row.owner != user.id and db.absence_history.get((id, revision))?.owner == row.owner
  }
}

fn Secret.put_in(self, edit db: State) {
  match self {
    :reason(id, row) => db.reasons.put(id, row)
    :line(id, revision, row) => db.history.put((id, revision), row)
    :absence_reason(id, row) => db.absence_reasons.put(id, row)
    :absence_line(id, revision, row) => db.absence_history.put((id, revision), row)
  }
}

// ## Queries

pub type Query =
  | me
  | overview
  | this_year
  | today
  | month(chosen: YearMonth?)
  | preview(days: Period, id: Text?)

pub fn query_keeps_secret(
  db: State,
  user: User,
  now: Now,
  secret: Secret,
  asked: Query,
) -> ProofOnly<Bool> fails nothing {
  claim result

  match asked {
    :me => reads_alike(db, user, secret, it => account.me(user, it))
    :overview => reads_alike(db, user, secret, it => staffing.overview(user, it))
    :this_year => reads_alike(db, user, secret, it => calendar.this_year(user, it, now))
    :today => reads_alike(db, user, secret, it => calendar.today(user, it, now))
    :month(chosen) => reads_alike(db, user, secret, it => calendar.month(user, it, now, chosen))
    :preview(days, id) =>
      reads_alike(db, user, secret, it => requests.preview(user, it, now, days, id))
  }
}

// This leaves out the history, since a proof can't compare two walks of a table that has changed.
pub fn detail_keeps_reason(
  db: State,
  user: User,
  now: Now,
  asked_id: Text,
  id: Text,
  reason: Private<Reason>,
) -> ProofOnly<Bool> fails nothing {
  claim result

  reads_alike(db, user, :reason(id, reason), it => requests.detail(user, it, now, asked_id))
}

// This covers each item that `requests.mine` lists, and not the list as a whole.
pub fn summary_keeps_secret(
  db: State,
  user: User,
  secret: Secret,
  id: Text,
  saved: Request,
  today: Date,
) -> ProofOnly<Bool> fails nothing {
  claim result

  reads_alike(db, user, secret, it => requests.summarize(it, user, id, saved, today))
}

// The next two do the same for absences.
pub fn absence_detail_keeps_reason(
  db: State,
  user: User,
  now: Now,
  asked_id: Text,
  id: Text,
  reason: Private<Reason>,
) -> ProofOnly<Bool> fails nothing {
  claim result

  reads_alike(db, user, :absence_reason(id, reason), it => absences.detail(user, it, now, asked_id))
}

pub fn absence_summary_keeps_secret(
  db: State,
  user: User,
  secret: Secret,
  id: Text,
  saved: Absence,
) -> ProofOnly<Bool> fails nothing {
  claim result

  reads_alike(db, user, secret, it => absences.summarize(it, user, id, saved))
}

// allow(lost-edit): the other book is only there to be compared.
inline fn reads_alike<T, E>(
  db: State,
  user: User,
  secret: Secret,
  call: fn(State) -> T fails E,
) -> ProofOnly<Bool> fails nothing {
  if not secret.is_kept_from(db, user) { return proof_only(true) }
  var other_db = copy db
  secret.put_in(edit other_db)
  (one, other) = (outcome(() => call(db)), outcome(() => call(other_db)))
  proof_only(identical(one, other))
}

// ## Mutations

// Only `change` has a reply to compare, since all that `ask` and `report` send back is a new id.
pub fn ask_keeps_secret(
  db: State,
  user: User,
  tx: Tx,
  secret: Secret,
  asking: Asking,
) -> ProofOnly<Bool> fails nothing {
  claim result

  answers_alike(db, user, tx, secret, (it, its_tx) => {
    _ = leave.ask(user, edit it, edit its_tx, asking)
  })
}

pub fn change_keeps_secret(
  db: State,
  user: User,
  tx: Tx,
  secret: Secret,
  id: Text,
  edited: Edit<Asking>,
) -> ProofOnly<Bool> fails nothing {
  claim result

  answers_alike(
    db,
    user,
    tx,
    secret,
    (it, its_tx) => leave.change(user, edit it, edit its_tx, id, edited),
  )
}

pub fn withdraw_keeps_secret(
  db: State,
  user: User,
  tx: Tx,
  secret: Secret,
  seen: Seen<Version>,
) -> ProofOnly<Bool> fails nothing {
  claim result

  answers_alike(
    db,
    user,
    tx,
    secret,
    (it, its_tx) => leave.withdraw(user, edit it, edit its_tx, seen),
  )
}

pub fn shorten_keeps_secret(
  db: State,
  user: User,
  tx: Tx,
  secret: Secret,
  seen: Seen<Version>,
  last: Date,
) -> ProofOnly<Bool> fails nothing {
  claim result

  answers_alike(
    db,
    user,
    tx,
    secret,
    (it, its_tx) => leave.shorten(user, edit it, edit its_tx, seen, last),
  )
}

pub fn accept_keeps_secret(
  db: State,
  user: User,
  tx: Tx,
  secret: Secret,
  seen: Seen<Version>,
) -> ProofOnly<Bool> fails nothing {
  claim result

  answers_alike(
    db,
    user,
    tx,
    secret,
    (it, its_tx) => leave.accept(user, edit it, edit its_tx, seen),
  )
}

pub fn send_back_keeps_secret(
  db: State,
  user: User,
  tx: Tx,
  secret: Secret,
  seen: Seen<Version>,
  note: Note,
) -> ProofOnly<Bool> fails nothing {
  claim result

  answers_alike(
    db,
    user,
    tx,
    secret,
    (it, its_tx) => leave.send_back(user, edit it, edit its_tx, seen, note),
  )
}

pub fn report_keeps_secret(
  db: State,
  user: User,
  tx: Tx,
  secret: Secret,
  days: Period,
  reason: Reason,
) -> ProofOnly<Bool> fails nothing {
  claim result

  answers_alike(db, user, tx, secret, (it, its_tx) => {
    _ = absence_steps.report(user, edit it, edit its_tx, days, reason)
  })
}

pub fn move_keeps_secret(
  db: State,
  user: User,
  tx: Tx,
  secret: Secret,
  seen: Seen<AbsenceVersion>,
  last: Date,
) -> ProofOnly<Bool> fails nothing {
  claim result

  answers_alike(
    db,
    user,
    tx,
    secret,
    (it, its_tx) => absence_steps.move_last_day(user, edit it, edit its_tx, seen, last),
  )
}

pub fn cancel_keeps_secret(
  db: State,
  user: User,
  tx: Tx,
  secret: Secret,
  seen: Seen<AbsenceVersion>,
) -> ProofOnly<Bool> fails nothing {
  claim result

  answers_alike(
    db,
    user,
    tx,
    secret,
    (it, its_tx) => absence_steps.cancel(user, edit it, edit its_tx, seen),
  )
}

// allow(lost-edit): both calls are dry runs.
inline fn answers_alike<T, E>(
  db: State,
  user: User,
  tx: Tx,
  secret: Secret,
  call: fn(edit State, edit Tx) -> T fails E,
) -> ProofOnly<Bool> fails nothing {
  if not secret.is_kept_from(db, user) { return proof_only(true) }
  var one_db = copy db, other_db = copy db, one_tx = copy tx, other_tx = copy tx
  secret.put_in(edit other_db)
  one = outcome(() => call(edit one_db, edit one_tx))
  other = outcome(() => call(edit other_db, edit other_tx))
  proof_only(identical(one, other))
}

// ## A refusal can give a secret away too

type Outcome<T, E> = replied(T) | refused(E)

fn outcome<T, E>(call: fn() -> T fails E) -> Outcome<T, E> {
  :replied(call() catch refusal { return :refused(refusal) })
}
