// The steps that a request goes through, from asking to a decision.
import calls { Edit, Seen }
import time { Date }
import server/backend { Tx, User }
import server/private_rows { Private }
import ../share/period { Period }
import ./access
import ./allowance
import ./book
import ./cover_spec
import ./date_words { in_words }
import ./leave_mail
import ./reason { Reason }
import ./request { Event, Request, Status, Step }
import ./roles { Role }
import ./standing { Action, days_to_decide, standing_of }
import ./state { State }

pub data Asking { days: Period, reason: Reason }

// A request as someone saw it. If it has taken a step since, what they chose is refused. One that's
// still waiting after its first day has `days_left`, which are those that accepting it would book.
pub data Version { id: Text, revision: Int, days_left: Period? = none }

pub fn Version.new(db: State, id: Str, saved: Request, today: Date) -> Version {
  is_late = saved.days.first < today and standing_of(db, saved, today) is :waiting
  days_left = if is_late { saved.days.left_on(today) } else { none }
  Version { id, revision: saved.revision, days_left }
}

pub type Note = Text
  where not it.is_blank() and it.char_count() <= 1_000, "Say why, in up to 1,000 characters."

const max_months_ahead = 24

// ## The requester's steps

export mutation ask(user: User, edit db: State, edit tx: Tx, asking: Asking) -> Text {
  id = tx.new_id()
  check_days(db, user.id, asking.days, id, db.today(tx.now))
  allowance.spend(edit db, user.id, tx.now)
  db.reasons.insert(id, Private(user.id, asking.reason))
  request = Request { person_id: user.id, days: asking.days, status: :waiting }
  db.requests.insert(id, request)
  record(edit db, edit tx, id, request, :asked)
  id
}

// This also sends a returned request back to the managers.
export mutation change(
  user: User,
  edit db: State,
  edit tx: Tx,
  id: Text,
  edited: Edit<Asking>,
) -> Asking {
  today = db.today(tx.now)
  saved = request_to(:change, db, user, id, today)
  asking = edited.over(Asking { days: saved.days, reason: reason_for(db, user, id) })
  check_days(db, user.id, asking.days, id, today)
  allowance.spend(edit db, user.id, tx.now)
  if db.reasons.get(id)?.owner != user.id { panic("a reason belongs to its requester") }
  db.reasons.put(id, Private(user.id, asking.reason))
  record(edit db, edit tx, id, Request { ..saved, days: asking.days, status: :waiting }, :changed)
  asking
}

export mutation withdraw(user: User, edit db: State, edit tx: Tx, seen: Seen<Version>) {
  saved = request_as_seen(:withdraw, db, user, seen, db.today(tx.now))
  record(edit db, edit tx, seen.value.id, Request { ..saved, status: :withdrawn }, :withdrawn)
}

// Coming back early can't break cover, so it needs no decision.
export mutation shorten(user: User, edit db: State, edit tx: Tx, seen: Seen<Version>, last: Date) {
  today = db.today(tx.now)
  saved = request_as_seen(:shorten, db, user, seen, today)
  if not (saved.days.first <= last < saved.days.last) {
    fail calls.invalid("Choose one of this leave's earlier days.", field: "last")
  }

  if time.days_between(last, today) > 1 {
    fail calls.invalid("You can't give back days that have passed.", field: "last")
  }

  days = Period { first: saved.days.first, last }
  record(edit db, edit tx, seen.value.id, Request { ..saved, days }, :shortened)
}

// Fails unless this person may ask for these days. `id` is the request that they're for.
pub fn check_days(db: State, person_id: Str, days: Period, id: Str, today: Date) {
  if days.first < today { fail calls.invalid("The first day has already passed.") }
  if today.plus_months(max_months_ahead) is some(latest) and days.first > latest {
    fail calls.invalid("Leave can be asked for up to two years ahead.")
  }

  if book.working_dates(db, person_id, days).is_empty() {
    fail calls.invalid("You don't work on any of those days, so you don't need leave.")
  }

  if book.has_asked_for(db, person_id, days, id) {
    fail calls.invalid("You've already asked for some of those days.")
  }
}

// ## A manager's steps

// Cover is worked out in the same transaction that saves the answer, so of two requests that clash,
// the second is refused however close together they're accepted.
export mutation accept(user: User, edit db: State, edit tx: Tx, seen: Seen<Version>) {
  claim if succeeds { is_decided_as_seen(old db, db, seen.value, :accepted) }
  claim if succeeds { (old db).requests.row(seen.value.id)?.status == :waiting }

  // It books each day that was asked for and hasn't passed, and no other. The manager saw which.
  claim if succeeds
      and (old db).requests.row(seen.value.id) is some(asked)
      and db.requests.row(seen.value.id) is some(booked) {
    booked.days == (seen.value.days_left else asked.days) and every date: Date {
      (booked.days.first <= date <= booked.days.last)
        == (asked.days.first <= date <= asked.days.last and date >= (old db).today((old tx).now))
    }
  }

  // If a manager has seen a request that's still waiting, only the cover of the days that are left
  // decides the answer.
  claim if (old db).requests.row(seen.value.id) is some(asked)
      and user.role >= Role.manager.rank
      and is_waiting_as_seen(old db, asked, seen.value, (old db).today((old tx).now)) {
    days = seen.value.days_left else asked.days
    succeeds == cover_spec.is_spare_throughout(db, asked.person_id, days)
  }

  (id, today) = (seen.value.id, db.today(tx.now))
  saved = request_as_seen(:accept, db, user, seen, today)

  // A screen from before midnight has the right revision, but promises a day that has passed.
  seen.check_unchanged(Version(db, id, saved, today))
  days = days_to_decide(saved, today)
  record(edit db, edit tx, id, Request { ..saved, days, status: :accepted }, :accepted)
  if book.first_blocked_day(db, saved.person_id, days) is some((date, effect)) {
    harm = if effect is :worsens {
      "would have another post unfilled"
    } else {
      "wouldn't be covered"
    }

    fail calls.invalid("This can't be accepted, since {in_words(date, today.year)} {harm}.")
  }
}

export mutation send_back(
  user: User,
  edit db: State,
  edit tx: Tx,
  seen: Seen<Version>,
  note: Note,
) {
  claim if succeeds { is_decided_as_seen(old db, db, seen.value, :returned) }
  claim db.requests.row(seen.value.id)?.days == (old db).requests.row(seen.value.id)?.days

  saved = request_as_seen(:send_back, db, user, seen, db.today(tx.now))
  record(edit db, edit tx, seen.value.id, Request { ..saved, status: :returned }, :returned, note)
}

// The request was at the revision that was seen, and is still the same person's.
spec fn is_decided_as_seen(before: State, after: State, seen: Version, decision: Status) -> Bool {
  before.requests.row(seen.id) is some(asked)
    and asked.revision == seen.revision
    and after.requests.row(seen.id) is some(decided)
    and decided.status == decision
    and decided.person_id == asked.person_id
}

// The request hasn't changed or lapsed, and if it has begun, it was seen with today's days left.
spec fn is_waiting_as_seen(db: State, asked: Request, seen: Version, today: Date) -> Bool {
  asked.revision == seen.revision
    and asked.status is :waiting
    and db.people.row(asked.person_id)?.has_left == false
    and match seen.days_left {
      none => today <= asked.days.first
      some(left) => asked.days.first < today
        and left.first == today
        and left.last == asked.days.last
        and any date: Date {
          today <= date <= left.last and cover_spec.is_working_day(db, asked.person_id, date)
        }
    }
}

// ## What the steps share

pub fn reason_for(db: State, user: User, id: Str) -> Reason {
  stored = db.reasons.get(id) else fail calls.not_found()
  access.confidential(user, stored) else fail calls.not_found()
}

// Returns the request if the user may do this to it today, and otherwise says why they can't.
fn request_to(action: Action, db: State, user: User, id: Str, today: Date) -> Request {
  saved = access.visible_request(db, user, id)
  if access.refusal(user, saved, action) is some(why) { fail calls.forbidden(why) }
  current = standing_of(db, saved, today)
  if not current.allows(action) { fail calls.invalid(current.refusal()) }
  saved
}

fn request_as_seen(
  action: Action,
  db: State,
  user: User,
  seen: Seen<Version>,
  today: Date,
) -> Request {
  saved = request_to(action, db, user, seen.value.id, today)
  seen.check_unchanged(Version { ..seen.value, revision: saved.revision })
  saved
}

// Saves a request as its next revision, adds the step to its history, and tells the other side.
fn record(edit db: State, edit tx: Tx, id: Str, request: Request, step: Step, note: Str = "") {
  revised = Request { ..request, revision: request.revision + 1 }
  event = Event { step, by_id: tx.user_id, at: tx.now, days: request.days, note }
  db.requests.put(id, revised)
  db.history.insert((id, revised.revision), Private(request.person_id, event))
  leave_mail.announce(db, edit tx, id, revised, step)
}
