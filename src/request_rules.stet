// The rules about requests, which are part of `State.rules`.
import time { Date }
import server/saved_state { Tx }
import ./book
import ./cover_spec
import ./request { Request }
import ./state { State }

pub fn keep(before: State, after: State, edit tx: Tx, is_manager: Bool, today: Date) {
  kept_cover = tx.keeps_rule(
    "leave is accepted only if it leaves no more posts unfilled",
    leaves_posts_filled(before, after),
  )
  proved require kept_cover

  // That rule and `leave.accept` share a check. This says what the check is for, without it.
  if not tx.skips_proof {
    proved require cover_spec.new_leave_is_spared(before, after)
  }

  kept_decisions = tx.keeps_rule(
    "only a manager accepts or returns a request",
    is_manager or decides_nothing(before, after),
  )
  proved require kept_decisions

  kept_own_leave = tx.keeps_rule(
    "nobody asks for, changes or withdraws someone else's leave",
    in_own_name(before, after, tx.user_id),
  )
  proved require kept_own_leave

  kept_own_reasons =
    tx.keeps_rule("only the requester writes a reason", only_own_reasons(before, after, tx.user_id))
  proved require kept_own_reasons

  kept_records = tx.keeps_rule(
    "no request is erased, and no history is rewritten",
    nothing_erased(before, after),
  )
  proved require kept_records

  kept_withdrawals = tx.keeps_rule(
    "a withdrawn request stays withdrawn",
    after.requests.all_old_rows(before.requests, request => request.status is not :withdrawn),
  )
  proved require kept_withdrawals

  kept_past_leave = tx.keeps_rule(
    "days of leave that have passed stay in the book",
    past_leave_stays(before, after, today),
  )
  proved require kept_past_leave

  kept_days = tx.keeps_rule(
    "accepting books just the days that are left, and returning changes none",
    decides_days_left(before, after, today),
  )
  proved require kept_days

  kept_revisions = tx.keeps_rule(
    "each edit of a request or its reason is a new revision, with a line in its history",
    edits_are_revisions(before, after),
  )
  proved require kept_revisions

  kept_secrets = tx.keeps_rule(
    "a request's reason and history belong to its requester",
    secrets_are_requesters(before, after),
  )
  proved require kept_secrets
}

// ## Who may do what

// Whether a change gives someone a day off that this request didn't give them before.
fn grants_leave(was: Request?, request: Request) -> Bool {
  had_it = was is some(earlier)
    and earlier.person_id == request.person_id
    and earlier.status is :accepted
    and earlier.days.contains(request.days)
  request.status is :accepted and not had_it
}

fn leaves_posts_filled(before: State, after: State) -> Bool {
  after.requests.all_changes(before.requests, (_, was, saved) => {
    request = saved else return true
    not grants_leave(was, request)
      or book.first_blocked_day(after, request.person_id, request.days) is none
  })
}

fn decides_nothing(before: State, after: State) -> Bool {
  after.requests.all_changes(before.requests, (_, was, saved) => {
    request = saved else return true
    not grants_leave(was, request) and request.status is not :returned
  })
}

fn in_own_name(before: State, after: State, user_id: Str) -> Bool {
  after.requests.all_changes(before.requests, (_, was, saved) => {
    request = saved else return true
    earlier = was else return request.person_id == user_id
    is_accepting = earlier.status is :waiting and request.status is :accepted
    is_decision = (request.status is :accepted | :returned and request.days == earlier.days)
      or (is_accepting and earlier.days.contains(request.days))
    request.person_id == earlier.person_id and (request.person_id == user_id or is_decision)
  })
}

fn only_own_reasons(before: State, after: State, user_id: Str) -> Bool {
  after.reasons.all_old_rows(before.reasons, reason => reason.owner == user_id)
    and after.reasons.all_new_values(before.reasons, reason => reason.owner, id => id == user_id)
}

// ## What stays on record

fn nothing_erased(before: State, after: State) -> Bool {
  after.requests.all_changes(before.requests, (_, _, saved) => saved is not none)
    and after.history.all_old_rows(before.history, _ => false)
}

fn past_leave_stays(before: State, after: State, today: Date) -> Bool {
  after.requests.all_changes(before.requests, (_, was, saved) => {
    earlier = was else return true
    if earlier.status is not :accepted or today <= earlier.days.first { return true }
    request = saved else return false
    reaches_yesterday = time.days_between(request.days.last, today) <= 1
    request.status is :accepted
      and request.days.first <= earlier.days.first
      and (request.days.last >= earlier.days.last or reaches_yesterday)
  })
}

// A request that becomes accepted has just the days that were asked for and haven't passed, and one
// that becomes returned keeps all of its days.
fn decides_days_left(before: State, after: State, today: Date) -> Bool {
  after.requests.all_changes(before.requests, (_, was, saved) => {
    request = saved else return true
    if request.status is :waiting | :withdrawn or was?.status == request.status { return true }
    asked = was?.days else return false
    if request.status is :returned { return request.days == asked }
    request.days.first == max(asked.first, today) and request.days.last == asked.last
  })
}

// A decision names the revision that the manager saw, which only helps if every edit makes a new
// one.
fn edits_are_revisions(before: State, after: State) -> Bool {
  after.requests.all_changes(before.requests, (id, _, _) => is_revised(before, after, id))
    and after.reasons.all_changes(before.reasons, (id, _, _) => is_revised(before, after, id))
}

fn is_revised(before: State, after: State, id: Str) -> Bool {
  request = after.requests.get(id) else return false
  earlier = before.requests.get(id)?.revision else 0
  request.revision > earlier and after.history.has((id, request.revision))
}

// Whoever owns a private row can open it. If a note belonged to the manager who wrote it, they
// could still read it once they were demoted.
fn secrets_are_requesters(before: State, after: State) -> Bool {
  after.reasons.all_changes(
    before.reasons,
    (id, _, saved) => saved?.owner == after.requests.get(id)?.person_id,
  )
    and after.history.all_changes(
      before.history,
      ((id, _), _, saved) => saved?.owner == after.requests.get(id)?.person_id,
    )
}

// ## No day twice

pub fn no_day_asked_twice(before: State, after: State) -> Bool {
  after.requests.all_changes(before.requests, (id, _, saved) => {
    request = saved else return true
    not request.is_live() or not book.has_asked_for(after, request.person_id, request.days, id)
  })
}

// No two of a person's waiting or accepted requests have a day in common.
pub spec fn has_no_day_twice(db: State) -> Bool {
  every id: Text {
    every other_id: Text {
      if id != other_id
          and db.requests.row(id) is some(one)
          and db.requests.row(other_id) is some(other) {
        one.person_id != other.person_id
          or one.status is :returned | :withdrawn
          or other.status is :returned | :withdrawn
          or one.days.last < other.days.first
          or other.days.last < one.days.first
      }
    }
  }
}

pub proof fn new_book_has_no_day_twice() { claim has_no_day_twice(State {}) }
