// The tests behind `State.rules`. Each looks at what one change did. The mutations test the same
// things first, so that they can say what's wrong.
import time { Date }
import ../share/names { name_key }
import ./allowance
import ./book
import ./request { Request }
import ./state { State }

// The server adds the first manager in their own name, so that one new person doesn't count.
pub fn same_setup(before: State, after: State, user_id: Str) -> Bool {
  after.people.all_changes(before.people, (id, was, _) => was is none and id == user_id)
    and after.posts.all_changes(before.posts, (_, _, _) => false)
    and after.closed_days.all_changes(before.closed_days, (_, _, _) => false)
    and after.withdrawn_names.all_changes(before.withdrawn_names, (_, _, _) => false)
    and after.time_zone == before.time_zone
}

// People who already share a name may keep it, and the server may add a manager under any name.
pub fn new_names_are_free(before: State, after: State, user_id: Str) -> Bool {
  after.people.all_changes(before.people, (id, was, saved) => {
    person = saved else return true
    (was is none and id == user_id)
      or (was is some(earlier) and name_key(earlier.name) == name_key(person.name))
      or not after.has_namesake(id, person.name)
  })
}

// Whether a change gives someone a day off that this request didn't give them before.
fn grants_leave(was: Request?, request: Request) -> Bool {
  had_it = was is some(earlier)
    and earlier.person_id == request.person_id
    and earlier.status is :accepted
    and earlier.days.contains(request.days)
  request.status is :accepted and not had_it
}

pub fn leaves_posts_filled(before: State, after: State) -> Bool {
  after.requests.all_changes(before.requests, (_, was, saved) => {
    request = saved else return true
    not grants_leave(was, request)
      or book.first_blocked_day(after, request.person_id, request.days) is none
  })
}

pub fn decides_nothing(before: State, after: State) -> Bool {
  after.requests.all_changes(before.requests, (_, was, saved) => {
    request = saved else return true
    not grants_leave(was, request) and request.status is not :returned
  })
}

pub fn in_own_name(before: State, after: State, user_id: Str) -> Bool {
  after.requests.all_changes(before.requests, (_, was, saved) => {
    request = saved else return true
    earlier = was else return request.person_id == user_id
    is_accepting = earlier.status is :waiting and request.status is :accepted
    is_decision = (request.status is :accepted | :returned and request.days == earlier.days)
      or (is_accepting and earlier.days.contains(request.days))
    request.person_id == earlier.person_id and (request.person_id == user_id or is_decision)
  })
}

// A request that becomes accepted has just the days that were asked for and haven't passed, and one
// that becomes returned keeps all of its days.
pub fn decides_days_left(before: State, after: State, today: Date) -> Bool {
  after.requests.all_changes(before.requests, (_, was, saved) => {
    request = saved else return true
    if request.status is :waiting | :withdrawn or was?.status == request.status { return true }
    asked = was?.days else return false
    if request.status is :returned { return request.days == asked }
    request.days.first == max(asked.first, today) and request.days.last == asked.last
  })
}

pub fn no_day_asked_twice(before: State, after: State) -> Bool {
  after.requests.all_changes(before.requests, (id, _, saved) => {
    request = saved else return true
    not request.is_live() or not book.has_asked_for(after, request.person_id, request.days, id)
  })
}

// No two of a person's waiting or accepted requests have a day in common.
pub spec fn has_no_day_twice(db: State) -> Bool {
  every id: Text {
    every other_id: Text {
      if id != other_id
          and db.requests.row(id) is some(one)
          and db.requests.row(other_id) is some(other) {
        one.person_id != other.person_id
          or one.status is :returned | :withdrawn
          or other.status is :returned | :withdrawn
          or one.days.last < other.days.first
          or other.days.last < one.days.first
      }
    }
  }
}

pub proof fn new_book_has_no_day_twice() { claim has_no_day_twice(State {}) }

// A decision names the revision that the manager saw, which only helps if every edit makes a new
// one.
pub fn edits_are_revisions(before: State, after: State) -> Bool {
  after.requests.all_changes(before.requests, (id, _, _) => is_revised(before, after, id))
    and after.reasons.all_changes(before.reasons, (id, _, _) => is_revised(before, after, id))
}

fn is_revised(before: State, after: State, id: Str) -> Bool {
  request = after.requests.get(id) else return false
  earlier = before.requests.get(id)?.revision else 0
  request.revision > earlier and after.history.has((id, request.revision))
}

pub fn nothing_erased(before: State, after: State) -> Bool {
  after.requests.all_changes(before.requests, (_, _, saved) => saved is not none)
    and after.history.all_old_rows(before.history, _ => false)
}

pub fn past_leave_stays(before: State, after: State, today: Date) -> Bool {
  after.requests.all_changes(before.requests, (_, was, saved) => {
    earlier = was else return true
    if earlier.status is not :accepted or today <= earlier.days.first { return true }
    request = saved else return false
    reaches_yesterday = time.days_between(request.days.last, today) <= 1
    request.status is :accepted
      and request.days.first <= earlier.days.first
      and (request.days.last >= earlier.days.last or reaches_yesterday)
  })
}

pub fn only_own_reasons(before: State, after: State, user_id: Str) -> Bool {
  after.reasons.all_old_rows(before.reasons, reason => reason.owner == user_id)
    and after.reasons.all_new_values(before.reasons, reason => reason.owner, id => id == user_id)
}

// Whoever owns a private row can open it. If a note belonged to the manager who wrote it, they
// could still read it once they were demoted.
pub fn secrets_are_requesters(before: State, after: State) -> Bool {
  after.reasons.all_changes(
    before.reasons,
    (id, _, saved) => saved?.owner == after.requests.get(id)?.person_id,
  )
    and after.history.all_changes(
      before.history,
      ((id, _), _, saved) => saved?.owner == after.requests.get(id)?.person_id,
    )
}

// A request that's saved as waiting adds to its requester's tally, and nothing takes from a tally.
pub fn within_allowance(before: State, after: State, now: Moment) -> Bool {
  after.requests.all_changes(before.requests, (_, _, saved) => {
    request = saved else return true
    request.status is not :waiting or is_counted(before, after, request.person_id, now)
  }) and after.tallies.all_changes(before.tallies, (id, _, _) => is_counted(before, after, id, now))
}

pub fn is_counted(before: State, after: State, person_id: Str, now: Moment) -> Bool {
  used_before = allowance.used(before, person_id, now)
  used_before < allowance.used(after, person_id, now) <= allowance.per_day
}

pub fn mail_only_gets_newer(before: State, after: State) -> Bool {
  after.newest_mails.all_changes(before.newest_mails, (_, was, saved) => {
    earlier = was else return true
    saved is some(newest) and earlier <= newest
  })
}
