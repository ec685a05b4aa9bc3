// The rules that every change has to follow. If one is broken, nothing is saved. The mutations
// test the same things first, so that they can say what's wrong.
import server/saved_state { Tx }
import ./book
import ./request { Request }
import ./roles { Role }
import ./state { State }

fn is_manager(tx: Tx) -> Bool { tx.role >= Role.manager.rank }

pub fn guard_setup(before: State, after: State, edit tx: Tx) {
  // The server adds the first manager in their own name, before it takes any requests.
  same_people =
    after.people.all_changes(before.people, (id, was, _) => was is none and id == tx.user_id)
  same_setup = same_people
    and after.posts.all_changes(before.posts, (_, _, _) => false)
    and after.closed_days.all_changes(before.closed_days, (_, _, _) => false)
    and after.time_zone == before.time_zone
  tx.guard_rule("only a manager changes how the workplace is set up", is_manager(tx) or same_setup)
}

pub fn guard_cover(before: State, after: State, edit tx: Tx) {
  stays_covered = after.requests.all_changes(before.requests, (_, was, saved) => {
    request = saved else return true
    not grants_leave(was, request)
      or book.first_short_day(after, request.person_id, request.days) is none
  })

  tx.guard_rule("leave is accepted only if its days stay covered", stays_covered)
}

// Whether a change gives someone a day off that this request didn't give them before.
fn grants_leave(was: Request?, request: Request) -> Bool {
  had_it =
    was is some(earlier) and earlier.status is :accepted and earlier.days.contains(request.days)
  request.status is :accepted and not had_it
}

pub fn guard_requests(before: State, after: State, edit tx: Tx) {
  decides_nothing = after.requests.all_changes(before.requests, (_, was, saved) => {
    request = saved else return true
    not grants_leave(was, request) and request.status is not :returned
  })

  tx.guard_rule("only a manager accepts or returns a request", is_manager(tx) or decides_nothing)

  in_own_name = after.requests.all_changes(before.requests, (_, was, saved) => {
    request = saved else return true
    earlier = was else return request.person_id == tx.user_id
    is_decision = request.status is :accepted | :returned and request.days == earlier.days
    request.person_id == earlier.person_id and (request.person_id == tx.user_id or is_decision)
  })

  tx.guard_rule("nobody asks for, changes or withdraws someone else's leave", in_own_name)

  no_overlap = after.requests.all_changes(before.requests, (id, _, saved) => {
    request = saved else return true
    not request.is_live() or not book.has_asked_for(after, request.person_id, request.days, id)
  })

  tx.guard_rule("nobody has two requests for the same day", no_overlap)
}

pub fn guard_records(before: State, after: State, edit tx: Tx) {
  nothing_erased = after.requests.all_changes(before.requests, (_, _, saved) => saved is not none)
    and after.history.all_old_rows(before.history, _ => false)
  tx.guard_rule("no request is erased, and no history is rewritten", nothing_erased)

  own_reasons = after.reasons.all_old_rows(before.reasons, reason => reason.owner == tx.user_id)
    and after.reasons.all_new_values(before.reasons, reason => reason.owner, id => id == tx.user_id)
  tx.guard_rule("only the requester writes a reason", own_reasons)
}
