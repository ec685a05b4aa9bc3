// The rules about the daily allowance, which are part of `State.rules`.
import server/saved_state { Tx }
import ./absence_rules { step_taken }
import ./allowance
import ./state { State }

pub fn keep(before: State, after: State, edit tx: Tx) {
  kept_for_requests = tx.keeps_rule(
    "each request that's sent counts toward its requester's daily allowance",
    requests_count(before, after, tx.now),
  )
  proved require kept_for_requests

  kept_for_absences = tx.keeps_rule(
    "recording or moving an absence counts toward its sender's daily allowance",
    absences_count(before, after, tx.user_id, tx.now),
  )
  proved require kept_for_absences
}

// A request that's saved as waiting adds to its requester's tally, and nothing takes from a tally.
fn requests_count(before: State, after: State, now: Moment) -> Bool {
  after.requests.all_changes(before.requests, (_, _, saved) => {
    request = saved else return true
    request.status is not :waiting or is_counted(before, after, request.person_id, now)
  }) and after.tallies.all_changes(before.tallies, (id, _, _) => is_counted(before, after, id, now))
}

fn absences_count(before: State, after: State, user_id: Str, now: Moment) -> Bool {
  after.absences.all_changes(before.absences, (id, _, _) => {
    step_taken(before, after, id) is some(:cancelled | :reason_removed)
      or is_counted(before, after, user_id, now)
  })
}

fn is_counted(before: State, after: State, person_id: Str, now: Moment) -> Bool {
  used_before = allowance.used(before, person_id, now)
  used_before < allowance.used(after, person_id, now) <= allowance.per_day
}
