// The rules about the people and how the workplace is set up, which are part of `State.rules`.
import time { Date }
import server/saved_state { Tx }
import ../share/names { name_key }
import ./cover_spec
import ./state { State }

pub fn keep(before: State, after: State, edit tx: Tx, is_manager: Bool, today: Date) {
  kept_setup = tx.keeps_rule(
    "only a manager changes how the workplace is set up",
    is_manager or same_setup(before, after, tx.user_id),
  )
  proved require kept_setup

  kept_names = tx.keeps_rule(
    "nobody is given a name that someone else has",
    new_names_are_free(before, after, tx.user_id),
  )
  proved require kept_names

  // No change alters which past days someone worked, or else a new working week would recount the
  // leave that they've taken. It's about every date, so it's proved and not tested at each save.
  if not tx.skips_proof {
    proved require cover_spec.past_working_days_stay(before, after, today)
  }
}

// The server adds the first manager in their own name, so that one new person doesn't count.
fn same_setup(before: State, after: State, user_id: Str) -> Bool {
  after.people.all_changes(before.people, (id, was, _) => was is none and id == user_id)
    and after.posts.all_changes(before.posts, (_, _, _) => false)
    and after.closed_days.all_changes(before.closed_days, (_, _, _) => false)
    and after.withdrawn_names.all_changes(before.withdrawn_names, (_, _, _) => false)
    and after.time_zone == before.time_zone
}

// People who already share a name may keep it, and the server may add a manager under any name.
fn new_names_are_free(before: State, after: State, user_id: Str) -> Bool {
  after.people.all_changes(before.people, (id, was, saved) => {
    person = saved else return true
    (was is none and id == user_id)
      or (was is some(earlier) and name_key(earlier.name) == name_key(person.name))
      or not after.has_namesake(id, person.name)
  })
}
