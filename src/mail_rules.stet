// The rule about mail, which is part of `State.rules`.
import server/saved_state { Tx }
import ./state { State }

pub fn keep(before: State, after: State, edit tx: Tx) {
  only_gets_newer = after.newest_mails.all_changes(before.newest_mails, (_, was, saved) => {
    earlier = was else return true
    saved is some(newest) and earlier <= newest
  })

  kept_order = tx.keeps_rule("no mail takes its turn after a newer one", only_gets_newer)
  proved require kept_order
}
