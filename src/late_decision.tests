// Requests that are still waiting after their first day.
import server/scenarios { wait }
import ./depot { Depot, ask_for, grant, march_days, open_depot, own_request }
import ./main { play }

with scenarios

test "a late acceptance books just the days that are left, whatever a past day's cover was" {
  play(() => {
    Depot { manager, ann, bo, .. } = open_depot()
    if each(false, true) { grant(manager, bo, ask_for(bo, 1, 1)) }
    id = ask_for(ann, 1, 5)
    wait(48h)
    grant(manager, ann, id)
    expect own_request(ann, id).days == march_days(3, 5)
  })
}
