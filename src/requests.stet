// Requests as they're shown to their requesters and to managers.
import time { Date }
import server/backend { Now, User }
import ../share/period { Period }
import ./access
import ./book
import ./leave
import ./request { Reason, Request }
import ./standing { Standing, standing_of }
import ./state { State }

pub data Summary {
  key id: Text,
  revision: Int,
  name: Text,
  days: Period,
  working_days: Int,
  reason: Reason,
  standing: Standing,
}

pub fn summarize(db: State, user: User, id: Str, saved: Request, today: Date) -> Summary {
  Summary {
    id,
    revision: saved.revision,
    name: db.name_of(saved.person_id),
    days: saved.days,
    working_days: book.working_dates(db, saved.person_id, saved.days).size,
    reason: leave.reason_for(db, user, id),
    standing: standing_of(db, saved, today),
  }
}

export query mine(user: User, db: State, now: Now) -> List<Summary> {
  today = db.today(now)
  listed = access.own_requests(db, user).map(((id, saved)) => summarize(db, user, id, saved, today))
  listed.sorted_by(summary => summary.days.first)
}
