// A limit on how many requests someone can send in a day, counting each absence that they record or
// move. Each is mailed to every manager and kept for good, so one account could otherwise flood
// both the mail and the book.
import calls
import time { Date }
import ./state { State }

// That's enough to book a day off each week for two years, in one sitting.
pub const per_day = 150

// How many of the steps that count someone took, on the last date in UTC that they took any. Those
// are sending a request or sending it again, and recording or moving anyone's absence.
pub data Tally { date: Date, count: Int }

pub fn used(db: State, person_id: Str, now: Moment) -> Int {
  tally = db.tallies.get(person_id) else return 0
  if tally.date == time.date(now) { tally.count } else { 0 }
}

pub fn spend(edit db: State, person_id: Str, now: Moment) {
  count = used(db, person_id, now)
  if count >= per_day {
    fail calls.invalid("You've sent too many requests in one day. Try again in 24 hours.")
  }

  db.tallies.put(person_id, Tally { date: time.date(now), count: count + 1 })
}
