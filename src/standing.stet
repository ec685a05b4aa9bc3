// Where a request stands today, and what can still be done to it.
import time { Date }
import ../share/period { Period }
import ./book
import ./request { Request }
import ./state { State }

pub type Standing = waiting | returned | accepted | under_way | taken | lapsed | withdrawn
pub type Action = accept | send_back | change | shorten | withdraw

pub fn standing_of(db: State, request: Request, today: Date) -> Standing {
  match request.status {
    :waiting if has_lapsed(db, request, today) => :lapsed
    :waiting => :waiting
    :accepted if request.days.last < today => :taken
    :accepted if request.days.first < today => :under_way
    :accepted => :accepted
    :returned => :returned
    :withdrawn => :withdrawn
  }
}

fn has_lapsed(db: State, request: Request, today: Date) -> Bool {
  left = request.days.left_on(today) else return true
  db.has_left(request.person_id)
    or (request.days.first < today and book.working_dates(db, request.person_id, left).is_empty())
}

// The days that a waiting request is judged on, which are those that accepting it would book.
pub fn days_to_decide(request: Request, today: Date) -> Period {
  request.days.left_on(today) else panic("a request with no days left has lapsed")
}

pub table Standing.allows(self, action: Action) -> Bool {
  :waiting             | :accept or :send_back or :change or :withdraw => true
  :returned or :lapsed | :change or :withdraw                => true
  :accepted            | :send_back or :shorten or :withdraw => true
  :under_way           | :shorten                            => true
  _                    | _                                   => false
}

// What to tell someone who tries an action that it doesn't allow.
pub table Standing.refusal(self) -> Str {
  :waiting   => "This request hasn't been accepted yet."
  :returned  => "This request has been returned."
  :accepted  => "This request has already been accepted."
  :under_way => "This leave has already begun."
  :taken     => "This leave has already been taken."
  :lapsed    => "This request has lapsed, since its working days have passed or its requester has left."
  :withdrawn => "This request has been withdrawn."
}
