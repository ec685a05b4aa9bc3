// Who may see and do what. An export that takes `Staff` is only for managers, and the rest get
// their requests and absences from here.
import calls
import time { Date }
import server/backend { User }
import server/members { Member }
import server/private_rows { Private }
import ./absence { Absence }
import ./request { Request }
import ./roles { Role }
import ./standing { Action, standing_of }
import ./state { State }

pub fn is_manager(user: User) -> Bool { user.role >= Role.manager.rank }

// Opens a reason, or a step in a history. No other code can.
pub fn confidential<T>(user: User, stored: Private<T>) -> read T? {
  from stored

  claim (result is not none) == (stored.owner == user.id or user.role >= Role.manager.rank)

  stored.read(private_rows.read_as(if is_manager(user) { stored.owner } else { user.id }))
}

// Whether the user may open this person's requests and absences.
pub fn may_open(user: User, person_id: Str) -> Bool { person_id == user.id or is_manager(user) }

// A mail names a person and their days, so it's only for someone who could open what it's about.
pub fn may_be_mailed(member: Member, person_id: Str) -> Bool {
  not member.disabled and is_in_audience(member, person_id)
}

// The person and the managers, once they've joined, whether or not they've left since.
pub fn is_in_audience(member: Member, person_id: Str) -> Bool {
  not member.invited and (person_id == member.id or member.role >= Role.manager.rank)
}

// A colleague gets the same answer as for a request that doesn't exist.
pub fn visible_request(db: State, user: User, id: Str) -> Request {
  claim if succeeds {
    result.person_id == user.id or user.role >= Role.manager.rank
  }

  if db.requests.get(id) is some(saved) and may_open(user, saved.person_id) { return saved }

  fail calls.not_found("There's no such request, or it isn't yours.")
}

pub fn own_requests(db: State, user: User) -> List<(Text, Request)> {
  db.requests.all_with_key(it => it.person, user.id).to_list()
}

// Whoever can open an absence can also move or cancel it, but only a manager can take away a day
// that has passed or remove its reason. A colleague is told what they'd be if it didn't exist.
pub fn visible_absence(db: State, user: User, id: Str) -> Absence {
  claim if succeeds {
    result.person_id == user.id or user.role >= Role.manager.rank
  }

  if db.absences.get(id) is some(saved) and may_open(user, saved.person_id) { return saved }

  fail calls.not_found("There's no such absence, or it isn't yours.")
}

pub fn own_absences(db: State, user: User) -> List<(Text, Absence)> {
  db.absences.all_with_key(it => it.person, user.id).to_list()
}

pub fn may_remove_reasons(user: User) -> Bool { is_manager(user) }

pub fn may_take_past_days(user: User) -> Bool { is_manager(user) }

pub fn check_may_take_past_days(user: User) {
  if not may_take_past_days(user) {
    fail calls.forbidden("Only a manager can take away a day that has passed.")
  }
}

// The waiting requests that the user may see, with the one that starts soonest first.
pub fn waiting_requests(db: State, user: User, today: Date) -> List<(Text, Request)> {
  var waiting = db.requests.all_by(it => it.waiting_until).from(today).to_list()
  waiting.retain(
    ((_, request)) => may_open(user, request.person_id)
      and standing_of(db, request, today) is :waiting
  )
  waiting.sorted_by(((id, request)) => (request.days.first, id))
}

// Returns why this isn't the user's to do, or none if it is.
pub fn refusal(user: User, request: Request, action: Action) -> Str? {
  refusal_for(action, is_manager(user), is_requester: request.person_id == user.id)
}

table refusal_for(action: Action, manages: Bool, is_requester: Bool) -> Str? {
  :accept or :send_back            | true  | _     => none
  :accept or :send_back            | false | _     => "Only a manager can accept or return a request."
  :change or :shorten or :withdraw | _     | true  => none
  :change or :shorten or :withdraw | _     | false => "Only the person who asked can do that."
}
