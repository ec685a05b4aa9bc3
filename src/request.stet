// A request for leave, as it's saved. Its reason and its history are in private tables of their
// own.
import time { Date }
import server/store
import ../share/period { Period }

pub type Status = waiting | accepted | returned | withdrawn

// `revision` goes up with every step, so a decision can say just what it was about.
pub data Request { person_id: Text, days: Period, status: Status, revision: Int = 0 }

pub fn Request.is_live(self) -> Bool { @status is :waiting | :accepted }

// Requests are indexed by their last day, so that a search can skip those that are over.
pub data RequestIndexes {
  person: store.Index<Text>,
  waiting_until: store.Index<Date>,
  accepted_until: store.Index<Int>,  // a day's number, since a proof can't follow a range of Dates
}

pub RequestIndexes is store.Indexes<Text, Request> {
  fn add_keys(edit self, _id: Text, request: Request) {
    @person.add(request.person_id)
    if request.status is :waiting { @waiting_until.add(request.days.last) }
    if request.status is :accepted { @accepted_until.add(request.days.last.day_number()) }
  }
}

pub type Step = asked | changed | accepted | returned | shortened | withdrawn

pub fn Step.is_decision(self) -> Bool { self is :accepted | :returned }

// `days` are the request's after this step.
pub data Event { step: Step, by_id: Text, at: Moment, days: Period, note: Text }
