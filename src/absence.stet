// An unplanned absence, as it's saved. Its reason and its history are in private tables of their
// own.
import server/store
import ../share/period { Period }

// `revision` goes up with every step, so the next can say just what it was about.
pub data Absence { person_id: Text, days: Period, is_cancelled: Bool = false, revision: Int = 0 }

// Like accepted leave, those that stand are indexed by the number of their last day.
pub data AbsenceIndexes { person: store.Index<Text>, until: store.Index<Int> }

pub AbsenceIndexes is store.Indexes<Text, Absence> {
  fn add_keys(edit self, _id: Text, absence: Absence) {
    @person.add(absence.person_id)
    if not absence.is_cancelled { @until.add(absence.days.last.day_number()) }
  }
}

pub type AbsenceStep = recorded | moved | cancelled | reason_removed

// `days` are the absence's after this step.
pub data AbsenceEvent { step: AbsenceStep, by_id: Text, at: Moment, days: Period }
