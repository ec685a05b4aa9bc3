// Mails each step of an absence to the person and the managers. A mail has the dates, which of them
// are short, and a link, and never the reason.
import json { Json }
import time { Date }
import server/jobs
import server/saved_state { Tx }
import ./absence { Absence, AbsenceStep }
import ./access
import ./book
import ./date_words { days_in_full, in_full }
import ./delivery { Letter, Mailable }
import ./state { State }

data AbsenceNotice { to_id: Text, absence_id: Text, news: Text, cover: Text, revision: Int = 0 }

AbsenceNotice is Json { is_saved = true }

data AbsenceNotices {}

AbsenceNotices is jobs.Queue {
  name = "absence_notices"
  Value = AbsenceNotice
}

// The mail is queued in the step's own transaction, so a crash can't lose it. `db` has the step in
// it already.
pub fn announce(db: State, edit tx: Tx, absence_id: Str, absence: Absence, step: AbsenceStep) {
  news = describe(step, db.name_of(absence.person_id), absence) else return
  days_left = absence.days.left_on(db.today(tx.now))
  cover = describe_cover(days_left.map(days => book.short_dates(db, days.dates())))
  for member in tx.members.list().items {
    if member.id != tx.user_id and access.may_be_mailed(member, absence.person_id) {
      notice = AbsenceNotice {
        to_id: member.id,
        absence_id,
        news,
        cover,
        revision: absence.revision,
      }

      AbsenceNotices {}.add(edit tx, member.id, notice)
    }
  }
}

// Returns none for a step that nobody is mailed.
fn describe(step: AbsenceStep, name: Str, absence: Absence) -> Text? {
  days = days_in_full(absence.days)
  match step {
    :recorded => "An absence has been recorded for {name}: {days}"
    :moved => "{name}'s absence has a new last day: {days}"
    :cancelled => "{name}'s absence has been cancelled: {days}"
    :reason_removed => none
  }
}

fn describe_cover(short_dates: List<Date>?) -> Text {
  dates = short_dates else return "Those days have passed."
  if dates.is_empty() { return "From today on, none of those days is short." }
  "From today on, cover is short on:\n{dates.map(in_full).join("\n")}"
}

AbsenceNotice is Mailable {
  fn letter(self, db: State, site_url: Href) -> Letter {
    absence = db.absences.get(@absence_id) else panic("no absence is erased")
    link: Href = "{site_url}/absences/{@absence_id}"
    Letter {
      reader_id: @to_id,
      about_id: @absence_id,
      person_id: absence.person_id,
      revision: @revision,
      latest_revision: absence.revision,
      subject: @news,
      text: "{@news}\n\n{@cover}\n\n{link}\n",
    }
  }
}

pub fn send_notices() { delivery.send_queued(AbsenceNotices {}) }
