// Mails the requester when their leave is decided, and the managers at any other step. A mail has
// the dates and a link, and never the reason or a note.
import json { Json }
import server/jobs
import server/members { Member }
import server/saved_state { Tx }
import ./access
import ./date_words { days_in_full }
import ./delivery { Letter }
import ./mail_settings { Mailer }
import ./request { Request, Step }
import ./roles { Role }
import ./state { database, State }

// Only a decision has a `decided_revision`, which is the one that it made.
data Notice {
  to_id: Text,
  request_id: Text,
  news: Text,
  decided_revision: Int? = none,
  revision: Int = 0,
}

Notice is Json { is_saved = true }

data Notices {}

Notices is jobs.Queue {
  name = "leave_notices"
  Value = Notice
}

// The mail is queued in the step's own transaction, so a crash can't lose it.
pub fn announce(db: State, edit tx: Tx, request_id: Str, request: Request, step: Step) {
  news = describe(step, db.name_of(request.person_id), request)
  decided_revision = if step.is_decision() { some(request.revision) } else { none }
  for member in tx.members.list().items {
    if member.id != tx.user_id and should_hear(member, request, step) {
      Notices {}.add(edit tx, member.id, Notice {
        to_id: member.id,
        request_id,
        news,
        decided_revision,
        revision: request.revision,
      })
    }
  }
}

fn should_hear(member: Member, request: Request, step: Step) -> Bool {
  if step.is_decision() { return member.id == request.person_id }
  member.role >= Role.manager.rank and not member.invited
}

fn describe(step: Step, name: Str, request: Request) -> Text {
  days = days_in_full(request.days)
  match step {
    :asked => "{name} has asked for leave: {days}"
    :changed => "{name} has sent a request again: {days}"
    :shortened => "{name} has shortened their leave: {days}"
    :withdrawn => "{name} has withdrawn a request: {days}"
    :accepted => "Your leave has been accepted: {days}"
    :returned => "Your request has been returned: {days}"
  }
}

// Sends the queued mail until the server stops. account_mail logs what's wrong with the settings.
pub fn send_notices() {
  (mailer, site_url) = (mail_settings.mailer(), mail_settings.site_url()) catch _ { return }
  Notices {}.run_calls(
    database,
    :one_peer,
    job => send(mailer, site_url, job),
    options: delivery.one_at_a_time,
  )
}

// A mail can be held up for days, so each try checks that it should still go.
fn send(mailer: Mailer, site_url: Href, job: jobs.Job<Notice>) {
  notice = job.value
  member = database.members().get(notice.to_id) else return
  request = database.state().requests.get(notice.request_id) else panic("no request is erased")
  if not access.may_be_mailed(member, request.person_id) { return }

  // If "accepted" came after "returned", the requester would stay away when they're needed.
  if notice.decided_revision is some(revision) and revision < request.revision { return }

  link: Href = "{site_url}/requests/{notice.request_id}"
  text = "{notice.news}\n\n{link}\n"
  letter = Letter {
    about_id: notice.request_id,
    revision: notice.revision,
    subject: notice.news,
    text,
  }

  delivery.send(mailer, member, letter, job)
}
