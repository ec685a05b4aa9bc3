// Mails the requester when their leave is decided, and the managers at any other step. A mail has
// the dates and a link, and never the reason or a note.
import error
import json { Json }
import smtp
import server/jobs
import server/mail
import server/members { Member }
import server/saved_state { Tx }
import ./access
import ./date_words { in_full }
import ./mail_settings { Mailer }
import ./request { Request, Step }
import ./roles { Role }
import ./state { database, State }

// Only a decision has a `decided_revision`, which is the one that it made.
data Notice { to_id: Text, request_id: Text, news: Text, decided_revision: Int? = none }

Notice is Json { is_saved = true }

data Notices {}

Notices is jobs.Queue {
  name = "leave_notices"
  Value = Notice
}

// The mail is queued in the step's own transaction, so a crash can't lose it.
pub fn announce(db: State, edit tx: Tx, request_id: Str, request: Request, step: Step) {
  news = describe(step, db.name_of(request.person_id), request)
  decided_revision = if step.is_decision() { some(request.revision) } else { none }
  for member in tx.members.list().items {
    if member.id != tx.user_id and should_hear(member, request, step) {
      Notices {}.add(edit tx, member.id, Notice {
        to_id: member.id,
        request_id,
        news,
        decided_revision,
      })
    }
  }
}

fn should_hear(member: Member, request: Request, step: Step) -> Bool {
  if step.is_decision() { return member.id == request.person_id }
  member.role >= Role.manager.rank and not member.invited
}

fn describe(step: Step, name: Str, request: Request) -> Text {
  (first, last) = (request.days.first, request.days.last)
  days = if first == last { in_full(first) } else { "{in_full(first)} to {in_full(last)}" }
  match step {
    :asked => "{name} has asked for leave: {days}"
    :changed => "{name} has sent a request again: {days}"
    :shortened => "{name} has shortened their leave: {days}"
    :withdrawn => "{name} has withdrawn a request: {days}"
    :accepted => "Your leave has been accepted: {days}"
    :returned => "Your request has been returned: {days}"
  }
}

// Sends the queued mail until the server stops. account_mail logs what's wrong with the settings.
pub fn send_notices() {
  (mailer, site_url) = (mail_settings.mailer(), mail_settings.site_url()) catch _ { return }

  // Each person's mails go one at a time, so that a slow one isn't overtaken by later news.
  options = jobs.Options { max_concurrent_per_owner: 1 }
  Notices {}.run_calls(database, :one_peer, job => send(mailer, site_url, job), options: options)
}

// A mail can be held up for days, so each try checks that it should still go.
fn send(mailer: Mailer, site_url: Href, job: jobs.Job<Notice>) {
  notice = job.value
  member = database.members().get(notice.to_id) else return
  request = database.state().requests.get(notice.request_id) else panic("no request is erased")
  if not access.may_be_mailed(member, request) { return }

  // If "accepted" came after "returned", the requester would stay away when they're needed.
  if notice.decided_revision is some(revision) and revision < request.revision { return }

  address =
    smtp.Address.parse_international(member.name) else fail jobs.give_up(error.other("bad address"))
  link: Href = "{site_url}/requests/{notice.request_id}"
  message = smtp.Mail {
    sender: smtp.Mailbox { name: "Leave With Cover", address: mailer.sender },
    to: [smtp.Mailbox { name: "", address }],
    subject: notice.news,
    text: "{notice.news}\n\n{link}\n",
  }

  jobs.require_sent(mail.try_send_smtp(mailer.relay, job.idempotency_key, message))
}
