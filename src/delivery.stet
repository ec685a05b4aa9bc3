// Sends the queued mail about leave and absences, and drops what has gone stale.
import error
import smtp
import server/jobs
import server/mail
import server/rules
import ./access
import ./mail_settings { Mailer }
import ./state { State, database }

// A queued mail, with what the book now says of the request or the absence that it's about.
pub data Letter {
  reader_id: Text,
  about_id: Text,
  person_id: Text,  // whose request or absence that is
  revision: Int,    // the one that this mail's step gave it
  latest_revision: Int,
  is_decision: Bool = false,
  subject: Text,
  text: Text,
}

// What a queue of mail holds.
pub trait Mailable { letter(self, db: State, site_url: Href) -> Letter }

// How new a mail is. One that an earlier release queued has revision 0, so only its time tells.
pub data Recency { revision: Int, queued_at: Moment }

pub Recency is Ordered

// Sends a queue's mail until the server stops. account_mail logs what's wrong with the settings.
pub fn send_queued<Q: jobs.Queue of Mailable>(queue: Q) {
  (mailer, site_url) = (mail_settings.mailer(), mail_settings.site_url()) catch _ { return }

  // Each person's mails go one at a time, so that a slow one isn't overtaken by later news.
  options = jobs.Options { max_concurrent_per_owner: 1 }
  queue.run_calls(database, :one_peer, job => send(mailer, site_url, job), options: options)
}

// A mail can be held up for days, so each try checks that it should still go.
fn send<T: Mailable>(mailer: Mailer, site_url: Href, job: jobs.Job<T>) {
  letter = job.value.letter(database.state(), site_url)
  reader = database.members().get(letter.reader_id) else return
  if not access.may_be_mailed(reader, letter.person_id) { return }

  // Someone may act on a decision, as by staying away, so any later step makes it stale. The next
  // check would miss a step that's their own, or whose mail hasn't been tried yet.
  if letter.is_decision and letter.revision < letter.latest_revision { return }

  // Other news is worth having late, and a later step may not be mailed to this reader at all. So
  // it's dropped only if it would follow a newer mail, which can go ahead while this one waits.
  recency = Recency { revision: letter.revision, queued_at: job.added_at }
  if not takes_its_turn(reader.id, letter.about_id, recency) { return }

  address =
    smtp.Address.parse_international(reader.name) else fail jobs.give_up(error.other("bad address"))
  message = smtp.Mail {
    sender: smtp.Mailbox { name: "Leave With Cover", address: mailer.sender },
    to: [smtp.Mailbox { name: "", address }],
    subject: letter.subject,
    text: letter.text,
  }

  jobs.require_sent(mail.try_send_smtp(mailer.relay, job.idempotency_key, message))
}

// Returns false if a newer mail has been tried. This is saved before the relay is called, since a
// try that seems to fail, or that a crash cuts short, may still be delivered.
fn takes_its_turn(reader_id: Text, about_id: Text, recency: Recency) -> Bool {
  database.change(rules.no_caller(), (db, _) => {
    if db.newest_mails.get((reader_id, about_id)) is some(newest) and recency <= newest {
      return recency == newest
    }

    db.newest_mails.put((reader_id, about_id), recency)
    true
  })
}
