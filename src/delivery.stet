// Sends a mail about leave or an absence, from the job that was queued for it.
import error
import smtp
import server/jobs
import server/mail
import server/members { Member }
import server/rules
import ./mail_settings { Mailer }
import ./state { database }

// Each person's mails go one at a time, so that a slow one isn't overtaken by later news.
pub const one_at_a_time: jobs.Options = jobs.Options { max_concurrent_per_owner: 1 }

// `revision` is the one that its step gave the request or the absence that it's about.
pub data Letter { about_id: Text, revision: Int, subject: Text, text: Text }

// How new a mail is. One that an earlier release queued has revision 0, so only its time tells.
pub data Recency { revision: Int, queued_at: Moment }

pub Recency is Ordered

// A mail that has failed waits while newer ones go ahead, so it's dropped once one of those has
// been tried.
pub fn send<T>(mailer: Mailer, reader: Member, letter: Letter, job: jobs.Job<T>) {
  recency = Recency { revision: letter.revision, queued_at: job.added_at }
  if not takes_its_turn(reader.id, letter.about_id, recency) { return }

  address =
    smtp.Address.parse_international(reader.name) else fail jobs.give_up(error.other("bad address"))
  message = smtp.Mail {
    sender: smtp.Mailbox { name: "Leave With Cover", address: mailer.sender },
    to: [smtp.Mailbox { name: "", address }],
    subject: letter.subject,
    text: letter.text,
  }

  jobs.require_sent(mail.try_send_smtp(mailer.relay, job.idempotency_key, message))
}

// Returns false if a newer mail has been tried. This is saved before the relay is called, since a
// try that seems to fail, or that a crash cuts short, may still be delivered.
fn takes_its_turn(reader_id: Text, about_id: Text, recency: Recency) -> Bool {
  database.change(rules.no_caller(), (db, _) => {
    if db.newest_mails.get((reader_id, about_id)) is some(newest) and recency <= newest {
      return recency == newest
    }

    db.newest_mails.put((reader_id, about_id), recency)
    true
  })
}
