// Sends a mail about leave or an absence, from the job that was queued for it.
import error
import smtp
import server/jobs
import server/mail
import server/members { Member }
import ./mail_settings { Mailer }

// Each person's mails go one at a time, so that a slow one isn't overtaken by later news.
pub const one_at_a_time: jobs.Options = jobs.Options { max_concurrent_per_owner: 1 }

pub fn send(mailer: Mailer, reader: Member, subject: Str, text: Str, idempotency_key: Str) {
  address =
    smtp.Address.parse_international(reader.name) else fail jobs.give_up(error.other("bad address"))
  message = smtp.Mail {
    sender: smtp.Mailbox { name: "Leave With Cover", address: mailer.sender },
    to: [smtp.Mailbox { name: "", address }],
    subject,
    text,
  }

  jobs.require_sent(mail.try_send_smtp(mailer.relay, idempotency_key, message))
}
