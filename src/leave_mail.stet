// Mails the requester when their leave is decided, and the managers at any other step. A mail has
// the dates and a link, and never the reason or a note.
import json { Json }
import server/jobs
import server/members { Member }
import server/saved_state { Tx }
import ./access
import ./date_words { days_in_full }
import ./delivery { Letter, Mailable }
import ./request { Request, Step }
import ./state { State }

// `revision` is the one that its step gave the request.
data Notice {
  to_id: Text,
  request_id: Text,
  news: Text,
  revision: Int = 0,
  is_decision: Bool = false,
}

Notice is Json {
  is_saved = true
  removed = ["decided_revision"]
}

// Earlier releases marked a decision with this field, and some of them saved no other revision.
data EarlierNotice { decided_revision: Int? = none }

EarlierNotice is Json

data Notices {}

Notices is jobs.Queue {
  name = "leave_notices"
  Value = Notice

  fn read(saved: jobs.SavedJson) -> Notice {
    notice = saved.read<Notice>()
    revision = json.decode<EarlierNotice>(saved.text()).decided_revision else return notice
    Notice { ..notice, revision, is_decision: true }
  }
}

// The mail is queued in the step's own transaction, so a crash can't lose it.
pub fn announce(db: State, edit tx: Tx, request_id: Str, request: Request, step: Step) {
  news = describe(step, db.name_of(request.person_id), request)
  for member in tx.members.list().items {
    if member.id != tx.user_id and should_hear(member, request, step) {
      Notices {}.add(edit tx, member.id, Notice {
        to_id: member.id,
        request_id,
        news,
        revision: request.revision,
        is_decision: step.is_decision(),
      })
    }
  }
}

// The requester hears each decision, and the rest of the audience every other step.
fn should_hear(member: Member, request: Request, step: Step) -> Bool {
  is_requester = member.id == request.person_id
  access.is_in_audience(member, request.person_id) and is_requester == step.is_decision()
}

fn describe(step: Step, name: Str, request: Request) -> Text {
  days = days_in_full(request.days)
  match step {
    :asked => "{name} has asked for leave: {days}"
    :changed => "{name} has sent a request again: {days}"
    :shortened => "{name} has shortened their leave: {days}"
    :withdrawn => "{name} has withdrawn a request: {days}"
    :accepted => "Your leave has been accepted: {days}"
    :returned => "Your request has been returned: {days}"
  }
}

Notice is Mailable {
  fn letter(self, db: State, site_url: Href) -> Letter {
    request = db.requests.get(@request_id) else panic("no request is erased")
    link: Href = "{site_url}/requests/{@request_id}"
    Letter {
      reader_id: @to_id,
      about_id: @request_id,
      person_id: request.person_id,
      revision: @revision,
      latest_revision: request.revision,
      is_decision: @is_decision,
      subject: @news,
      text: "{@news}\n\n{link}\n",
    }
  }
}

pub fn send_notices() { delivery.send_queued(Notices {}) }
