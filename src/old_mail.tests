// Starts the server on a book with mail that an earlier release queued, and couldn't send.
import json { Json }
import server/jobs
import server/members
import server/rules
import server/saved_state
import server/scenarios { Checkpoint, wait }
import server/store
import ./absence { Absence, AbsenceIndexes }
import ./depot { mail_to, march_days }
import ./main { play_with }
import ./request { Request, RequestIndexes }
import ./roles { Role }
import ./state { store_options }

with scenarios

// These are written out, so that they don't follow a change to the program's own forms.
data OldNotice {
  to_id: Text,
  request_id: Text,
  news: Text,
  decided_revision: Int? = none,
  revision: Int = 0,
}

data OldAbsenceNotice { to_id: Text, absence_id: Text, news: Text, cover: Text, revision: Int }

OldNotice is Json { is_saved = true }
OldAbsenceNotice is Json { is_saved = true }

data OldNotices {}

OldNotices is jobs.Queue {
  name = "leave_notices"
  Value = OldNotice
}

data OldAbsenceNotices {}

OldAbsenceNotices is jobs.Queue {
  name = "absence_notices"
  Value = OldAbsenceNotice
}

type OldState {
  requests: store.Table<Text, Request, store.InMemory, RequestIndexes> = store.Table(),
  absences: store.Table<Text, Absence, store.InMemory, AbsenceIndexes> = store.Table(),
}

OldState is store.Tables

OldState is saved_state.Stored {
  keeps_members = true
  keeps_jobs = true

  fn rules(_before: OldState, _after: OldState, edit _tx: saved_state.Tx) {}
}

const old_database = saved_state.Database<OldState>.new()

// The manager is to hear of Ann's absence, and of a request that's now at its third revision.
fn save_old_mail(decided_revision: Int?, revision: Int) {
  with saved_state.Store = old_database.open(store_options) {
    members.add_admin_from_env("ADMIN_EMAIL", "ADMIN_PASSWORD", old_database, Role.manager.rank)
    to_id = old_database.members().list().items[0].id
    old_database.change(rules.no_caller(), (db, tx) => {
      (person_id, days) = (if decided_revision is none { "bo" } else { to_id }, march_days(1, 1))
      db.requests.insert("trip", Request { person_id, days, status: :accepted, revision: 3 })
      OldNotices {}.add(edit tx, to_id, OldNotice {
        to_id,
        request_id: "trip",
        news: "About leave",
        decided_revision,
        revision,
      })

      db.absences.insert("flu", Absence { person_id: "ann", days, revision: 1 })
      OldAbsenceNotices {}.add(edit tx, to_id, OldAbsenceNotice {
        to_id,
        absence_id: "flu",
        news: "About an absence",
        cover: "About cover",
        revision: 1,
      })
    })
  }
}

test "an earlier release's mail goes as it was written, unless it's a decision that's out of date" {
  // Still earlier releases saved no `revision`, which then reads as 0.
  (decided_revision, revision, is_sent) = each<(Int?, Int, Bool)>(
    (none, 1, true),
    (none, 0, true),
    (some(3), 3, true),
    (some(3), 0, true),
    (some(2), 2, false),
    (some(2), 0, false),
  )

  play_with(
    () => {
      save_old_mail(decided_revision, revision)
      main.main()
    },
    () => {
      wait(1h)
      mails = mail_to("manager", Checkpoint {})
      expect mails.size == if is_sent { 2 } else { 1 }
      expect mails.has(["About leave", "", "https://app.example/requests/trip"]) == is_sent
      expect mails.has([
        "About an absence", "", "About cover", "", "https://app.example/absences/flu",
      ])
    },
  )
}
