// This breaks the rule about mail on purpose.
import ./delivery { Recency }
import ./depot { broken_rule }

fn note_mail(edit db: State, revision: Int) {
  db.newest_mails.put(("mo", "anns"), Recency { revision, queued_at: Moment.epoch() })
}

fn broken_by(make_edit: fn(edit State)) -> Text {
  var before = State {}
  note_mail(edit before, 2)
  broken_rule(before, "", Moment.epoch(), make_edit)
}

test "no mail takes its turn after a newer one" {
  expect broken_by(db => note_mail(edit db, 3)) == ""
  expect broken_by(db => note_mail(edit db, 1)).contains("a newer one")
  expect broken_by(db => db.newest_mails.remove(("mo", "anns"))).contains("a newer one")
}
