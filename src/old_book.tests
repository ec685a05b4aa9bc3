// Starts a scene on a book that an earlier release saved. That let two people share a name, didn't
// record who sent an invitation, had one working week for each person, and had no absences.
import server/members
import server/password_reset
import server/private_rows { Private }
import server/rules
import server/saved_state
import server/scenarios
import server/store
import ../share/period { Period }
import ../share/week { Weekdays, every_weekday }
import ./calendar
import ./depot { as_manager, march_days }
import ./main { play_with }
import ./reason { Reason }
import ./request { Request, RequestIndexes }
import ./review
import ./state { Name, Post, store_options }

data OldPerson { name: Name, workdays: Weekdays }

type OldState {
  people: store.Table<Text, OldPerson> = store.Table(),
  posts: store.Table<Text, Post> = store.Table(),
  requests: store.Table<Text, Request, store.InMemory, RequestIndexes> = store.Table(),
  reasons: store.Table<Text, Private<Reason>> = store.Table(),
}

OldState is store.Tables

OldState is saved_state.Stored {
  keeps_members = true
  keeps_jobs = true

  fn rules(_before: OldState, _after: OldState, edit _tx: saved_state.Tx) {}
}

const old_database = saved_state.Database<OldState>.new()

// Each invitee has a name, and the first part of their address.
pub fn play_on_old_book(
  invitees: [(Str, Str)],
  accepted_leave: Period? = none,
  workdays: Weekdays = every_weekday,
  posts: [Str] = [],
  scene: fn(),
) {
  play_with(() => {
    save_old_book(invitees, accepted_leave, workdays, posts)
    main.main()
  }, scene)
}

fn save_old_book(
  invitees: [(Str, Str)],
  accepted_leave: Period?,
  workdays: Weekdays,
  posts: [Str],
) {
  with saved_state.Store = old_database.open(store_options) {
    old_database.change(rules.no_caller(), (db, tx) => {
      for name in posts { db.posts.insert(name, Post { name }) }
      for (name, login) in invitees {
        member = password_reset.invite(
          edit tx,
          "{login}@example.com",
          members.allowed_by_app(),
          old_database,
        )
        db.people.insert(member.id, OldPerson { name, workdays })
        days = accepted_leave else continue
        db.requests.insert(login, Request { person_id: member.id, days, status: :accepted })
        db.reasons.insert(login, Private<Reason>(member.id, "A wedding"))
      }
    })
  }
}

test "a book from before absences opens, with its leave and no absences" with scenarios {
  play_on_old_book([("Ann", "ann")], accepted_leave: march_days(8, 9), () => {
    manager = as_manager()
    expect manager.send(Server.review.in_year(none)).requests
        .map(it => (it.name, it.days, Text(it.reason)))
      == [("Ann", march_days(8, 9), "A wedding")]
    expect manager.send(Server.calendar.month(none)).days.count(day => day.away.size == 1) == 2
    expect manager.send(Server.review.absences_in_year(none)).absences.is_empty()
  })
}
