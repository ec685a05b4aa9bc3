// Starts a scene on a book that an earlier release saved. That let two people share a name, and
// didn't record who sent an invitation.
import server/members
import server/password_reset
import server/rules
import server/saved_state
import server/store
import ./main { play_with }
import ./state { Name, store_options }

data OldPerson { name: Name }

type OldState { people: store.Table<Text, OldPerson> = store.Table() }

OldState is store.Tables

OldState is saved_state.Stored {
  keeps_members = true
  keeps_jobs = true

  fn rules(_before: OldState, _after: OldState, edit _tx: saved_state.Tx) {}
}

const old_database = saved_state.Database<OldState>.new()

// Each invitee has a name, and the first part of their address.
pub fn play_on_old_book(invitees: [(Str, Str)], scene: fn()) {
  play_with(() => {
    save_old_book(invitees)
    main.main()
  }, scene)
}

fn save_old_book(invitees: [(Str, Str)]) {
  with saved_state.Store = old_database.open(store_options) {
    old_database.change(rules.no_caller(), (db, tx) => {
      for (name, login) in invitees {
        member = password_reset.invite(
          edit tx,
          "{login}@example.com",
          members.allowed_by_app(),
          old_database,
        )
        db.people.insert(member.id, OldPerson { name })
      }
    })
  }
}
