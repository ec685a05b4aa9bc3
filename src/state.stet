// What the server saves. Rows are held in memory, and each change is synced to a log on disk before
// the reply is sent.
import time { Date }
import tzdata
import server/members
import server/private_rows { Private }
import server/saved_state
import server/store
import ../share/names { name_key }
import ../share/week { Weekdays, every_weekday }
import ./absence { Absence, AbsenceEvent, AbsenceIndexes }
import ./absence_rules
import ./allowance { Tally }
import ./allowance_rules
import ./cover_spec
import ./delivery { Recency }
import ./mail_rules
import ./person { Person }
import ./reason { Reason }
import ./request { Event, Request, RequestIndexes }
import ./request_rules
import ./roles { Role }
import ./setup_rules
import ./shift { Shift }

// A form shows the message that follows each `where`.
pub type Name = Text
  where not it.is_blank() and it.char_count() <= 60, "Enter a name of up to 60 characters."

// A job that needs one person all day, on each of these weekdays.
pub data Post { name: Name, weekdays: Weekdays = every_weekday }

pub type State {
  pub people: store.Table<Text, Person> = store.Table(),  // by account id
  pub posts: store.Table<Text, Post> = store.Table(),     // by id, so the oldest comes first
  pub closed_days: store.Table<Date, Name> = store.Table(),
  pub time_zone: Text = "UTC",
  pub requests: store.Table<Text, Request, store.InMemory, RequestIndexes> = store.Table(),
  pub tallies: store.Table<Text, Tally> = store.Table(),  // by account id

  // These two belong to the requester, and can be read only through access.stet.
  pub reasons: store.Table<Text, Private<Reason>> = store.Table(),        // by request id
  pub history: store.Table<(Text, Int), Private<Event>> = store.Table(),  // by that and revision

  // An absence's reason and history are kept in the same way, and belong to whoever is absent.
  // A reason that has been removed has no row.
  pub absences: store.Table<Text, Absence, store.InMemory, AbsenceIndexes> = store.Table(),
  pub absence_reasons: store.Table<Text, Private<Reason>> = store.Table(),
  pub absence_history: store.Table<(Text, Int), Private<AbsenceEvent>> = store.Table(),

  // A person goes when their invitation is withdrawn, but their absences stay and need a name.
  pub withdrawn_names: store.Table<Text, Name> = store.Table(),  // by account id

  // The newest mail that has been tried, by its reader's id and that of its request or absence.
  pub newest_mails: store.Table<(Text, Text), Recency> = store.Table(),
}

pub State is store.Tables

pub const database = saved_state.Database<State>.new()

// Users sign in with an email address that they've shown is theirs. Their session is in a cookie.
pub const store_options: saved_state.Options = saved_state.Options {
  members: members.Options {
    token_transport: :cookie,
    names: :confirmed_emails,
    // This lets a manager who leaves be removed by another.
    top_role: Role.manager.rank,
  },
}

pub State is saved_state.Stored {
  keeps_members = true
  keeps_jobs = true
  staff_role = Role.manager.rank  // The lowest rank for an export that takes `Staff`.

  // This runs after every change, whatever made it. If a rule is broken, nothing is saved. Each
  // subject's rules have a file, where a `proved require` shows that no mutation can break one. The
  // mutations test the same things first, so that they can say what's wrong.
  fn rules(before: State, after: State, edit tx: saved_state.Tx) {
    // A new table won't compile until it's listed here, as a reminder to give it a rule.
    State {
      people: _,
      posts: _,
      closed_days: _,
      time_zone: _,
      requests: _,
      tallies: _,
      reasons: _,
      history: _,
      absences: _,
      absence_reasons: _,
      absence_history: _,
      withdrawn_names: _,
      newest_mails: _,
    } = after

    (is_manager, today) = (tx.role >= Role.manager.rank, before.today(tx.now))
    setup_rules.keep(before, after, edit tx, is_manager, today)
    request_rules.keep(before, after, edit tx, is_manager, today)
    absence_rules.keep(before, after, edit tx, is_manager, today)
    allowance_rules.keep(before, after, edit tx)
    mail_rules.keep(before, after, edit tx)

    // No mutation can break what `invariants` guards. Keep these lines here: the five functions'
    // proofs are passed on to each mutation only if this one has a `proved require` of its own.
    if not tx.skips_proof {
      proved require if request_rules.has_no_day_twice(before) {
        request_rules.has_no_day_twice(after)
      }

      proved require if absence_rules.has_no_day_twice(before) {
        absence_rules.has_no_day_twice(after)
      }
    }
  }

  // This runs after every change too. A new release also runs it on the rows that it starts with,
  // which the proofs in `rules` take for granted.
  fn invariants(before: State, after: State, edit checks: saved_state.Checks) {
    none_twice = request_rules.no_day_asked_twice(before, after)
    checks.guard_rule("nobody has two requests for the same day", none_twice)
    none_absent_twice = absence_rules.no_day_recorded_twice(before, after)
    checks.guard_rule("nobody has two absences for the same day", none_absent_twice)
  }
}

pub fn State.name_of(self, person_id: Str) -> Text {
  if @people.get(person_id) is some(person) { return person.name }
  @withdrawn_names.get(person_id) else panic("every account has a person")
}

// Whether anyone but this person has the name, even someone who is invited or has left.
pub fn State.has_namesake(self, person_id: Str, name: Str) -> Bool {
  claim result == any id: Text {
    id != person_id and @people.row(id) is some(other) and name_key(other.name) == name_key(name)
  }

  wanted = name_key(name)
  @people.all().to_list().any(((id, other)) => id != person_id and name_key(other.name) == wanted)
}

pub fn State.has_left(self, person_id: Str) -> Bool { @people.get(person_id)?.has_left == true }

pub fn State.today(self, now: Moment) -> Date {
  zone = tzdata.load(@time_zone) else panic("only a known time zone is saved")
  zone.to_local(now).date
}

// Returns none if the workplace is closed on that date, or it's a weekend.
pub fn State.open_shift(self, date: Date) -> Shift? {
  claim (result is not none) == cover_spec.is_open(self, date)
  claim if result is some(shift) { cover_spec.falls_on(date, shift) }

  if @closed_days.has(date) { return none }
  Shift { weekday: try week.weekday_of(date), date }
}
