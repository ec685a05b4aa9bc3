// What the server saves. Rows are held in memory, and each change is synced to a log on disk before
// the reply is sent.
import time { Date }
import tzdata
import server/members
import server/private_rows { Private }
import server/saved_state
import server/store
import ../share/names { name_key }
import ../share/week { Weekdays, every_weekday }
import ./absence { Absence, AbsenceEvent, AbsenceIndexes }
import ./absence_rules
import ./allowance { Tally }
import ./cover_spec
import ./delivery { Recency }
import ./person { Person }
import ./reason { Reason }
import ./request { Event, Request, RequestIndexes }
import ./roles { Role }
import ./rules
import ./shift { Shift }

// A form shows the message that follows each `where`.
pub type Name = Text
  where not it.is_blank() and it.char_count() <= 60, "Enter a name of up to 60 characters."

// A job that needs one person all day, on each of these weekdays.
pub data Post { name: Name, weekdays: Weekdays = every_weekday }

pub type State {
  pub people: store.Table<Text, Person> = store.Table(),  // by account id
  pub posts: store.Table<Text, Post> = store.Table(),     // by id, so the oldest comes first
  pub closed_days: store.Table<Date, Name> = store.Table(),
  pub time_zone: Text = "UTC",
  pub requests: store.Table<Text, Request, store.InMemory, RequestIndexes> = store.Table(),
  pub tallies: store.Table<Text, Tally> = store.Table(),  // by account id

  // These two belong to the requester, and can be read only through access.stet.
  pub reasons: store.Table<Text, Private<Reason>> = store.Table(),        // by request id
  pub history: store.Table<(Text, Int), Private<Event>> = store.Table(),  // by that and revision

  // An absence's reason and history are kept in the same way, and belong to whoever is absent.
  // A reason that has been removed has no row.
  pub absences: store.Table<Text, Absence, store.InMemory, AbsenceIndexes> = store.Table(),
  pub absence_reasons: store.Table<Text, Private<Reason>> = store.Table(),
  pub absence_history: store.Table<(Text, Int), Private<AbsenceEvent>> = store.Table(),

  // A person goes when their invitation is withdrawn, but their absences stay and need a name.
  pub withdrawn_names: store.Table<Text, Name> = store.Table(),  // by account id

  // The newest mail that has been tried, by its reader's id and that of its request or absence.
  pub newest_mails: store.Table<(Text, Text), Recency> = store.Table(),
}

pub State is store.Tables

pub const database = saved_state.Database<State>.new()

// Users sign in with an email address that they've shown is theirs. Their session is in a cookie.
pub const store_options: saved_state.Options = saved_state.Options {
  members: members.Options {
    token_transport: :cookie,
    names: :confirmed_emails,
    // This lets a manager who leaves be removed by another.
    top_role: Role.manager.rank,
  },
}

pub State is saved_state.Stored {
  keeps_members = true
  keeps_jobs = true
  staff_role = Role.manager.rank  // The lowest rank for an export that takes `Staff`.

  // This runs after every change, whatever made it. If a rule is broken, nothing is saved.
  // Each `proved require` also shows that no mutation can break that rule.
  fn rules(before: State, after: State, edit tx: saved_state.Tx) {
    // A new table won't compile until it's listed here, as a reminder to give it a rule.
    State {
      people: _,
      posts: _,
      closed_days: _,
      time_zone: _,
      requests: _,
      tallies: _,
      reasons: _,
      history: _,
      absences: _,
      absence_reasons: _,
      absence_history: _,
      withdrawn_names: _,
      newest_mails: _,
    } = after

    (is_manager, today) = (tx.role >= Role.manager.rank, before.today(tx.now))

    kept_cover = tx.keeps_rule(
      "leave is accepted only if it leaves no more posts unfilled",
      rules.leaves_posts_filled(before, after),
    )
    proved require kept_cover

    // That rule and `leave.accept` share a check. This says what the check is for, without it.
    if not tx.skips_proof {
      proved require cover_spec.new_leave_is_spared(before, after)
    }

    kept_decisions = tx.keeps_rule(
      "only a manager accepts or returns a request",
      is_manager or rules.decides_nothing(before, after),
    )
    proved require kept_decisions

    kept_setup = tx.keeps_rule(
      "only a manager changes how the workplace is set up",
      is_manager or rules.same_setup(before, after, tx.user_id),
    )
    proved require kept_setup

    kept_free_names = tx.keeps_rule(
      "nobody is given a name that someone else has",
      rules.new_names_are_free(before, after, tx.user_id),
    )
    proved require kept_free_names

    if not tx.skips_proof {
      proved require cover_spec.past_working_days_stay(before, after, today)
    }

    kept_names = tx.keeps_rule(
      "nobody asks for, changes or withdraws someone else's leave",
      rules.in_own_name(before, after, tx.user_id),
    )
    proved require kept_names

    kept_reasons = tx.keeps_rule(
      "only the requester writes a reason",
      rules.only_own_reasons(before, after, tx.user_id),
    )
    proved require kept_reasons

    kept_records = tx.keeps_rule(
      "no request is erased, and no history is rewritten",
      rules.nothing_erased(before, after),
    )
    proved require kept_records

    kept_withdrawals = tx.keeps_rule(
      "a withdrawn request stays withdrawn",
      after.requests.all_old_rows(before.requests, request => request.status is not :withdrawn),
    )
    proved require kept_withdrawals

    kept_past_leave = tx.keeps_rule(
      "days of leave that have passed stay in the book",
      rules.past_leave_stays(before, after, today),
    )
    proved require kept_past_leave

    kept_days = tx.keeps_rule(
      "accepting books just the days that are left, and returning changes none",
      rules.decides_days_left(before, after, today),
    )
    proved require kept_days

    kept_revisions = tx.keeps_rule(
      "each edit of a request or its reason is a new revision, with a line in its history",
      rules.edits_are_revisions(before, after),
    )
    proved require kept_revisions

    kept_secrets = tx.keeps_rule(
      "a request's reason and history belong to its requester",
      rules.secrets_are_requesters(before, after),
    )
    proved require kept_secrets

    kept_allowance = tx.keeps_rule(
      "each request that's sent counts toward its requester's daily allowance",
      rules.within_allowance(before, after, tx.now),
    )
    proved require kept_allowance

    kept_own_absences = tx.keeps_rule(
      "only the person or a manager records or changes an absence",
      is_manager or absence_rules.only_own(before, after, tx.user_id),
    )
    proved require kept_own_absences

    kept_absences = tx.keeps_rule(
      "an absence stays on record, and is only moved or cancelled while it stands",
      absence_rules.stay_on_record(before, after),
    )
    proved require kept_absences

    kept_past_absence = tx.keeps_rule(
      "only a manager takes away a day of absence that has passed",
      is_manager or absence_rules.past_days_stay(before, after, today),
    )
    proved require kept_past_absence

    kept_absence_revisions = tx.keeps_rule(
      "each edit of an absence is a new revision, with a line in its history",
      absence_rules.edits_are_revisions(before, after),
    )
    proved require kept_absence_revisions

    kept_absence_secrets = tx.keeps_rule(
      "an absence's reason and history belong to whoever is absent",
      absence_rules.secrets_are_the_persons(before, after),
    )
    proved require kept_absence_secrets

    kept_removals = tx.keeps_rule(
      "only a manager removes an absence's reason, and it's never given another",
      absence_rules.reasons_only_go(before, after, is_manager),
    )
    proved require kept_removals

    kept_absence_allowance = tx.keeps_rule(
      "recording or moving an absence counts toward its sender's daily allowance",
      absence_rules.within_allowance(before, after, tx.user_id, tx.now),
    )
    proved require kept_absence_allowance

    kept_mail_order = tx.keeps_rule(
      "no mail takes its turn after a newer one",
      rules.mail_only_gets_newer(before, after),
    )
    proved require kept_mail_order

    // No mutation can break what `invariants` guards.
    if not tx.skips_proof {
      proved require if rules.has_no_day_twice(before) { rules.has_no_day_twice(after) }
      proved require if absence_rules.has_no_day_twice(before) {
        absence_rules.has_no_day_twice(after)
      }
    }
  }

  // This runs after every change too. A new release also runs it on the rows that it starts with,
  // which the proofs in `rules` take for granted.
  fn invariants(before: State, after: State, edit checks: saved_state.Checks) {
    none_twice = rules.no_day_asked_twice(before, after)
    checks.guard_rule("nobody has two requests for the same day", none_twice)
    none_absent_twice = absence_rules.no_day_recorded_twice(before, after)
    checks.guard_rule("nobody has two absences for the same day", none_absent_twice)
  }
}

pub fn State.name_of(self, person_id: Str) -> Text {
  if @people.get(person_id) is some(person) { return person.name }
  @withdrawn_names.get(person_id) else panic("every account has a person")
}

// Whether anyone but this person has the name, even someone who is invited or has left.
pub fn State.has_namesake(self, person_id: Str, name: Str) -> Bool {
  claim result == any id: Text {
    id != person_id and @people.row(id) is some(other) and name_key(other.name) == name_key(name)
  }

  wanted = name_key(name)
  @people.all().to_list().any(((id, other)) => id != person_id and name_key(other.name) == wanted)
}

pub fn State.has_left(self, person_id: Str) -> Bool { @people.get(person_id)?.has_left == true }

pub fn State.today(self, now: Moment) -> Date {
  zone = tzdata.load(@time_zone) else panic("only a known time zone is saved")
  zone.to_local(now).date
}

// Returns none if the workplace is closed on that date, or it's a weekend.
pub fn State.open_shift(self, date: Date) -> Shift? {
  claim (result is not none) == cover_spec.is_open(self, date)
  claim if result is some(shift) { cover_spec.falls_on(date, shift) }

  if @closed_days.has(date) { return none }
  Shift { weekday: try week.weekday_of(date), date }
}
