// What the server saves. Rows are held in memory, and each change is synced to a log on disk before
// the reply is sent.
import time { Date }
import tzdata
import server/members
import server/private_rows { Private }
import server/saved_state
import server/store
import ../share/week { Weekday, Weekdays, every_weekday }
import ./request { Event, Reason, Request, RequestIndexes }
import ./roles { Role }
import ./rules { guard_cover, guard_records, guard_requests, guard_setup }

// A form shows the message that follows each `where`.
pub type Name = Text
  where not it.is_blank() and it.char_count() <= 60, "Enter a name of up to 60 characters."

// `post_ids` are the posts that they're ticked for.
pub data Person {
  name: Name,
  workdays: Weekdays = every_weekday,
  post_ids: Set<Text> = Set(),
  has_left: Bool = false,
}

// A job that needs one person all day, on each of these weekdays.
pub data Post { name: Name, weekdays: Weekdays = every_weekday }

pub type State {
  pub people: store.Table<Text, Person> = store.Table(),  // by account id
  pub posts: store.Table<Text, Post> = store.Table(),     // by id, so the oldest comes first
  pub closed_days: store.Table<Date, Name> = store.Table(),
  pub time_zone: Text = "UTC",
  pub requests: store.Table<Text, Request, store.InMemory, RequestIndexes> = store.Table(),

  // These two belong to the requester, and can be read only through access.stet.
  pub reasons: store.Table<Text, Private<Reason>> = store.Table(),        // by request id
  pub history: store.Table<(Text, Int), Private<Event>> = store.Table(),  // by that and revision
}

pub State is store.Tables

pub const database = saved_state.Database<State>.new()

// Users sign in with an email address that they've shown is theirs. Their session is in a cookie.
pub const store_options: saved_state.Options = saved_state.Options {
  members: members.Options {
    token_transport: :cookie,
    names: :confirmed_emails,
    // This lets a manager who leaves be removed by another.
    top_role: Role.manager.rank,
  },
}

pub State is saved_state.Stored {
  keeps_members = true
  keeps_jobs = true
  staff_role = Role.manager.rank  // The lowest rank for an export that takes `Staff`.

  // This runs after every change, whatever made it.
  fn rules(before: State, after: State, edit tx: saved_state.Tx) {
    // A new table won't compile until it's listed here, as a reminder to give it a rule.
    State {
      people: _,
      posts: _,
      closed_days: _,
      time_zone: _,
      requests: _,
      reasons: _,
      history: _,
    } = after

    guard_setup(before, after, edit tx)
    guard_cover(before, after, edit tx)
    guard_requests(before, after, edit tx)
    guard_records(before, after, edit tx)
  }
}

pub fn State.name_of(self, person_id: Str) -> Text {
  @people.get(person_id)?.name else panic("every account has a person")
}

pub fn State.today(self, now: Moment) -> Date {
  zone = tzdata.load(@time_zone) else panic("only a known time zone is saved")
  zone.to_local(now).date
}

// Returns none if the workplace is closed on that date, or it's a weekend.
pub fn State.open_weekday(self, date: Date) -> Weekday? {
  if @closed_days.has(date) { none } else { week.weekday_of(date) }
}
