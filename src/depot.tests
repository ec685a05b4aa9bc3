// The helpers that tests share, and the small workplace that most scenes use. Ann can do reception,
// Bo can do dispatch, and Cy can do either. So any one of them can be away, but no two.
import calls { Edit, ExportCall, Seen }
import test_tabs { BrowserTab }
import time { Date }
import server/saved_state
import server/scenarios {
  Checkpoint, TestClient, anonymous, as_user, becomes_true, checkpoint, kill, last_as_reply, start,
}
import ../share/period { Period }
import ../share/week { Weekdays }
import ./absence_steps { AbsenceVersion }
import ./absences
import ./account
import ./leave { Asking, Version }
import ./people { Account, PersonDetails }
import ./posts { ListedPost, PostDetails, Tick }
import ./reason { Reason }
import ./requests { Summary }
import ./reset
import ./roles { Role }
import ./staffing
import ./state { Name, State }

pub data Depot { manager: TestClient, ann: TestClient, bo: TestClient, cy: TestClient }

pub fn open_depot() -> Depot {
  depot = Depot {
    manager: as_manager(),
    ann: invited("ann").0,
    bo: invited("bo").0,
    cy: invited("cy").0,
  }

  add_post(depot.manager, "Reception", ["ann", "cy"])
  add_post(depot.manager, "Dispatch", ["bo", "cy"])
  depot
}

// Kills the server, and starts it again on the same book.
pub fn restart() {
  kill()
  start([])
}

pub fn refusal_of<T: Owned>(client: TestClient, call: ExportCall<T>) -> Text {
  _ = client.send(call) catch e { return e.message }
  "It wasn't refused."
}

// ## Dates

// A scene starts on Monday, March 1, 2027.
pub fn march(day: Int) -> Date { Date.of(2027, 3, day) else panic("March has 31 days") }

pub fn march_days(first: Int, last: Int) -> Period {
  Period { first: march(first), last: march(last) }
}

// From one month and day in 2027 to another.
pub fn between(first: (Int, Int), last: (Int, Int)) -> Period {
  Period { first: in_2027(first), last: in_2027(last) }
}

pub fn in_2027(date: (Int, Int)) -> Date {
  Date.of(2027, date.0, date.1) else panic("no such date")
}

// ## Accounts

// The settings in `play` add this account.
pub fn as_manager() -> TestClient { signed_in("manager") }

pub fn signed_in(name: Str) -> TestClient {
  signing_in = Server.account.sign_in("{name}@example.com", "a-password")
  as_user(name).with_login(anonymous().post_call(signing_in))
}

pub fn sign_in_by_form(tab: BrowserTab, name: Str, password: Str) {
  tab.type("Email", "{name}@example.com")
  tab.type("Password", password)
  tab.click("Sign in")
}

// Returns someone whom the manager has invited, and their account's id.
pub fn invited(name: Str, role: Role = :employee) -> (TestClient, Text) {
  (manager, since) = (as_manager(), checkpoint())
  manager.send(Server.people.invite(name, "{name}@example.com", role))
  anonymous().send(Server.reset.set_password(mailed_code(name, since), "a-password"))
  (signed_in(name), id_of(manager, name))
}

// A login is the first part of someone's address.
pub fn account_of(manager: TestClient, login: Str) -> Account {
  everyone = manager.send(Server.people.list())
  everyone.first_where(it => it.email == "{login}@example.com") else panic("not listed")
}

pub fn id_of(manager: TestClient, login: Str) -> Text { account_of(manager, login).id }

pub fn set_workdays(manager: TestClient, login: Str, workdays: Weekdays) {
  person = account_of(manager, login)
  change = Edit.of(person.details, PersonDetails { ..person.details, workdays })
  _ = manager.send(Server.people.update(person.id, change))
}

// ## Mail

// The lines of each mail that the relay has been given for them.
pub fn mail_to(name: Str, since: Checkpoint) -> List<List<Text>> {
  sent = since.outgoing_calls("MAIL {name}@example.com")
  sent.map(call => last_as_reply([call]).body.trim().lines().map(line => Text(line)))
}

// Returns the code at the end of the link in the newest mail to them.
pub fn mailed_code(name: Str, since: Checkpoint) -> Text {
  to_them: Text = "MAIL {name.lower_ascii()}@example.com"
  expect becomes_true(20s, () => not since.outgoing_calls(to_them).is_empty())
  line = copy last_as_reply(since.outgoing_calls(to_them)).body.lines()[0]
  Text(line.cut('#').1 else line)
}

// ## Posts

pub fn add_post(manager: TestClient, name: Name, ticked: [Str]) {
  manager.send(Server.posts.add(PostDetails { name }))
  for person in ticked {
    manager.send(Server.posts.set_tick(tick_for(manager, person, name), true))
  }
}

pub fn post_named(client: TestClient, name: Str) -> ListedPost {
  listed = client.send(Server.staffing.overview()).posts
  listed.first_where(post => post.details.name == name) else panic("there's no such post")
}

pub fn tick_for(client: TestClient, name: Str, post: Str) -> Tick {
  everyone = client.send(Server.staffing.overview()).people
  person = everyone.first_where(it => it.name == name) else panic("there's no such person")
  Tick { person_id: person.id, post_id: post_named(client, post).id }
}

// ## Requests

// Asks for some days in March, and returns the request's id.
pub fn ask_for(person: TestClient, first: Int, last: Int, reason: Reason = "") -> Text {
  person.send(Server.leave.ask(Asking { days: march_days(first, last), reason }))
}

pub fn own_request(person: TestClient, id: Str) -> Summary {
  person.send(Server.requests.mine()).first_where(it => it.version.id == id)
    else panic("it isn't theirs")
}

pub fn version_of(person: TestClient, id: Str) -> Seen<Version> {
  Seen.of(own_request(person, id).version)
}

pub fn grant(manager: TestClient, person: TestClient, id: Str) {
  manager.send(Server.leave.accept(version_of(person, id)))
}

// ## Absences

// Reports an absence on some days in March, and returns its id.
pub fn report_absence(person: TestClient, first: Int, last: Int, reason: Reason = "") -> Text {
  person.send(Server.absence_steps.report(march_days(first, last), reason))
}

pub fn seen_absence(reader: TestClient, id: Str) -> Seen<AbsenceVersion> {
  Seen.of(reader.send(Server.absences.detail(id)).summary.version)
}

pub fn move_absence(person: TestClient, id: Str, last: Date) {
  person.send(Server.absence_steps.move_last_day(seen_absence(person, id), last))
}

pub fn cancel_absence(person: TestClient, id: Str) {
  person.send(Server.absence_steps.cancel(seen_absence(person, id)))
}

// ## The book's rules

// Returns the name of the first rule that an edit of this book breaks, or "" if it breaks none.
// Unless `managers` says otherwise, Mo is the only manager.
pub fn broken_rule(
  before: State,
  user_id: Str,
  now: Moment,
  managers: [Str] = ["mo"],
  make_edit: fn(edit State),
) -> Text {
  role: Role = if managers.has(user_id) { :manager } else { :employee }
  var after = copy before, tx = saved_state.fake_tx(user_id, now, role.rank)
  make_edit(edit after)
  saved_state.run_rules(before, after, edit tx)
  tx.broken_rule.map(rule => "{rule}") else ""
}
