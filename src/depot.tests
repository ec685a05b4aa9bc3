// The small workplace that most scenes use. Ann can do reception, Bo can do dispatch, and Cy can do
// either. So any one of them can be away, but no two.
import calls { Seen }
import time { Date }
import server/scenarios { TestClient }
import ../share/period { Period }
import ./absence_steps { AbsenceVersion }
import ./absences
import ./account { as_manager }
import ./leave { Asking, Version }
import ./people { invited }
import ./posts { ListedPost, PostDetails, Tick }
import ./request { Reason }
import ./requests { Summary }
import ./staffing
import ./state { Name }

pub data Depot { manager: TestClient, ann: TestClient, bo: TestClient, cy: TestClient }

pub fn open_depot() -> Depot {
  depot = Depot {
    manager: as_manager(),
    ann: invited("ann").0,
    bo: invited("bo").0,
    cy: invited("cy").0,
  }

  add_post(depot.manager, "Reception", ["ann", "cy"])
  add_post(depot.manager, "Dispatch", ["bo", "cy"])
  depot
}

pub fn add_post(manager: TestClient, name: Name, ticked: [Str]) {
  manager.send(Server.posts.add(PostDetails { name }))
  for person in ticked {
    manager.send(Server.posts.set_tick(tick_for(manager, person, name), true))
  }
}

pub fn post_named(client: TestClient, name: Str) -> ListedPost {
  listed = client.send(Server.staffing.overview()).posts
  listed.first_where(post => post.details.name == name) else panic("there's no such post")
}

pub fn tick_for(client: TestClient, name: Str, post: Str) -> Tick {
  everyone = client.send(Server.staffing.overview()).people
  person = everyone.first_where(it => it.name == name) else panic("there's no such person")
  Tick { person_id: person.id, post_id: post_named(client, post).id }
}

// A scene starts on Monday, March 1, 2027.
pub fn march(day: Int) -> Date { Date.of(2027, 3, day) else panic("March has 31 days") }

pub fn march_days(first: Int, last: Int) -> Period {
  Period { first: march(first), last: march(last) }
}

// Asks for some days in March, and returns the request's id.
pub fn ask_for(person: TestClient, first: Int, last: Int, reason: Reason = "") -> Text {
  person.send(Server.leave.ask(Asking { days: march_days(first, last), reason }))
}

pub fn own_request(person: TestClient, id: Str) -> Summary {
  person.send(Server.requests.mine()).first_where(it => it.version.id == id)
    else panic("it isn't theirs")
}

pub fn version_of(person: TestClient, id: Str) -> Seen<Version> {
  Seen.of(own_request(person, id).version)
}

pub fn grant(manager: TestClient, person: TestClient, id: Str) {
  manager.send(Server.leave.accept(version_of(person, id)))
}

// Reports an absence on some days in March, and returns its id.
pub fn report_absence(person: TestClient, first: Int, last: Int, reason: Reason = "") -> Text {
  person.send(Server.absence_steps.report(march_days(first, last), reason))
}

pub fn seen_absence(reader: TestClient, id: Str) -> Seen<AbsenceVersion> {
  Seen.of(reader.send(Server.absences.detail(id)).summary.version)
}

pub fn move_absence(person: TestClient, id: Str, last: Date) {
  person.send(Server.absence_steps.move_last_day(seen_absence(person, id), last))
}

pub fn cancel_absence(person: TestClient, id: Str) {
  person.send(Server.absence_steps.cancel(seen_absence(person, id)))
}
