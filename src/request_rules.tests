// These tests break each rule about requests on purpose, including their allowance. The mutations
// never do, so nothing else would notice if a rule were weakened or removed.
import time
import server/private_rows { Private }
import ./allowance { Tally }
import ./depot { broken_rule, march, march_days }
import ./person { Person }
import ./reason { Reason }
import ./request { Event, Status }
import ./state { Post }

fn is_allowed(user_id: Str, make_edit: fn(edit State)) -> Bool {
  broken_rule(sample_state(), user_id, Moment.epoch(), make_edit) == ""
}

// An edit may break several rules, so this takes some words from the one that's being tested.
fn breaks(words: Str, user_id: Str, make_edit: fn(edit State)) -> Bool {
  broken_rule(sample_state(), user_id, Moment.epoch(), make_edit).contains(words)
}

// Either Ann or Bo has to be on reception. Ann has March 8 to 10 off, and Bo is waiting to hear
// about March 11 and 12.
fn sample_state() -> State {
  var db = State {}
  db.posts.insert("reception", Post { name: "Reception" })
  db.people.insert("ann", Person { name: "Ann", post_ids: Set<Text>.of(["reception"]) })
  db.people.insert("bo", Person { name: "Bo", post_ids: Set<Text>.of(["reception"]) })
  db.requests.insert("anns", leave("ann", 8, 10, :accepted))
  db.requests.insert("bos", leave("bo", 11, 12, :waiting))
  db.reasons.insert("anns", Private<Reason>("ann", "A wedding"))
  db.history.insert(("anns", 1), history_line("ann"))
  set_tally(edit db, "bo", 1)
  db
}

fn history_line(owner_id: Str, note: Str = "") -> Private<Event> {
  days = march_days(8, 10)
  Private(owner_id, Event { step: :asked, by_id: owner_id, at: Moment.epoch(), days, note })
}

fn leave(person_id: Str, first: Int, last: Int, status: Status) -> Request {
  Request { person_id, days: march_days(first, last), status, revision: 1 }
}

fn set_tally(edit db: State, person_id: Str, count: Int) {
  db.tallies.put(person_id, Tally { date: time.date(Moment.epoch()), count })
}

// Saves a request as its next revision.
fn revise(edit db: State, id: Str, request: Request) {
  db.requests.put(id, Request { ..request, revision: 2 })
  db.history.insert((id, 2), history_line(request.person_id))
  if request.status is :waiting { set_tally(edit db, request.person_id, 2) }
}

fn may_save(user_id: Str, id: Str, request: Request) -> Bool {
  is_allowed(user_id, db => revise(edit db, id, request))
}

test "leave is accepted only if it leaves no more posts unfilled" {
  expect may_save("mo", "bos", leave("bo", 11, 12, :accepted))

  var before = sample_state()
  (first, last) = each((10, 12), (3, 8), (9, 9))
  before.requests.put("bos", leave("bo", first, last, :waiting))
  if each(false, true) { before.posts.insert("stores", Post { name: "Stores" }) }
  accepted = leave("bo", first, last, :accepted)
  expect broken_rule(before, "mo", Moment.epoch(), db => db.requests.put("bos", accepted))
    .contains("posts unfilled")
}

test "accepted leave that's handed to someone else needs cover again" {
  var before = sample_state()
  before.requests.put("spare", leave("mo", 8, 8, :accepted))
  var after = copy before
  after.requests.put("spare", leave("bo", 8, 8, :accepted))
  expect not leaves_posts_filled(before, after)
}

test "only a manager accepts or returns a request" {
  decided = leave("bo", 11, 12, each(Status.accepted, Status.returned))
  expect may_save("mo", "bos", decided)
  expect not may_save(each("ann", "bo"), "bos", decided)
}

test "an employee can shorten their accepted leave, but not lengthen it" {
  expect may_save("ann", "anns", leave("ann", 8, 9, :accepted))
  expect not may_save("ann", "anns", leave("ann", 8, 11, :accepted))
  expect not may_save("ann", "anns", leave("ann", 5, 10, :accepted))
}

test "nobody asks for, changes or withdraws someone else's leave" {
  other = each("ann", "mo")
  for (id, request) in [
    ("new", leave("bo", 22, 23, :waiting)),
    ("bos", leave("bo", 22, 23, :waiting)),
    ("bos", leave("bo", 11, 12, :withdrawn)),
  ] {
    expect may_save("bo", id, request) and not may_save(other, id, request)
  }

  expect not may_save("mo", "bos", leave("bo", 22, 23, :accepted))
  expect not may_save("mo", "anns", leave("ann", 8, 9, :accepted))
  expect not may_save("ann", "bos", leave("ann", 11, 12, :waiting))
}

test "nobody has two requests for the same day" {
  expect may_save("ann", "new", leave("ann", 11, 12, :waiting))
  expect not may_save("ann", "new", leave("ann", 10, 12, :waiting))
  expect not may_save("bo", "new", leave("bo", 2, 11, :waiting))
  expect may_save("bo", "new", leave("bo", 11, 12, :withdrawn))
}

test "no request is erased, and no history is rewritten" {
  user_id = each("ann", "mo")
  expect breaks("erased", user_id, db => db.requests.remove("anns"))
  expect breaks("rewritten", user_id, db => db.history.remove(("anns", 1)))
  expect breaks("rewritten", user_id, db => db.history.put(("anns", 1), history_line("ann", "No.")))
}

// `was` is Ann's request before the change, which a manager makes on this day in March.
fn rule_broken_on(day: Int, user_id: Str, was: Request, saved: Request) -> Text {
  var before = sample_state()
  before.requests.put("anns", was)
  now = march(day).start_of_day()
  broken_rule(before, user_id, now, managers: [user_id], db => revise(edit db, "anns", saved))
}

test "a withdrawn request stays withdrawn" {
  decided = leave("ann", 8, 10, each(Status.accepted, Status.returned))
  expect rule_broken_on(1, "mo", leave("ann", 8, 10, :waiting), decided) == ""
  expect rule_broken_on(1, "mo", leave("ann", 8, 10, :withdrawn), decided)
    .contains("stays withdrawn")
}

test "days of leave that have passed stay in the book" {
  booked = leave("ann", 8, 10, :accepted)
  for (saved, last_chance) in [
    (leave("ann", 8, 10, :withdrawn), 8),
    (leave("ann", 8, 10, :returned), 8),
    (leave("ann", 9, 10, :accepted), 8),
    (leave("ann", 8, 8, :accepted), 9),
    (leave("ann", 8, 9, :accepted), 10),
  ] {
    expect rule_broken_on(last_chance, "ann", booked, saved) == ""
    for day in [last_chance + 1, 31] {
      expect rule_broken_on(day, "ann", booked, saved).contains("have passed")
    }
  }
}

// Ann is a manager here, so that no rule about other people's leave applies.
test "accepting books just the days that are left, and returning changes none" {
  asked = leave("ann", 8, 10, :waiting)
  for (today, first_left) in [(1, 8), (8, 8), (9, 9), (10, 10), (11, 11)] {
    for first in 7..=11 {
      for last in first..=11 {
        for (status, right_first) in [(Status.accepted, first_left), (Status.returned, 8)] {
          broken = rule_broken_on(today, "ann", asked, leave("ann", first, last, status))
          is_right = (first, last) == (right_first, 10)
          expect if is_right { broken == "" } else { broken.contains("days that are left") }
        }
      }
    }
  }
}

test "each edit of a request or its reason is a new revision, with a line in its history" {
  moved = leave("bo", 22, 23, :waiting)
  expect may_save("bo", "bos", moved)
  expect breaks("new revision", "bo", db => {
    db.requests.put("bos", moved)
    db.history.insert(("bos", 1), history_line("bo"))
  })

  expect breaks("new revision", "bo", db => db.requests.put("bos", Request {
    ..moved,
    revision: 2,
  }))

  expect breaks(
    "new revision",
    "ann",
    db => db.reasons.put("anns", Private<Reason>("ann", "A trip")),
  )
}

fn rewrite_anns_reason(edit db: State, owner_id: Str) {
  revise(edit db, "anns", leave("ann", 8, 10, :accepted))
  db.reasons.put("anns", Private<Reason>(owner_id, "A trip"))
}

test "only the requester writes a reason" {
  expect is_allowed("ann", db => rewrite_anns_reason(edit db, "ann"))
  expect breaks("writes a reason", "mo", db => rewrite_anns_reason(edit db, each("ann", "mo")))
}

test "a request's reason and history belong to its requester" {
  expect breaks("belong", "mo", db => db.history.insert(("anns", 2), history_line("mo", "No.")))
  expect breaks("belong", "ann", db => {
    revise(edit db, "anns", leave("ann", 8, 10, :withdrawn))
    db.reasons.remove("anns")
  })

  expect breaks("belong", "mo", db => {
    revise(edit db, "bos", leave("bo", 11, 12, :returned))
    db.reasons.insert("bos", Private<Reason>("mo", "A trip"))
  })
}

test "each request that's sent counts toward its requester's daily allowance" {
  for (count, is_right) in [(1, false), (2, true), (150, true), (151, false)] {
    expect is_right == is_allowed("bo", db => {
      revise(edit db, "new", leave("bo", 22, 23, :waiting))
      set_tally(edit db, "bo", count)
    })
  }

  expect breaks("allowance", "bo", db => set_tally(edit db, "bo", 0))
  expect breaks("allowance", "bo", db => db.tallies.remove("bo"))
}
