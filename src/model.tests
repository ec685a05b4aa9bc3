// Takes random steps on the server and on a plain model of NOTES.md, and compares their answers.
// The proofs stop short of the queue, the calendar and the warning of broken cover, so this is
// what checks those.
import calls { Edit, Seen }
import random
import server/scenarios { TestClient, wait }
import ../share/week { Weekdays, every_weekday }
import ./account { as_manager }
import ./calendar
import ./depot { add_post, march, march_days, post_named }
import ./leave { Asking }
import ./main { play }
import ./outlook { DayCover }
import ./people { PersonDetails, id_of, invited }
import ./posts { Tick }
import ./requests
import ./review
import ./team { Cover }
import ./workplace

// ## The model, in which a person is a position in `names`, and a day is one of March's

const names: List<Text> = ["ann", "bo", "cy", "di"]
const post_names: List<Text> = ["Reception", "Dispatch"]

// Di works only on Thursdays and Mondays.
const part_timer = 3
const part_time: Weekdays = [:monday, :thursday]

// From Thursday to Tuesday, so that leave often overlaps, and spans a weekend.
const weekdays: List<Int> = [4, 5, 8, 9]

data Entry { id: Text, person: Int, first: Int, last: Int, is_accepted: Bool = false }

fn Entry.has(self, day: Int) -> Bool { @first <= day <= @last }

data Model {
  ticks: List<Set<Int>> = [Set.of([0, 2, 3]), Set.of([1, 2])],  // by post
  left: Set<Int> = Set(),
  closed: Set<Int> = Set(),
  entries: List<Entry> = [],
  today: Int = 1,
}

fn Model.works(self, person: Int, day: Int) -> Bool {
  not @closed.has(day) and (person != part_timer or day is 4 | 8)
}

fn Model.is_on_leave(self, person: Int, day: Int) -> Bool {
  @entries.any(it => it.is_accepted and it.person == person and it.has(day))
}

// The most posts that can be filled by these people.
fn Model.most_filled(self, present: [Int]) -> Int {
  if present.any(a => present.any(b => a != b and @ticks[0].has(a) and @ticks[1].has(b))) {
    return 2
  }

  if present.any(it => @ticks[0].has(it) or @ticks[1].has(it)) { 1 } else { 0 }
}

fn Model.at_work(self, day: Int, also_away: [Int]) -> List<Int> {
  [0, 1, 2, 3].filter(it => {
    @works(it, day) and not (@left.has(it) or @is_on_leave(it, day) or also_away.has(it))
  })
}

fn Model.is_covered(self, day: Int, also_away: [Int]) -> Bool {
  @most_filled(@at_work(day, also_away)) == 2
}

// Whether this person's leave would be refused for one of their working days.
fn Model.blocks(self, day: Int, person: Int, also_away: [Int]) -> Bool {
  others = @at_work(day, also_away + [person])
  @most_filled(others) < @most_filled(others + [person])
}

// This leaves out the days that have passed.
fn Model.days_off(self, entry: Entry) -> List<Int> {
  weekdays.filter(day => day >= @today and entry.has(day) and @works(entry.person, day))
}

fn Model.blocking_days(self, entry: Entry) -> List<Int> {
  @days_off(entry).filter(day => @blocks(day, entry.person, []))
}

fn Model.short_anyway_days(self, entry: Entry) -> List<Int> {
  @days_off(entry)
    .filter(day => not @is_covered(day, [entry.person]) and not @blocks(day, entry.person, []))
}

// Either could be accepted for these days, but then the other couldn't.
fn Model.clashing_days(self, one: Entry, other: Entry) -> List<Int> {
  @days_off(one).filter(day => {
    @days_off(other).has(day)
      and not @blocks(day, one.person, [])
      and not @blocks(day, other.person, [])
      and (@blocks(day, one.person, [other.person]) or @blocks(day, other.person, [one.person]))
  })
}

fn Model.expect_same_cover(self, shown: Cover, day: Int, also_away: [Int]) {
  present = @at_work(day, also_away)
  placements = match shown {
    :covered(placements) | :short(_, placements) => placements
  }

  expect (shown is :covered(_)) == @is_covered(day, also_away)
  expect placements.size == @most_filled(present)
  expect placements.all(it => present.any(person => names[person] == it.person))
}

fn Model.expect_same_outlook(self, shown: [DayCover], entry: Entry) {
  expect shown.map(it => (Int(it.date.day), it.blocks))
    == @days_off(entry).map(day => (day, @blocks(day, entry.person, [])))
  for it in shown { @expect_same_cover(it.cover, it.date.day, [entry.person]) }
}

fn Model.has_lapsed(self, entry: Entry) -> Bool {
  @left.has(entry.person) or (entry.first < @today and @days_off(entry).is_empty())
}

fn Model.waiting(self) -> List<Entry> {
  @entries.filter(it => not it.is_accepted and not @has_lapsed(it)).sorted_by(it => it.first)
}

fn Model.broken_days(self) -> List<Int> {
  booked = @entries.filter(it => it.is_accepted and not @left.has(it.person))
  weekdays.filter(day => not @is_covered(day, []) and booked.any(it => @days_off(it).has(day)))
}

// ## The steps, each taken on both

fn Model.ask(edit self, client: TestClient, person: Int, first: Int, last: Int) {
  (entry, days) = (Entry { id: "", person, first, last }, march_days(first, last))
  asking = Server.leave.ask(Asking { days, reason: "" })
  has_asked = @entries.any(it => it.person == person and it.first <= last and first <= it.last)
  if @left.has(person) {
    expect client.send(asking) fails e and e.kind is :signed_out
  } else if first < @today or has_asked or @days_off(entry).is_empty() {
    expect client.send(asking) fails e and e.kind is :invalid
  } else {
    @expect_same_outlook(client.send(Server.requests.preview(days, none)), entry)
    @entries.push(Entry { ..entry, id: client.send(asking) })
  }
}

fn Model.decide(edit self, manager: TestClient, entry: Entry) {
  seen = Seen.of(manager.send(Server.requests.detail(entry.id)).summary.version)
  blocked = @blocking_days(entry).first()
  @entries.retain(it => it.id != entry.id)
  if blocked is some(day) {
    is_covered_with_them = @most_filled(@at_work(day, [entry.person]) + [entry.person]) == 2
    harm = if is_covered_with_them { "wouldn't be covered" } else { "would have another post" }
    expect manager.post_call(Server.leave.accept(seen)).contains("March {day} {harm}")
    manager.send(Server.leave.send_back(seen, "There's no cover."))
  } else {
    manager.send(Server.leave.accept(seen))
    @entries.push(Entry { ..entry, first: max(entry.first, @today), is_accepted: true })
  }
}

// Returns whether it's now in the set.
fn toggle(edit numbers: Set<Int>, number: Int) -> Bool {
  if not numbers.add(number) { numbers.swap_remove(number) }
  numbers.has(number)
}

fn Model.toggle_tick(edit self, manager: TestClient, person: Int, post: Int) {
  tick = Tick {
    person_id: id_of(manager, names[person]),
    post_id: post_named(manager, post_names[post]).id,
  }

  manager.send(Server.posts.set_tick(tick, toggle(edit @ticks[post], person)))
}

fn Model.toggle_closed(edit self, manager: TestClient, day: Int) {
  if day < @today {
    expect manager.send(Server.workplace.reopen(march(day))) fails e and e.kind is :invalid
  } else if toggle(edit @closed, day) {
    manager.send(Server.workplace.close("Fair", march_days(day, day)))
  } else {
    manager.send(Server.workplace.reopen(march(day)))
  }
}

fn Model.mark_left(edit self, manager: TestClient, person: Int) {
  @left.add(person)
  manager.send(Server.people.set_left(id_of(manager, names[person]), true))
}

fn Model.wait_until(edit self, day: Int) {
  wait(24h * (day - @today))
  @today = day
}

fn Model.expect_same_screens(self, manager: TestClient) {
  (queue, waiting) = (manager.send(Server.review.queue()), @waiting())
  expect queue.map(it => it.summary.version.id) == waiting.map(it => it.id)
  for i, entry in waiting {
    expect queue[i].blocking_dates == @blocking_days(entry).map(march)
    expect queue[i].short_anyway_dates == @short_anyway_days(entry).map(march)
    clashes = waiting.map(other => (other.id, @clashing_days(entry, other).map(march)))
    expect queue[i].clashes.map(it => (it.id, it.dates)) == clashes.filter(it => it.1.size > 0)

    detail = manager.send(Server.requests.detail(entry.id))
    expect detail.clashes == queue[i].clashes
    @expect_same_outlook(detail.cover, entry)
  }

  expect manager.send(Server.review.broken_dates()) == @broken_days().map(march)

  for shown in manager.send(Server.calendar.month(none)).days {
    day = shown.date.day
    if not weekdays.has(day) { continue }
    away =
      [0, 1, 2, 3].filter(it => @is_on_leave(it, day) and @works(it, day) and not @left.has(it))
    expect shown.away.map(it => it.name) == away.map(it => names[it])
    if shown.state is :open(cover, _) {
      expect not @closed.has(day)
      @expect_same_cover(cover, day, [])
    } else {
      expect if shown.state is :past { day < @today } else { @closed.has(day) }
    }
  }
}

fn Model.expect_same_needs(self, client: TestClient, person: Int) {
  for shown in client.send(Server.calendar.month(none)).days {
    day = shown.date.day
    if weekdays.has(day) and shown.state is :open(_, needs_me) {
      expect needs_me
        == (@works(person, day) and not @is_on_leave(person, day) and @blocks(day, person, []))
    }
  }
}

test "the server's decisions and screens agree with a plain model" with scenarios {
  set_time_limit(2m)
  var dice = random.new(each(0..24))
  play(() => {
    (manager, clients) = (as_manager(), names.map(name => invited(name).0))
    add_post(manager, "Reception", ["ann", "cy", "di"])
    add_post(manager, "Dispatch", ["bo", "cy"])
    di = PersonDetails { name: "di", workdays: every_weekday }
    fewer_days = Edit.of(di, PersonDetails { ..di, workdays: part_time })
    _ = manager.send(Server.people.update(id_of(manager, "di"), fewer_days))

    var model = Model {}
    for step in 0..54 {
      // The last steps go from March 5 to 10, so that some requests are decided late, or lapse.
      if step >= 30 { model.wait_until(5 + (step - 30) / 4) }
      (person, first, waiting) = (dice.below(4), 4 + dice.below(6), model.waiting())
      match dice.below(20) {
        0..=9 => model.ask(clients[person], person, first, min(first + dice.below(4), 9))
        10..=14 => if waiting.size > 0 { model.decide(manager, waiting[dice.below(waiting.size)]) }
        15..=17 => model.toggle_tick(manager, person, dice.below(2))
        18 => model.toggle_closed(manager, weekdays[dice.below(4)])
        else => model.mark_left(manager, person)
      }

      model.expect_same_screens(manager)
      if not model.left.has(person) { model.expect_same_needs(clients[person], person) }
    }
  })
}
