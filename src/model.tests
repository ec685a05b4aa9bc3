// Takes random steps on the server and on a plain model of NOTES.md, and compares their answers.
// The proofs stop short of the queue, the calendar and the warning of short days, so this is
// what checks those.
import calls { Seen }
import random
import server/scenarios { TestClient, wait }
import ../share/week { Weekday, Weekdays, every_weekday }
import ./absence_steps
import ./calendar
import ./depot {
  add_post, as_manager, id_of, invited, march, march_days, post_named, seen_absence, set_workdays,
}
import ./leave { Asking }
import ./main { play }
import ./outlook { DayCover }
import ./people
import ./posts { Tick }
import ./requests
import ./review
import ./staffing
import ./team { Cover }
import ./workplace

// ## The model, in which a person is a position in `names`, and a day is one of March's

const names: List<Text> = ["ann", "bo", "cy", "di"]
const post_names: List<Text> = ["Reception", "Dispatch"]

// Di starts out working only on Thursdays and Mondays.
const part_time: Weekdays = [:monday, :thursday]

// From Thursday to Tuesday, so that leave often overlaps, and spans a weekend.
const weekdays: List<Int> = [4, 5, 8, 9]

data Entry { id: Text, person: Int, first: Int, last: Int, is_accepted: Bool = false }

fn Entry.has(self, day: Int) -> Bool { @first <= day <= @last }

// An absence that hasn't been cancelled.
data Illness { id: Text, person: Int, first: Int, last: Int }

data Model {
  ticks: List<Set<Int>> = [Set.of([0, 2, 3]), Set.of([1, 2])],  // by post
  weeks: List<Weekdays> = [every_weekday, every_weekday, every_weekday, part_time],
  ended_with: Map<Int, List<Weekdays>> = Map(),  // everyone's weeks, by each day that has passed
  left: Set<Int> = Set(),
  closed: Set<Int> = Set(),
  entries: List<Entry> = [],
  illnesses: List<Illness> = [],
  today: Int = 1,
}

fn Model.works(self, person: Int, day: Int) -> Bool {
  weeks = @ended_with.get(day) else @weeks
  not @closed.has(day) and weeks[person].any(weekday => Int(weekday) + 1 == day % 7)
}

fn Model.working_days(self, person: Int, first: Int, last: Int) -> Int {
  List.filled_by(last - first + 1, n => first + n).count(day => @works(person, day))
}

fn Model.is_on_leave(self, person: Int, day: Int) -> Bool {
  @entries.any(it => it.is_accepted and it.person == person and it.has(day))
}

fn Model.is_away(self, person: Int, day: Int) -> Bool {
  @is_on_leave(person, day)
    or @illnesses.any(it => it.person == person and it.first <= day <= it.last)
}

fn Model.may_be_saved(self, illness: Illness) -> Bool {
  days = List.filled_by(illness.last - illness.first + 1, n => illness.first + n)
  others = @illnesses.filter(it => it.person == illness.person and it.id != illness.id)
  days.any(day => @works(illness.person, day))
    and not days.any(day => others.any(it => it.first <= day <= it.last))
}

// The most posts that can be filled by these people.
fn Model.most_filled(self, present: [Int]) -> Int {
  if present.any(a => present.any(b => a != b and @ticks[0].has(a) and @ticks[1].has(b))) {
    return 2
  }

  if present.any(it => @ticks[0].has(it) or @ticks[1].has(it)) { 1 } else { 0 }
}

fn Model.at_work(self, day: Int, also_away: [Int]) -> List<Int> {
  [0, 1, 2, 3].filter(it => {
    @works(it, day) and not (@left.has(it) or @is_away(it, day) or also_away.has(it))
  })
}

fn Model.is_covered(self, day: Int, also_away: [Int]) -> Bool {
  @most_filled(@at_work(day, also_away)) == 2
}

// Whether this person's leave would be refused for one of their working days.
fn Model.blocks(self, day: Int, person: Int, also_away: [Int]) -> Bool {
  others = @at_work(day, also_away + [person])
  @most_filled(others) < @most_filled(others + [person])
}

// The weekdays on which, with nobody away, fewer posts could be filled without this person.
fn Model.needed_on(self, person: Int) -> List<Weekday> {
  Weekday.all.filter(weekday => {
    present = [0, 1, 2, 3].filter(it => not @left.has(it) and @weeks[it].has(weekday))
    @most_filled(present.filter(it => it != person)) < @most_filled(present)
  })
}

// This leaves out the days that have passed.
fn Model.days_off(self, entry: Entry) -> List<Int> {
  weekdays.filter(day => day >= @today and entry.has(day) and @works(entry.person, day))
}

fn Model.blocking_days(self, entry: Entry) -> List<Int> {
  @days_off(entry).filter(day => @blocks(day, entry.person, []))
}

fn Model.short_anyway_days(self, entry: Entry) -> List<Int> {
  @days_off(entry)
    .filter(day => not @is_covered(day, [entry.person]) and not @blocks(day, entry.person, []))
}

// Either could be accepted for these days, but then the other couldn't.
fn Model.clashing_days(self, one: Entry, other: Entry) -> List<Int> {
  @days_off(one).filter(day => {
    @days_off(other).has(day)
      and not @blocks(day, one.person, [])
      and not @blocks(day, other.person, [])
      and (@blocks(day, one.person, [other.person]) or @blocks(day, other.person, [one.person]))
  })
}

fn Model.expect_same_cover(self, shown: Cover, day: Int, also_away: [Int]) {
  present = @at_work(day, also_away)
  placements = match shown {
    :covered(placements) | :short(_, placements) => placements
  }

  expect (shown is :covered(_)) == @is_covered(day, also_away)
  expect placements.size == @most_filled(present)
  expect placements.all(it => present.any(person => names[person] == it.person))
}

fn Model.expect_same_outlook(self, shown: [DayCover], entry: Entry) {
  expect shown.map(it => (Int(it.date.day), it.blocks))
    == @days_off(entry).map(day => (day, @blocks(day, entry.person, [])))
  for it in shown { @expect_same_cover(it.cover, it.date.day, [entry.person]) }
}

fn Model.has_lapsed(self, entry: Entry) -> Bool {
  @left.has(entry.person) or (entry.first < @today and @days_off(entry).is_empty())
}

fn Model.waiting(self) -> List<Entry> {
  @entries.filter(it => not it.is_accepted and not @has_lapsed(it)).sorted_by(it => it.first)
}

fn Model.shown_away(self, day: Int) -> List<Int> {
  [0, 1, 2, 3].filter(it => @is_away(it, day) and @works(it, day) and not @left.has(it))
}

fn Model.back_on(self, person: Int, day: Int) -> Int? {
  if day < @today { return none }
  List
    .filled_by(31 - day, n => day + 1 + n)
    .first_where(later => @works(person, later) and not @is_away(person, later))
}

fn Model.broken_days(self) -> List<Int> {
  days = List.filled_by(11, n => n + 1)
  days.filter(day => day >= @today and not @is_covered(day, []) and not @shown_away(day).is_empty())
}

// ## The steps, each taken on both

fn Model.ask(edit self, client: TestClient, person: Int, first: Int, last: Int) {
  (entry, days) = (Entry { id: "", person, first, last }, march_days(first, last))
  asking = Server.leave.ask(Asking { days, reason: "" })
  has_asked = @entries.any(it => it.person == person and it.first <= last and first <= it.last)
  if @left.has(person) {
    expect client.send(asking) fails e and e.kind is :signed_out
  } else if first < @today or has_asked or @days_off(entry).is_empty() {
    expect client.send(asking) fails e and e.kind is :invalid
  } else {
    @expect_same_outlook(client.send(Server.requests.preview(days, none)), entry)
    @entries.push(Entry { ..entry, id: client.send(asking) })
  }
}

fn Model.decide(edit self, manager: TestClient, entry: Entry) {
  seen = Seen.of(manager.send(Server.requests.detail(entry.id)).summary.version)
  blocked = @blocking_days(entry).first()
  @entries.retain(it => it.id != entry.id)
  if blocked is some(day) {
    is_covered_with_them = @most_filled(@at_work(day, [entry.person]) + [entry.person]) == 2
    harm = if is_covered_with_them { "wouldn't be covered" } else { "would have another post" }
    expect manager.post_call(Server.leave.accept(seen)).contains("March {day} {harm}")
    manager.send(Server.leave.send_back(seen, "There's no cover."))
  } else {
    manager.send(Server.leave.accept(seen))
    @entries.push(Entry { ..entry, first: max(entry.first, @today), is_accepted: true })
  }
}

fn Model.record(edit self, manager: TestClient, person: Int, first: Int, last: Int) {
  illness = Illness { id: "", person, first, last }
  recording =
    Server.absence_steps.record(id_of(manager, names[person]), march_days(first, last), "")
  if @left.has(person) or first > @today + 1 or not @may_be_saved(illness) {
    expect manager.send(recording) fails e and e.kind is :invalid
  } else {
    @illnesses.push(Illness { ..illness, id: manager.send(recording) })
  }
}

// A last day before the first stands for cancelling it.
fn Model.amend(edit self, client: TestClient, is_manager: Bool, at: Int, last: Int) {
  illness = copy @illnesses[at]
  (seen, moved) = (seen_absence(client, illness.id), Illness { ..illness, last })
  cancels = last < illness.first
  call = if cancels {
    Server.absence_steps.cancel(seen)
  } else {
    Server.absence_steps.move_last_day(seen, march(last))
  }

  first_day_lost = max(illness.first, last + 1)
  if not is_manager and first_day_lost <= illness.last and first_day_lost < @today {
    expect client.send(call) fails e and e.kind is :forbidden
  } else if not cancels and (last == illness.last or not @may_be_saved(moved)) {
    expect client.send(call) fails e and e.kind is :invalid
  } else {
    client.send(call)
    if cancels { _ = @illnesses.remove(at) } else { @illnesses[at] = moved }
  }
}

// Returns whether it's now in the set.
fn toggle(edit numbers: Set<Int>, number: Int) -> Bool {
  if not numbers.add(number) { numbers.swap_remove(number) }
  numbers.has(number)
}

fn Model.toggle_tick(edit self, manager: TestClient, person: Int, post: Int) {
  tick = Tick {
    person_id: id_of(manager, names[person]),
    post_id: post_named(manager, post_names[post]).id,
  }

  manager.send(Server.posts.set_tick(tick, toggle(edit @ticks[post], person)))
}

fn Model.toggle_closed(edit self, manager: TestClient, day: Int) {
  if day < @today {
    expect manager.send(Server.workplace.reopen(march(day))) fails e and e.kind is :invalid
  } else if toggle(edit @closed, day) {
    manager.send(Server.workplace.close("Fair", march_days(day, day)))
  } else {
    manager.send(Server.workplace.reopen(march(day)))
  }
}

fn Model.mark_left(edit self, manager: TestClient, person: Int) {
  @left.add(person)
  manager.send(Server.people.set_left(id_of(manager, names[person]), true))
}

fn Model.change_week(edit self, manager: TestClient, person: Int, workdays: Weekdays) {
  @weeks[person] = workdays
  set_workdays(manager, names[person], workdays)
}

fn Model.wait_until(edit self, day: Int) {
  for ended in @today..day { @ended_with[ended] = @weeks }
  wait(24h * (day - @today))
  @today = day
}

fn Model.expect_same_people(self, shown: calendar.Day) {
  day = shown.date.day
  expect shown.away.map(it => (it.name, it.back_on))
    == @shown_away(day).map(it => (names[it], @back_on(it, day).map(march)))
  expect shown.waiting.all(it => it.back_on is none)
}

fn Model.expect_same_counts(self, manager: TestClient) {
  requests = manager.send(Server.review.in_year(none)).requests
  for entry in @entries {
    expect requests.first_where(it => it.version.id == entry.id)?.working_days
      == @working_days(entry.person, entry.first, entry.last)
  }

  absences = manager.send(Server.review.absences_in_year(none)).absences
  for illness in @illnesses {
    expect absences.first_where(it => it.version.id == illness.id)?.working_days
      == @working_days(illness.person, illness.first, illness.last)
  }
}

fn Model.expect_same_screens(self, manager: TestClient) {
  (queue, waiting) = (manager.send(Server.review.queue()), @waiting())
  expect queue.map(it => it.summary.version.id) == waiting.map(it => it.id)
  for i, entry in waiting {
    expect queue[i].blocking_dates == @blocking_days(entry).map(march)
    expect queue[i].short_anyway_dates == @short_anyway_days(entry).map(march)
    clashes = waiting.map(other => (other.id, @clashing_days(entry, other).map(march)))
    expect queue[i].clashes.map(it => (it.id, it.dates)) == clashes.filter(it => it.1.size > 0)

    detail = manager.send(Server.requests.detail(entry.id))
    expect detail.clashes == queue[i].clashes
    @expect_same_outlook(detail.cover, entry)
  }

  expect manager.send(Server.review.broken_dates()) == @broken_days().map(march)

  for shown in manager.send(Server.calendar.month(none)).days {
    day = shown.date.day
    if not weekdays.has(day) { continue }
    @expect_same_people(shown)
    if shown.state is :open(cover, _) {
      expect not @closed.has(day)
      @expect_same_cover(cover, day, [])
    } else {
      expect if shown.state is :past { day < @today } else { @closed.has(day) }
    }
  }
}

fn Model.expect_same_needs(self, client: TestClient, person: Int) {
  listed =
    client.send(Server.staffing.overview()).people.first_where(it => it.name == names[person])
  expect listed?.needed_on == @needed_on(person)

  for shown in client.send(Server.calendar.month(none)).days {
    day = shown.date.day
    @expect_same_people(shown)
    if weekdays.has(day) and shown.state is :open(_, needs_me) {
      expect needs_me
        == (@works(person, day) and not @is_away(person, day) and @blocks(day, person, []))
    }
  }
}

test "the server's decisions and screens agree with a plain model" with scenarios {
  set_time_limit(2m)
  seed = each(0..24)
  (has_absences, has_new_weeks) = each((false, false), (true, false), (true, true))
  var dice = random.new(seed)
  play(() => {
    (manager, clients) = (as_manager(), names.map(name => invited(name).0))
    add_post(manager, "Reception", ["ann", "cy", "di"])
    add_post(manager, "Dispatch", ["bo", "cy"])
    set_workdays(manager, "di", part_time)

    var model = Model {}
    for step in 0..54 {
      // The last steps go from March 5 to 10, so that some requests are decided late, or lapse.
      if step >= 30 { model.wait_until(5 + (step - 30) / 4) }
      (person, first, waiting) = (dice.below(4), 4 + dice.below(6), model.waiting())
      match dice.below(if has_absences { 27 } else { 20 }) {
        0..=9 => model.ask(clients[person], person, first, min(first + dice.below(4), 9))
        10..=14 => if waiting.size > 0 { model.decide(manager, waiting[dice.below(waiting.size)]) }
        15..=17 => model.toggle_tick(manager, person, dice.below(2))
        18 => model.toggle_closed(manager, weekdays[dice.below(4)])
        19 => model.mark_left(manager, person)
        20..=22 => {
          start = max(1, model.today + 2 - dice.below(5))
          model.record(manager, person, start, min(start + dice.below(9), max(start, 11)))
        }
        else => if model.illnesses.size > 0 {
          at = dice.below(model.illnesses.size)
          theirs = model.illnesses[at].person
          is_manager = model.left.has(theirs) or dice.below(3) == 0
          client = if is_manager { manager } else { clients[theirs] }
          model.amend(client, is_manager, at, dice.below(12))
        }
      }

      if has_new_weeks {
        ticked = Weekdays.of(Weekday.all.filter(_ => dice.below(3) > 0)) else part_time
        if dice.below(3) == 0 { model.change_week(manager, dice.below(4), ticked) }
        model.expect_same_counts(manager)
      }

      model.expect_same_screens(manager)
      if not model.left.has(person) { model.expect_same_needs(clients[person], person) }
    }
  })
}
