// Changing someone's working days, which applies from today on.
import calls { Edit }
import time { Date }
import server/scenarios { TestClient, wait }
import ../share/week { Weekdays, every_weekday }
import ./absence_steps
import ./absences
import ./calendar
import ./depot {
  Depot, as_manager, ask_for, between, cancel_absence, grant, id_of, march, march_days,
  move_absence, open_depot, own_request, refusal_of, restart, set_workdays,
}
import ./main { play }
import ./old_book { play_on_old_book }
import ./people
import ./review
import ./workplace

with scenarios

const monday_to_wednesday: Weekdays = [:monday, :tuesday, :wednesday]

// The days of March on which the calendar lists someone as away.
fn days_listed(client: TestClient, name: Str) -> List<Int> {
  days = client.send(Server.calendar.month(march(1).year_month())).days
  days.filter(day => day.away.any(it => it.name == name)).map(day => Int(day.date.day))
}

fn days_back(client: TestClient, day: Int) -> List<Date?> {
  days = client.send(Server.calendar.month(none)).days
  days.filter(it => it.date == march(day)).flat_map(it => it.away.map(entry => entry.back_on))
}

test "leave keeps the working days that have passed, through two changes and a restart" {
  play(() => {
    Depot { manager, ann, bo, .. } = open_depot()
    id = ask_for(ann, 1, 12)
    grant(manager, ann, id)
    expect own_request(ann, id).working_days == 10

    wait(24h * 7)
    set_workdays(manager, "ann", monday_to_wednesday)
    expect own_request(ann, id).working_days == 8
    expect days_listed(bo, "ann") == [1, 2, 3, 4, 5, 8, 9, 10]
    expect days_back(bo, 10) == [some(march(15))]

    wait(24h * 4)
    set_workdays(manager, "ann", every_weekday)
    for restarts in [false, true] {
      if restarts { restart() }

      expect own_request(ann, id).working_days == 9
      expect days_listed(bo, "ann") == [1, 2, 3, 4, 5, 8, 9, 10, 12]
    }
  })
}

test "an absence that's recorded or moved later goes by the week that each day ended with" {
  play(() => {
    Depot { manager, bo, .. } = open_depot()
    set_workdays(manager, "bo", [:thursday])
    set_workdays(manager, "bo", monday_to_wednesday)
    wait(24h * 7)
    set_workdays(manager, "bo", every_weekday)

    (bo_id, no_day) =
      (id_of(manager, "bo"), "An absence has to include one of the person's working days.")
    expect refusal_of(manager, Server.absence_steps.record(bo_id, march_days(4, 5), "")) == no_day
    id = manager.send(Server.absence_steps.record(bo_id, march_days(3, 8), ""))
    expect bo.send(Server.absences.detail(id)).summary.working_days == 2
    expect days_listed(bo, "bo") == [3, 8]

    cancel_absence(manager, id)
    later = manager.send(Server.absence_steps.record(bo_id, march_days(4, 8), ""))
    expect move_absence(manager, later, march(5)) fails e and e.message == no_day
  })
}

test "in a book from an earlier release, past days keep the week that was there" {
  workdays = each(every_weekday, [:thursday, :friday])
  play_on_old_book([("Ann", "ann")], accepted_leave: march_days(1, 5), workdays: workdays, () => {
    wait(24h * 7)
    manager = as_manager()
    set_workdays(manager, "ann", monday_to_wednesday)
    expect manager.send(Server.review.in_year(none)).requests.map(it => it.working_days)
      == [workdays.size]
  })
}

// A scene's days start at 09:00 in UTC, when it's still the day before in Honolulu.
test "a change starts on the workplace's today, and not the server's" {
  play(() => {
    Depot { manager, ann, .. } = open_depot()
    grant(manager, ann, ask_for(ann, 1, 5))
    _ = manager.send(Server.workplace.set_time_zone(Edit.of("UTC", "Pacific/Honolulu")))
    wait(24h * 4)
    set_workdays(manager, "ann", [:monday])
    expect days_listed(ann, "ann") == [1, 2, 3]
  })
}

test "if the time zone puts today back, that day's cover goes by the week that it ended with" {
  play(() => {
    Depot { manager, ann, bo, cy } = open_depot()
    set_workdays(manager, "cy", [:friday])
    wait(24h)
    set_workdays(manager, "cy", every_weekday)
    _ = manager.send(Server.workplace.set_time_zone(Edit.of("UTC", "Pacific/Honolulu")))
    expect ask_for(cy, 1, 1) fails e and e.message.contains("You don't work")
    id = ask_for(ann, 1, 1)
    expect grant(manager, ann, id) fails e and e.message.contains("March 1 wouldn't be covered")
    grant(manager, bo, ask_for(bo, 2, 2))

    // A new change starts on that day, and takes the place of the one for tomorrow.
    set_workdays(manager, "cy", [:monday])
    grant(manager, ann, id)
    expect manager.send(Server.review.broken_dates()) == [march(2)]
  })
}

test "a withdrawn invitation's absence has no working days, even in a week that has been changed" {
  play(() => {
    manager = as_manager()
    manager.send(Server.people.invite("Di", "di@example.com", :employee))
    id = manager.send(Server.absence_steps.record(id_of(manager, "di"), march_days(1, 9), ""))
    wait(24h * 7)
    set_workdays(manager, "di", [:monday])
    expect manager.send(Server.absences.detail(id)).summary.working_days == 6
    manager.send(Server.people.withdraw(id_of(manager, "di")))
    expect manager.send(Server.absences.detail(id)).summary.working_days == 0
  })
}

test "days before someone's invitation count as Monday to Friday" {
  play(() => {
    manager = as_manager()
    manager.send(Server.people.invite("Di", "di@example.com", :employee))
    set_workdays(manager, "di", [:monday])
    days = between((2, 22), (3, 5))
    id = manager.send(Server.absence_steps.record(id_of(manager, "di"), days, ""))
    expect manager.send(Server.absences.detail(id)).summary.working_days == 6
  })
}

test "accepted leave stands through a new week, and its count and the warning follow that week" {
  play(() => {
    Depot { manager, ann, .. } = open_depot()
    set_workdays(manager, "ann", monday_to_wednesday)
    id = ask_for(ann, 8, 12)
    grant(manager, ann, id)
    expect own_request(ann, id).working_days == 3

    set_workdays(manager, "ann", [:thursday, :friday])
    set_workdays(manager, "cy", monday_to_wednesday)
    expect own_request(ann, id).standing is :accepted and own_request(ann, id).working_days == 2
    expect manager.send(Server.review.broken_dates()) == [march(11), march(12)]
  })
}
