// The workplace's time zone, and the days that it's closed. Only managers can call these.
import calls { Edit }
import time { Date }
import tzdata
import server/backend { Now, Staff }
import ../share/period { Period }
import ../share/week
import ./state { Name, State }

pub data ClosedDay { key date: Date, name: Text }
pub data Settings { time_zone: Text, today: Date, closed_days: List<ClosedDay> }

export query settings(_: Staff, db: State, now: Now) -> Settings {
  today = db.today(now)
  closed_days =
    db.closed_days.all().from(today).map(row => ClosedDay { date: row.key(), name: row.value() })
  Settings { time_zone: db.time_zone, today, closed_days }
}

export query time_zones(_: Staff) -> List<Text> { tzdata.names() }

export mutation set_time_zone(_: Staff, edit db: State, change: Edit<Text>) -> Text {
  name = change.over(db.time_zone)
  if tzdata.load(name) is none { fail calls.invalid("Choose a time zone from the list.") }
  db.time_zone = name
  name
}

export mutation close(_: Staff, edit db: State, now: Now, name: Name, days: Period) {
  if days.first < db.today(now) {
    fail calls.invalid("That day has already passed.", field: "first")
  }

  weekdays = days.dates().filter(date => week.weekday_of(date) is not none)
  if weekdays.is_empty() {
    fail calls.invalid("Weekends are closed already.", field: "first")
  }

  for date in weekdays { db.closed_days.put(date, name) }
}

export mutation reopen(_: Staff, edit db: State, now: Now, date: Date) {
  if date < db.today(now) { fail calls.invalid("That day has already passed.") }
  db.closed_days.remove(date)
}
