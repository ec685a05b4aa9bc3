// Someone who works here, as they're saved, with each working week that they've had.
import time { Date }
import server/store
import ../share/week { Weekdays, every_weekday }
import ./cover_spec
import ./shift { Shift }
import ./state { Name }

pub data WeekChange { first_day: Date, workdays: Weekdays }

// They work `first_workdays` until the first of their `week_changes`, which are in order of date.
// `post_ids` are the posts that they're ticked for. `inviter_id` is the manager who last invited
// them, which an earlier release didn't save.
pub data Person {
  name: Name,
  first_workdays: Weekdays = every_weekday,
  post_ids: Set<Text> = Set(),
  has_left: Bool = false,
  inviter_id: Text? = none,
  invitation_has_ended: Bool = false,
  week_changes: List<WeekChange> = [],
}

pub Person is store.Row { first_workdays as "workdays" }

pub fn Person.latest_workdays(self) -> Weekdays {
  @week_changes.last()?.workdays else @first_workdays
}

pub fn Person.works(self, shift: Shift) -> Bool {
  claim result == cover_spec.works(self, shift)

  date = shift.date else return @latest_workdays().has(shift.weekday)
  match @week_changes.find_last_where(change => change.first_day <= date) {
    some(at) => @week_changes[at].workdays.has(shift.weekday)
    none => @first_workdays.has(shift.weekday)
  }
}

// This replaces any change that was made for today. One may even have been made for tomorrow, if
// the time zone has since put today back.
pub fn Person.change_week(edit self, workdays: Weekdays, today: Date) {
  claim every shift: Shift {
    cover_spec.works(self, shift)
      == if shift.date is some(date) and date < today {
        cover_spec.works(old self, shift)
      } else {
        workdays.has(shift.weekday)
      }
  }

  @week_changes.retain(change => change.first_day < today)
  @week_changes.push(WeekChange { first_day: today, workdays })
  prove every date: Date {
    if date < today {
      @week_changes.filter(it => it.first_day <= date)
        == (old @week_changes).filter(it => it.first_day <= date)
    }
  } by {
    past_changes_stay(old @week_changes, date, today)
  }
}

proof fn past_changes_stay(changes: [WeekChange], date: Date, today: Date) {
  require date < today
  claim changes.filter(it => it.first_day < today).filter(it => it.first_day <= date)
    == changes.filter(it => it.first_day <= date)

  if changes.size > 0 { past_changes_stay(changes[..changes.size - 1], date, today) }
}
