// The working week, which runs from Monday to Friday.
import time { Date }

pub table Weekday | title: Str  | short: Str {
  monday          | "Monday"    | "Mon"
  tuesday         | "Tuesday"   | "Tue"
  wednesday       | "Wednesday" | "Wed"
  thursday        | "Thursday"  | "Thu"
  friday          | "Friday"    | "Fri"
}

pub type Weekdays = List<Weekday> where 1 <= it.size <= 5, "Tick at least one day."

pub const every_weekday: Weekdays = [:monday, :tuesday, :wednesday, :thursday, :friday]

// Returns none for a Saturday or a Sunday.
pub fn weekday_of(date: Date) -> Weekday? { Weekday.all.get(date.weekday() - 1) }

pub fn describe(weekdays: [Weekday]) -> Text {
  in_order = Weekday.all.filter(day => weekdays.has(day))
  if in_order.size == Weekday.all.size { return "Every weekday" }
  in_order.map(day => Text(day.short)).join(", ")
}

expect describe(every_weekday) == "Every weekday"
expect describe([:friday, :monday, :friday]) == "Mon, Fri"
