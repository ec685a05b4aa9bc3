// How the server writes a date, in a refusal or a mail.
import time { Date }
import zone
import ../share/period { Period }

// A mail may be read long after it's sent, so it always gives the year.
pub fn in_full(date: Date) -> Text { zone.format("%A, %B %-d, %Y", date.start_of_day()) }

pub fn days_in_full(days: Period) -> Text {
  if days.first == days.last { return in_full(days.first) }
  "{in_full(days.first)} to {in_full(days.last)}"
}

pub fn in_words(date: Date, this_year: Int) -> Text {
  if date.year != this_year { return in_full(date) }
  zone.format("%A, %B %-d", date.start_of_day())
}

expect in_words(Date { year: 2027, month: 3, day: 8 }, 2027) == "Monday, March 8"
expect in_words(Date { year: 2028, month: 3, day: 13 }, 2027) == "Monday, March 13, 2028"
