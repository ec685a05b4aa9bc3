// How the server writes a date, in a refusal or a mail.
import time { Date }
import zone

// A mail may be read long after it's sent, so it always gives the year.
pub fn in_full(date: Date) -> Text { zone.format("%A, %B %-d, %Y", date.start_of_day()) }

pub fn in_words(date: Date, this_year: Int) -> Text {
  if date.year != this_year { return in_full(date) }
  zone.format("%A, %B %-d", date.start_of_day())
}

expect in_words(Date { year: 2027, month: 3, day: 8 }, 2027) == "Monday, March 8"
expect in_words(Date { year: 2028, month: 3, day: 13 }, 2027) == "Monday, March 13, 2028"
