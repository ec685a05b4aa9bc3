// How the server writes a date, in a refusal or a mail.
import time { Date }
import zone

pub fn in_words(date: Date) -> Text { zone.format("%A, %B %-d", date.start_of_day()) }

expect in_words(Date { year: 2027, month: 3, day: 8 }) == "Monday, March 8"
