// How dates are written on the page.
import locale
import time { Date }
import ../../share/period { Period }

// As in "Mon, Mar 8".
pub fn day_text(date: Date) -> Text {
  "{locale.date(date, :short_weekday)}, {locale.date(date, :month_and_day)}"
}

// As in "Mon, Mar 8 – Wed, Mar 10, 2027".
pub fn period_text(days: Period) -> Text {
  last = "{day_text(days.last)}, {days.last.year}"
  if days.first == days.last { return last }
  if days.first.year == days.last.year { return "{day_text(days.first)} – {last}" }
  "{day_text(days.first)}, {days.first.year} – {last}"
}

// As in ", 2028", for a date that isn't in the workplace's current year.
pub fn year_suffix(date: Date, this_year: Int) -> Text {
  if date.year == this_year { "" } else { ", {date.year}" }
}

// As in "Monday, March 8", or "Monday, January 3, 2028".
pub fn long_day_text(date: Date, this_year: Int) -> Text {
  (weekday, month) = (locale.date(date, :weekday), locale.date(date, :month))
  "{weekday}, {month} {date.day}{year_suffix(date, this_year)}"
}

// As in "Mar 8 and Mar 9", or "Mar 13, 2028 and 4 more days".
pub fn some_dates_text(dates: [Date], this_year: Int) -> Text {
  texts = dates.map(date => locale.date(date, :month_and_day) + year_suffix(date, this_year))
  if texts.size <= 3 { locale.list(texts) } else { "{texts[0]} and {texts.size - 1} more days" }
}

pub fn working_days_text(count: Int) -> Text { count.with_noun("working day", "working days") }
