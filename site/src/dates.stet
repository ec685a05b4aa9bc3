// How dates are written on the page.
import locale
import time { Date }

// As in "Mon, Mar 8".
pub fn day_text(date: Date) -> Text {
  "{locale.date(date, :short_weekday)}, {locale.date(date, :month_and_day)}"
}
