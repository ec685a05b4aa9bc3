// A day's work, which has to be covered.
import time { Date }
import ../share/week { Weekday }

// One with a date goes by the working weeks that people have on that date. One without is that
// weekday of an ordinary week, and goes by their latest.
pub data Shift { weekday: Weekday, date: Date? = none }
