// A run of whole days.
import time { Date }

pub const max_days = 366

// Both ends are included.
pub data Period { first: Date, last: Date }
  where first <= last and time.days_between(first, last) < max_days,
    "The last day has to be on or after the first, and within a year of it."

pub fn Period.has(self, date: Date) -> Bool { @first <= date <= @last }

pub fn Period.contains(self, other: Period) -> Bool { @has(other.first) and @has(other.last) }

pub fn Period.overlaps(self, other: Period) -> Bool {
  @first <= other.last and other.first <= @last
}

// The days from today on, or none if they've all passed.
pub fn Period.left_on(self, today: Date) -> Period? {
  if @last < today { none } else { Period { first: max(@first, today), last: @last } }
}

pub fn Period.dates(self) -> List<Date> {
  claim every date: Date { result.has(date) == (@first <= date <= @last) }

  @first.through(@last)
}
