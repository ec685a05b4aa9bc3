// A run of whole days.
import time { Date }

const max_days = 366

// Both ends are included.
pub data Period { first: Date, last: Date }
  where are_ends(first, last),
    "The last day has to be on or after the first, and within a year of it."

// A `where` can't name a constant as its message, so a test checks that these two agree.
pub const bad_last_day = "The last day has to be on or after the first, and within a year of it."

fn are_ends(first: Date, last: Date) -> Bool {
  first <= last and time.days_between(first, last) < max_days
}

// Returns none if no period has those ends.
pub fn Period.between(first: Date, last: Date) -> Period? {
  if are_ends(first, last) { Period { first, last } } else { none }
}

pub fn Period.has(self, date: Date) -> Bool { @first <= date <= @last }

pub fn Period.contains(self, other: Period) -> Bool { @has(other.first) and @has(other.last) }

pub fn Period.overlaps(self, other: Period) -> Bool {
  @first <= other.last and other.first <= @last
}

// The days from today on, or none if they've all passed.
pub fn Period.left_on(self, today: Date) -> Period? {
  if @last < today { none } else { Period { first: max(@first, today), last: @last } }
}

pub fn Period.dates(self) -> List<Date> {
  claim every date: Date { result.has(date) == (@first <= date <= @last) }

  @first.through(@last)
}
