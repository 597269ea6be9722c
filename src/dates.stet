// Helpers for a date that may be absent, as when something hasn't happened.
import time { Date }

// Whether there's a date, and it's no later than the day with this number.
pub spec fn is_by(date: Date?, day: Int) -> Bool {
  date is some(known) and known.day_number() <= day
}

pub fn unless_after(date: Date?, last: Date) -> Date? {
  if (try date) <= last { date } else { none }
}
