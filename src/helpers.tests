// What the tests of several modules share.
import time { Date }

// Day 0 is 2027-01-01.
pub fn day(number: Int) -> Date {
  Date.of(2027, 1, 1)?.plus_days(number) else panic("tests stay inside the calendar")
}
