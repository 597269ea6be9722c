// What the tests of several modules share.
import time { Date }
import ./plan { Team }
import ./usage { UsageLog }

// Day 0 is 2027-01-01.
pub fn day(number: Int) -> Date {
  Date.of(2027, 1, 1)?.plus_days(number) else panic("tests stay inside the calendar")
}

// A log with one character for each day from day 0: "x" if the team called, "." if it didn't, and
// "?" if the day is missing.
pub fn log_of(team: Team, days: Str) -> UsageLog {
  var log = UsageLog.new()
  for number, mark in days.bytes {
    if mark == 'x' { log.add_call(day(number), team) }
    if mark == '.' { log.add_day(day(number)) }
  }

  log
}
