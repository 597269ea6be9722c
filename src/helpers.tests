// What the tests of several modules share.
import time { Date }
import ./events { Events, Notice, Replacement }
import ./plan { Plan, Soak, Stage, Team }
import ./records { Records }
import ./usage { UsageLog }

// Day 0 is 2027-01-01.
pub fn day(number: Int) -> Date {
  Date.of(2027, 1, 1)?.plus_days(number) else panic("tests stay inside the calendar")
}

// A log with one character for each day from day 0: "x" if the team called, "." if it didn't, and
// "?" if the day is missing.
pub fn log_of(team: Team, days: Str) -> UsageLog {
  var log = UsageLog.new()
  for number, mark in days.bytes {
    if mark == 'x' { log.add_call(day(number), team) }
    if mark == '.' { log.add_day(day(number)) }
  }

  log
}

pub fn small_plan() -> Plan {
  Plan {
    feature: "search-v1",
    stages: [
      Stage { name: "announced", kind: :announcement, notice_days: 0 },
      Stage { name: "warnings", kind: :warning, notice_days: 2 },
      Stage { name: "brownout", kind: :trial_outage, notice_days: 4 },
      Stage { name: "removed", kind: :removal, notice_days: 8, quiet_days: 3 },
    ],
  }
}

// The positions of that plan's stages.
pub const announcement = 0
pub const warnings = 1
pub const brownout = 2
pub const removal = 3

// The records of one team, ads, whose clock starts on day 0.
pub fn ads_records(days: Str) -> Records {
  Records {
    plan: small_plan(),
    events: Events {
      notices: [Notice { team: "ads", sent: day(0) }],
      replacements: [Replacement { name: "v2", released: day(0) }],
    },
    usage: log_of("ads", days),
  }
}

// The same, with a brownout that needs 2 quiet days, and is required if it has a soak.
pub fn quiet_brownout_records(days: Str, soak_days: Soak? = none) -> Records {
  var records = ads_records(days)
  records.plan.stages[brownout].quiet_days = 2
  records.plan.stages[brownout].soak_days = soak_days
  records
}

// The records of ads, with a former user, legacy, which called on one day and hasn't been told.
pub fn legacy_records(days: Str, last_call: Int) -> Records {
  var records = ads_records(days)
  records.usage.add_call(day(last_call), "legacy")
  records.plan.former_before = day(last_call + 1)
  records
}

// The lines under one of a report's headings, with one space between words.
pub fn section(printed: Str, heading: Str) -> List<Text> {
  found = printed.split_text("\n\n").first_where(one => one.starts_with(heading)) else return []
  found.lines()[1..].map(line => line.words().list().join(" "))
}
