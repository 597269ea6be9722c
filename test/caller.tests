// Uses all that the library offers, from outside it. package.sh also runs these in another project.
import csv
import json
import time { Date }
import retirement {
  Blocker, Entry, Events, Extension, Flaw, Forecast, FormerUser, FutureEntry, Gap, Kind, Notice,
  Objection, Outage, OutageStanding, Plan, Reason, Records, Replacement, Return, Source, Stage,
  StageStanding, Standing, Team, TeamStanding, UnknownStage, UsageLog, assess,
}

const plan_json: Str = embed "../example/plan.json"
const events_json: Str = embed "../example/events.json"
const usage_csv: Str = embed "../example/usage.csv"
const expected_report: Str = embed "../example/report.txt"

fn january(day: Int) -> Date { Date.of(2027, 1, day) else panic("January has that day") }

const ads: Team = "ads"
const announced = Stage { name: "announced", kind: Kind.announcement, notice_days: 0 }
const outage = Stage { name: "outage", kind: Kind.trial_outage, notice_days: 2 }
const removed = Stage { name: "removed", kind: Kind.removal, notice_days: 9, quiet_days: 3 }

fn from_values() -> Records {
  var usage = UsageLog.new()
  usage.add_call(january(1), ads)
  usage.add_day(january(2))
  usage.add_call(january(3), ads)
  Records {
    plan: Plan {
      feature: "search-v1",
      stages: [announced, outage, removed],
      teams: [ads],
      gone_quiet_days: 1,
    },
    events: Events {
      notices: [Notice { team: ads, sent: january(1) }],
      replacements: [
        Replacement { name: "v2", released: january(2), team: ads, withdrawn: january(8) },
      ],
      objections: [
        Objection { team: ads, raised: january(3), reason: "slow", resolved: january(7) },
      ],
      extensions: [Extension { team: ads, granted: january(3), through: january(20) }],
    },
    usage,
  }
}

test "a caller builds records from values, rewinds them, and reads the whole standing" {
  gap = Blocker { team: none, reason: Reason.log_gap(0), days_left: 1 }
  objection = Blocker { team: ads, reason: :objection(january(3), "slow"), days_left: 0 }
  expect objection.reason.needs_action() and not gap.reason.needs_action()

  expect assess(from_values().as_of(january(5)), january(5)) == Standing {
    feature: "search-v1",
    today: january(5),
    permitted: announced,
    earliest_removal: Forecast.if_settled(january(21)),
    holdouts: [ads],
    stages: [
      StageStanding { stage: announced, blockers: [] },
      StageStanding { stage: outage, blockers: [gap, objection] },
      StageStanding {
        stage: removed,
        blockers: [
          Blocker { ..gap, days_left: 3 },
          Blocker { team: ads, reason: :notice_running(january(2)), days_left: 6 },
          Blocker { team: ads, reason: :recent_call(january(3)), days_left: 2 },
          objection,
          Blocker { team: ads, reason: :extension(january(20)), days_left: 16 },
        ],
      },
    ],
    teams: [
      TeamStanding {
        team: ads,
        told: january(1),
        replacement: january(2),
        clock_start: january(2),
        last_call: january(3),
        quiet_days: 0,
        returns: [Return { date: january(3), quiet_days: 1 }],
      },
    ],
    log_start: january(1),
    log_gaps: [Gap { first: january(4), last: january(4) }],
  }
}

test "a caller requires an outage, records it, and reads how it stands" {
  var records = from_values().as_of(january(5))
  required = Stage { ..outage, soak_days: 30 }
  records.plan.stages[1] = required
  records.events.objections = []
  records.events.outages = [Outage { stage: "outage", held: january(3) }]
  owed = assess(records, january(5))
  expect owed.outages == [
    OutageStanding { held: january(3), stage: required, flaw: Flaw.no_notice(ads), callers: [ads] },
  ]
  expect owed.stages[2].blockers[1]
    == Blocker { team: none, reason: :outage_owed("outage", january(6)), days_left: 31 }
  expect owed.earliest_removal is :if_held(date) and date == january(6).plus_days(30)

  records.usage.add_day(january(4))
  records.events.outages.push(Outage { stage: "outage", held: january(5) })
  soaking = assess(records, january(5))
  expect soaking.outages[1].flaw is none
  expect soaking.stages[2].blockers[0]
    == Blocker { team: none, reason: :soaking("outage", january(5)), days_left: 30 }
}

test "a caller sets former_before, and reads the former users" {
  var records = from_values()
  records.usage.add_call(january(2), "legacy")
  records.plan.former_before = january(3)
  found = assess(records, january(8))
  expect found.former_users == [FormerUser { team: "legacy", last_call: january(2) }]
  expect found.teams.map(row => row.team) == [ads]
}

test "a caller is refused a later former_before, and can see what rewinding leaves out" {
  var records = from_values()
  records.plan.former_before = january(9)
  expect assess(records, january(8)) fails FutureEntry { date: january(9), source: :former_before }
  expect records.latest_entry() == Entry { date: january(9), source: Source.former_before }
  expect records.as_of(january(8)).plan == from_values().plan
}

test "a caller can tell that an outage's stage is unknown, even before it rewinds" {
  var records = from_values()
  records.events.outages = [Outage { stage: "removed", held: january(6) }]
  expect records.check_outages() fails UnknownStage { name: "removed" }
  expect assess(records, january(8)) fails UnknownStage { name: "removed" }
}

test "a caller gets the command's report from the three texts" {
  records = Records {
    plan: retirement.parse_plan(plan_json),
    events: retirement.parse_events(events_json),
    usage: retirement.parse_usage(usage_csv),
  }

  expect retirement.report_text(assess(records, january(7))) == expected_report
}

test "a caller can tell why its input was refused" {
  expect assess(from_values(), january(5)) fails FutureEntry {
    date: january(8),
    source: :replacement("v2"),
  }

  expect retirement.parse_plan(events_json) fails json.Error(_)
  expect retirement.parse_events(plan_json) fails json.Error(_)
  expect retirement.parse_usage("date,team,calls\n2027-01-01,,5") fails csv.RecordError {
    line: 2,
    ..,
  }

  expect retirement.parse_usage("date,team,calls\n\"") fails csv.ParseError { line: 2, .. }
}

test "a caller can check a value before it builds with it" {
  expect Team.of("ads ") is none
  expect retirement.Name.of("") is none
  expect retirement.QuietSpell.of(0) is none
  expect retirement.Soak.of(0) is none
  expect retirement.Stages.of([announced, outage]) is none
  expect retirement.Stages.of([announced, outage, Stage { ..outage, soak_days: 1 }, removed])
    is none

  withdrawn = from_values().events.replacements[0]
  listed_again = Replacement { ..withdrawn, withdrawn: none }
  expect retirement.Replacements.of([withdrawn, listed_again]) is none
}
