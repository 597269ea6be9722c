// Who is a former user, and what that changes in the report.
import time { Date }
import server/scenarios { CommandResult }
import ../events { Extension, Notice, Objection, Replacement }
import ../helpers { section }
import ./files { Files, date, example, example_report, hour, removal_if_held, replaced }

with scenarios

fn legacy_called() -> Files { example.with_row("2023-05-02,legacy,7") }
fn legacy_left() -> Files { legacy_called().with_former_before("2026-01-01") }

const legacy_as_team = "\nlegacy - 2026-11-16 - 2023-05-02 8 days\n"
const legacy_as_former = "\nFormer users:\nlegacy last called on 2023-05-02\n"

test "a former_before that isn't a date is refused" {
  plan = replaced(example.plan, `"stages"`, `"former_before": "2026-02-30", "stages"`)
  ran = Files { ..example, plan }.run()
  expect ran.exit_code == 2 and ran.stdout == "" and ran.stderr.contains("former_before")
}

test "a former user is listed between the table and the returns" {
  listed = "Former users:\n  legacy  last called on 2023-05-02\n"
  with_list = replaced(example_report, "\nReturned", "\n{listed}\nReturned")
  older_start = "2023-05-02, and lacks:\n  2023-05-03 to 2026-12-25"
  expect legacy_called().with_former_before(each("2026-01-01", "2023-05-03")).run()
    == CommandResult { stdout: replaced(with_list, "2026-12-26, and lacks:", older_start) }
}

test "a feature with only former users has no table, and may be removed" {
  given = Files { ..example, events: "\{}" }
    .with_plan(changed => changed.teams.clear())
    .with_former_before("2026-01-01")
    .with_empty_log()
    .with_row("2023-05-02,legacy,7")
    .with_row("2024-11-30,atlas,1")
    .with_row("2026-12-30,atlas,0")
    .with_quiet_days("2026-12-28", "2027-01-06")
  expect given.run() == CommandResult {
    stdout: """
      Feature:           search-v1
      Today:             2027-01-07
      Permitted stage:   removal (5 of 5)
      Earliest removal:  today
      Held open by:      no team

      Former users:
        atlas   last called on 2024-11-30
        legacy  last called on 2023-05-02

      The usage log begins on 2023-05-02, and lacks:
        2023-05-03 to 2024-11-29
        2024-12-01 to 2026-12-27

      """,
  }
}

test "a required outage counts without a former user's notice" {
  (given, verdict, removal) = each(
    (legacy_left(), "counts", "2027-02-03"),
    (legacy_called(), "doesn't count: legacy hadn't had its notice", "2027-02-27"),
  )
  printed = given.with_both_outages_required().with_outage(hour, "2027-01-05").report()
  expect printed.contains(removal_if_held(removal))
  expect section(printed, "Trial outages held:")
    == ["2027-01-05 one-hour outage {verdict} called that day: ads"]
}

test "a name isn't former if it called on the date, or is planned for" {
  given = each(
    legacy_called().with_former_before("2023-05-02"),
    legacy_called(),
    legacy_left().with_plan(changed => changed.teams.push("legacy")),
  )
  printed = given.report()
  expect not printed.contains("Former users:")
  expect printed.contains("""
    Permitted stage: announced (1 of 5)
    Earliest removal: no date yet (2027-02-21 if all that needs action is settled today)
    """)
  expect printed.contains("Blocking warnings:\nlegacy needs action hasn't been told\n")
}

test "a name that has been told gets all its notice, however old its calls" {
  notice = Notice { team: "legacy", sent: date("2027-01-04") }
  printed = legacy_left().with_events(logs => logs.notices.push(notice)).report()
  expect not printed.contains("Former users:")
  expect printed.contains("""
    Permitted stage: announced (1 of 5)
    Earliest removal: 2027-02-18, if there are no more calls or gaps in the log
    """)
  expect printed.contains("Blocking warnings:\nlegacy 4 days left ")
}

test "a former user that calls again is a team with all its history" {
  given = legacy_left().with_row("2027-01-04,legacy,1")
  printed = given.report()
  expect not printed.contains("Former users:")
  expect printed.contains("Permitted stage: announced (1 of 5)\n")
  expect printed.contains("Blocking warnings:\nlegacy needs action hasn't been told\n")
  expect section(printed, "Returned after going quiet:")
    == ["ads on 2027-01-05, after 6 days", "legacy on 2027-01-04, after 5 days"]

  rewound = given.report("2027-01-03", rewind: true)
  expect rewound.contains("Permitted stage: warnings (2 of 5)\n")
  expect rewound.ends_with("""
    Former users:
    legacy last called on 2023-05-02

    The usage log begins on 2023-05-02, and lacks:
    2023-05-03 to 2026-12-25
    2026-12-29

    Rewound: usage: a row is dated 2027-01-06, the latest date that was left out
    """)
}

test "a name that was granted an extension on or after former_before isn't former" {
  (granted, is_former) = each(("2027-01-02", false), ("2026-01-01", false), ("2025-12-31", true))
  extension = Extension { team: "legacy", granted: date(granted), through: date("2027-03-01") }
  (stage, removal) = if is_former {
    ("one-hour outage (3 of 5)", "2027-03-02, if there are no more calls or gaps in the log")
  } else {
    ("announced (1 of 5)", "no date yet (2027-03-02 if all that needs action is settled today)")
  }

  printed = legacy_left().with_events(logs => logs.extensions.push(extension)).report()
  expect printed.contains("Permitted stage: {stage}\nEarliest removal: {removal}\n")
  expect printed.contains(legacy_as_former) == is_former
  expect printed.contains(legacy_as_team) != is_former
  expect printed.ends_with("on 2023-05-02, and lacks:\n2023-05-03 to 2026-12-25\n2026-12-29")
}

test "a name that objected on or after former_before isn't former" {
  (raised, resolved, is_former, stage) = each<(Str, Date?, Bool, Str)>(
    ("2026-01-01", date("2026-01-05"), false, "announced (1 of 5)"),
    ("2025-12-31", none, true, "warnings (2 of 5)"),
  )
  objection = Objection { team: "legacy", raised: date(raised), reason: "", resolved }
  printed = legacy_left().with_events(logs => logs.objections.push(objection)).report()
  expect printed.contains("Permitted stage: {stage}\n")
  expect printed.contains(legacy_as_former) == is_former
  expect printed.contains(legacy_as_team) != is_former
}

test "a later resolution, or a replacement of its own, leaves a name former" {
  lately = date("2027-01-02")
  objection = Objection { team: "legacy", raised: date("2025-12-31"), reason: "", resolved: lately }
  replacement = Replacement { name: "legacy-v2", released: lately, team: "legacy" }
  printed = legacy_left()
    .with_events(logs => logs.objections.push(objection))
    .with_events(logs => logs.replacements.push(replacement))
    .report()
  expect printed.contains("Permitted stage: one-hour outage (3 of 5)\n")
  expect printed.contains(legacy_as_former)
}
