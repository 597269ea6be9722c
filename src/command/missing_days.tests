// Days that the usage log lacks: which stages they block, and how the report lists them.
import server/scenarios
import ./files { Files, example }

with scenarios

test "a failed export of the usage log doesn't permit an outage" {
  given = each(
    Files { ..example, usage: "" },
    example.with_empty_log(),
    example.with_empty_log().with_row("2026-10-01,ads,3"),
    example.with_empty_log().with_row("2027-01-07,,0"),
  )
  expect given.report().contains("""
    Permitted stage: warnings (2 of 5)
    Earliest removal: 2027-02-01, if there are no more calls or gaps in the log
    Held open by: maps, payroll

    Blocking one-hour outage:
    (usage log) 1 day left 2027-01-06 is missing

    Blocking removal:
    """)
}

test "a team that only yesterday's row names has to be told" {
  printed = example.with_empty_log().with_row("2027-01-06,billing,5000").report()
  expect printed.contains("Permitted stage: announced (1 of 5)\n")
}

test "yesterday's row is enough for an outage with no quiet days, even with calls" {
  printed = example.with_empty_log().with_row("2027-01-06,ads,5000").report()
  expect printed.contains("Permitted stage: one-hour outage (3 of 5)\n")
  expect printed.contains("""
    Blocking one-day outage:
    (usage log) 2 days left 2027-01-05 is missing
    ads 3 days left called on 2027-01-06
    payroll 6 days left notice has run since 2026-12-14

    Blocking removal:
    """)
}

test "a log that's a day behind takes the outage away, and blocks removal once" {
  printed = example.report("2027-01-08")
  expect printed.contains("Permitted stage: warnings (2 of 5)\n")
  expect printed.contains("""
    Blocking one-hour outage:
    (usage log) 1 day left 2027-01-07 is missing

    Blocking removal:
    (usage log) 10 days left 2027-01-07 is missing
    ads 8 days left called on 2027-01-05
    maps 24 days left has an extension through 2027-01-31
    payroll 20 days left notice has run since 2026-12-14

    Team
    """)
}

test "a rewound outage needs the day before the one that it's rewound to" {
  expect example.report("2026-12-30", rewind: true).contains("""
    Blocking one-hour outage:
    (usage log) 1 day left 2026-12-29 is missing
    payroll 5 days left notice has run since 2026-12-14

    Blocking removal:
    """)
  expect example.report("2026-12-31", rewind: true).contains("""
    Blocking one-hour outage:
    payroll 4 days left notice has run since 2026-12-14

    Blocking removal:
    """)
}

test "an old gap blocks nothing, but is listed" {
  printed = example.with_quiet_days("2027-01-07", "2027-01-31").report("2027-02-01")
  expect printed.contains("Permitted stage: removal (5 of 5)\n")
  expect printed.ends_with("\n\nThe usage log begins on 2026-12-26, and lacks:\n2026-12-29")
}

test "every report ends with what the log lacks" {
  (given, today, ending) = each(
    (
      copy example,
      "2027-01-10",
      "begins on 2026-12-26, and lacks:\n  2026-12-29\n  2027-01-07 to 2027-01-09",
    ),
    (example.with_row("2026-12-29,,0"), "2027-01-07", "begins on 2026-12-26, and lacks no day."),
    (example.with_empty_log(), "2027-01-07", "is empty."),
  )
  expect given.run(today).stdout.ends_with("\n\nThe usage log {ending}\n")
}
