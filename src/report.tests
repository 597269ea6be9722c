import ./events { Events, Extension, Notice, Objection, Outage }
import ./helpers { ads_records, brownout, day, legacy_records, section }
import ./model { random_standing }
import ./plan { Stage }
import ./records { Records }
import ./standing { assess }

fn report_on(records: Records, today: Int) -> Text { text(assess(records, day(today))) }

test "a feature that may be removed has no blockers to list" {
  expect report_on(ads_records("x......."), 8) == """
    Feature:           search-v1
    Today:             2027-01-09
    Permitted stage:   removed (4 of 4)
    Earliest removal:  today
    Held open by:      no team

    Team  Told        Replacement  Clock from  Last call   Quiet
    ads   2027-01-01  2027-01-01   2027-01-01  2027-01-01  7 days

    The usage log begins on 2027-01-01, and lacks no day.

    """
}

test "every kind of blocker is explained, for the next stage and for removal" {
  var records = ads_records("x...x?.")
  records.plan.teams = ["maps"]
  records.events.replacements[0].team = "ads"
  records.events.objections = [Objection { team: "ads", raised: day(1), reason: "too slow" }]
  records.events.extensions = [Extension { team: "ads", granted: day(1), through: day(20) }]
  expect report_on(records, 7) == """
    Feature:           search-v1
    Today:             2027-01-08
    Permitted stage:   announced (1 of 4)
    Earliest removal:  no date yet (2027-01-22 if all that needs action is settled today)
    Held open by:      ads, maps

    Blocking warnings:
      maps  needs action  hasn't been told
      maps  needs action  has no replacement

    Blocking removed:
      (usage log)  2 days left   2027-01-06 is missing
      ads          1 day left    notice has run since 2027-01-01
      ads          1 day left    called on 2027-01-05
      ads          needs action  objected on 2027-01-02: too slow
      ads          14 days left  has an extension through 2027-01-21
      maps         needs action  hasn't been told
      maps         needs action  has no replacement

    Team  Told        Replacement  Clock from  Last call   Quiet
    ads   2027-01-01  2027-01-01   2027-01-01  2027-01-05  1 day
    maps  -           -            -           -           1 day

    Returned after going quiet:
      ads  on 2027-01-05, after 3 days

    The usage log begins on 2027-01-01, and lacks:
      2027-01-06

    """
}

test "a firm date says what it assumes, and repeated returns are counted" {
  printed = report_on(ads_records("x...x....x"), 10)
  expect printed.contains("2027-01-14, if there are no more calls or gaps in the log\n")
  expect printed.contains("  ads  on 2027-01-10, after 4 days (2 returns in all)\n")
}

test "an objection's reason can't forge a line" {
  var records = ads_records("x")
  records.events.objections = [Objection { team: "ads", raised: day(0), reason: "a\nFeature: b" }]
  expect report_on(records, 1).lines().count(line => line.starts_with("Feature:")) == 1
}

test "both ends of the calendar are put into words" {
  var records = Records { ..ads_records(""), events: Events {} }
  first = Date.of(0, 1, 1) else panic("that's a date")
  expect text(assess(records, first)).contains("3 days left  can't go back before the year 0\n")

  var early = copy records
  early.events.outages = [Outage { stage: "brownout", held: first }]
  expect text(assess(early, first)).contains("doesn't count: can't go back before the year 0  ")

  last = Date.of(9999, 12, 31) else panic("that's a date")
  records.events.extensions = [Extension { team: "ads", granted: day(0), through: last }]
  expect report_on(records, 0).contains("Earliest removal:  no date before the year 10000\n")
}

test "an outage that's owed beyond the calendar has no date" {
  var records = ads_records("x")
  records.plan.stages[brownout].soak_days = 3_000_000
  blackout = Stage { ..records.plan.stages[brownout], name: "blackout" }
  records.plan.stages.insert(brownout + 1, blackout)
  expect report_on(records, 1)
    .contains("needs action  blackout can't be held before the year 10000\n")
}

test "outages are listed once each, by date and then in the plan's order" {
  var records = ads_records("x....x?.x")
  blackout = Stage { ..records.plan.stages[brownout], name: "blackout", quiet_days: 1 }
  records.plan.stages.insert(brownout + 1, blackout)
  records.events.notices.push(Notice { team: "maps", sent: day(0) })
  records.usage.add_call(day(5), "maps")
  records.events.objections = [
    Objection { team: "maps", raised: day(3), reason: "", resolved: day(5) },
  ]
  records.events.outages = [9, 5, 7, 5, 4].map(on => Outage { stage: "blackout", held: day(on) })
  records.events.outages.push(Outage { stage: "brownout", held: day(5) })
  expect report_on(records, 9).ends_with("""

    Trial outages held:
      2027-01-05  blackout  doesn't count: maps had objected      no calls logged
      2027-01-06  brownout  counts                                called that day: ads, maps
      2027-01-06  blackout  counts                                called that day: ads, maps
      2027-01-08  blackout  doesn't count: 2027-01-07 is missing  no calls logged
      2027-01-10  blackout  doesn't count: ads wasn't quiet       no calls logged

    The usage log begins on 2027-01-01, and lacks:
      2027-01-07

    """)
}

test "a former user's returns are left out, until it calls again" {
  var records = legacy_records("x.........", 5)
  records.usage.add_call(day(0), "legacy")
  no_gaps = "The usage log begins on 2027-01-01, and lacks no day.\n"
  expect report_on(records, 10)
    .ends_with("\n\nFormer users:\n  legacy  last called on 2027-01-06\n\n{no_gaps}")
  records.usage.add_call(day(6), "legacy")
  expect report_on(records, 10)
    .ends_with("quiet:\n  legacy  on 2027-01-06, after 4 days\n\n{no_gaps}")
}

test "the report points out every team that returned, and no other" (seed: u64) {
  found = random_standing(seed)
  returned = found.teams.filter(row => not row.returns.is_empty())
  lines = section(text(found), "Returned after going quiet:")
  expect lines.size == returned.size
  for at, row in returned {
    latest = row.returns[row.returns.size - 1]
    expect lines[at].starts_with("{row.team} on {latest.date}, after {latest.quiet_days} day")
  }
}

test "the report numbers the stage, and lists the next one's blockers and removal's" (seed: u64) {
  found = random_standing(seed)
  printed = text(found)
  permitted = found.stages.find_where(one => one.stage == found.permitted) else panic("it's listed")
  expect printed.contains("{found.permitted.name} ({permitted + 1} of {found.stages.size})\n")
  for at, one in found.stages {
    lines = section(printed, "Blocking {one.stage.name}:")
    is_listed = at == permitted + 1 or one.stage.kind == :removal
    expect lines.size == if is_listed { one.blockers.size } else { 0 }
    for row, line in lines {
      blocker = one.blockers[row]
      is_outage = blocker.reason is :soaking(_, _) | :outage_owed(_, _)
      expect line.starts_with(
        blocker.team else if is_outage { "(trial outage)" } else { "(usage log)" }
      )
    }
  }
}

test "the report has a row for every team" (seed: u64) {
  found = random_standing(seed)
  lines = section(text(found), "Team ")
  expect lines.size == found.teams.size
  for at, row in found.teams {
    dates = [row.told, row.replacement, row.clock_start, row.last_call].map(date_or_dash)
    expect lines[at].starts_with("{row.team} {dates.join(" ")} {row.quiet_days} day")
  }
}

test "the report has a row for every former user" (seed: u64) {
  found = random_standing(seed)
  expect section(text(found), "Former users:")
    == found.former_users.map(user => "{user.team} last called on {user.last_call}")
}

test "the days that the report lists are just those that the log lacks" (has_row: List<Bool>) {
  marks = "x" + has_row.map(is_logged => if is_logged { "." } else { "?" }).join("")
  var listed = List<Date>()
  for line in section(report_on(ads_records(marks), marks.size), "The usage log") {
    ends = line.split_text(" to ").map(end => Date.parse(end) else panic("only dates are listed"))
    listed += ends[0].through(ends[ends.size - 1])
  }

  expect listed == List.filled_by(marks.size, on => on).filter(on => marks[on] == '?').map(day)
}

test "the sections come in one order" {
  var records = legacy_records("x...x", -30)
  records.events.objections = [Objection { team: "ads", raised: day(1), reason: "too slow" }]
  records.events.outages = [Outage { stage: "brownout", held: day(4) }]
  expect report_on(records, 5).split_text("\n\n").map(one => one.lines()[0]) == [
    "Feature:           search-v1",
    "Blocking brownout:",
    "Blocking removed:",
    "Team  Told        Replacement  Clock from  Last call   Quiet",
    "Former users:",
    "Returned after going quiet:",
    "Trial outages held:",
    "The usage log begins on 2026-12-02, and lacks:",
  ]
}
