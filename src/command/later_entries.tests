// An entry that's dated after today is refused, or left out by --rewind. Either way it's named.
import time { Date }
import server/scenarios { CommandResult }
import ../events { Extension, Notice, Objection, Replacement }
import ../helpers { day }
import ../report
import ../standing
import ./files { Files, date, example, example_report, example_today, hour, refusal }

with scenarios

fn later_refusal(entry: Str, today: Str = example_today) -> CommandResult {
  advice = "correct it, or pass --rewind to leave out later entries"
  refusal("{entry}, which is after {today}: {advice}")
}

fn rewound_line(entry: Str) -> Text { "\nRewound: {entry}, the latest date that was left out\n" }

test "a past day needs --rewind" {
  expect example.run("2026-11-22")
    == later_refusal("usage: a row is dated 2027-01-06", "2026-11-22")

  rewound = example.run("2026-11-22", rewind: true).stdout
  expect rewound.contains("objected on 2026-11-20: v2 has no paging")
  expect not rewound.contains("extension")
}

test "the day that's rewound to isn't missing" {
  gaps = "\n\nThe usage log begins on 2026-12-26, and lacks no day.\n"
  expect example.run("2026-12-29", rewind: true).stdout
    .ends_with(gaps + rewound_line("usage: a row is dated 2027-01-06"))
}

test "rewinding to before the log's first day leaves it empty" {
  printed = example.report("2026-11-22", rewind: true)
  expect printed.contains("""
    Permitted stage: announced (1 of 5)
    Earliest removal: no date yet (2027-01-06 if all that needs action is settled today)
    """)
  expect printed.contains("\npayroll needs action hasn't been told\n")
  expect example.run("2026-11-22", rewind: true).stdout
    .ends_with("\n\nThe usage log is empty.\n" + rewound_line("usage: a row is dated 2027-01-06"))
}

test "an outage after today is refused, or dropped by rewinding" {
  given = example.with_outage(hour, "2027-01-08")
  entry = "events: the entry for one-hour outage in outages is dated 2027-01-08"
  expect given.run() == later_refusal(entry)
  expect given.run(rewind: true) == CommandResult { stdout: example_report + rewound_line(entry) }
}

test "a mistyped objection is named, whether it's refused or rewound" {
  today = "2027-02-01"
  quiet = example.with_quiet_days("2027-01-07", "2027-01-31")
  without = quiet.run(today)
  expect without.stdout.contains("Permitted stage:   removal (5 of 5)\n")
  expect quiet.run(today, rewind: true) == without

  objection = Objection { team: "ads", raised: date("2027-12-20"), reason: "" }
  mistyped = quiet.with_events(logs => logs.objections.insert(0, objection))
  entry = "events: the entry for ads in objections is dated 2027-12-20"
  expect mistyped.run(today) == later_refusal(entry, today)
  expect mistyped.run(today, rewind: true)
    == CommandResult { stdout: without.stdout + rewound_line(entry) }
}

test "a former_before after today is refused, or left out by rewinding" {
  cutoff = each("2072-01-01", "2027-01-08")
  given = example.with_former_before(cutoff).with_row("2027-01-06,billing,5000")
  entry = "plan: former_before is dated {cutoff}"
  expect given.run() == later_refusal(entry)
  expect given.run(rewind: true).stdout.ends_with(rewound_line(entry))

  rewound = given.report(rewind: true)
  expect not rewound.contains("Former users:")
  expect rewound.contains("""
    Permitted stage: announced (1 of 5)
    Earliest removal: no date yet (2027-02-21 if all that needs action is settled today)
    """)
  expect rewound.contains("Blocking warnings:\nbilling needs action hasn't been told\n")
}

test "a former_before of today is accepted, and kept by rewinding" {
  given = example.with_former_before("2027-01-07").with_row("2027-01-06,billing,5000")
  expect given.report(rewind: each(false, true))
    .contains("Former users:\nbilling last called on 2027-01-06\n")
}

test "a name that was left out can't forge a line" {
  given = Files { ..example, events: `{"notices": [{"team": "a\nb", "sent": "2027-12-20"}]}` }
  expect given.run(rewind: true).stdout
    .ends_with(rewound_line("events: the entry for a\u{fffd}b in notices is dated 2027-12-20"))
}

// Every date in the files that can't be after today, and what the command should call its entry.
table Field     | entry: Str {
  former_before | "plan: former_before"
  row_date      | "usage: a row"
  sent          | "events: the entry for mail in notices"
  released      | "events: the entry for v3 in replacements"
  withdrawn     | "events: the entry for v4 in replacements"
  raised        | "events: the entry for ads in objections"
  resolved      | "events: the entry for payroll in objections"
  granted       | "events: the entry for billing in extensions"
  held          | "events: the entry for one-hour outage in outages"
}

// The same files with one more entry, which has this date in that field.
fn with_entry(given: Files, field: Field, on: Date) -> Files {
  match field {
    :former_before => given.with_former_before("{on}")
    :row_date => given.with_row("{on},,0")
    :sent => given.with_events(logs => logs.notices.push(Notice { team: "mail", sent: on }))
    :released => given.with_events(logs => {
      logs.replacements.push(Replacement { name: "v3", released: on, team: "ads" })
    })
    :withdrawn => given.with_events(logs => {
      logs.replacements.push(Replacement { name: "v4", released: day(0), withdrawn: on })
    })
    :raised => given.with_events(logs => {
      logs.objections.push(Objection { team: "ads", raised: on, reason: "" })
    })
    :resolved => given.with_events(logs => {
      logs.objections.push(Objection { team: "payroll", raised: day(0), reason: "", resolved: on })
    })
    :granted => given.with_events(logs => {
      logs.extensions.push(Extension { team: "billing", granted: on, through: day(99) })
    })
    :held => given.with_outage(hour, "{on}")
  }
}

// There are few days, so that entries often tie.
type NearbyDay = Int where 5 <= it <= 9

test "the latest entry is named exactly when it's after today" (drawn: List<(Field, NearbyDay)>) {
  set_time_limit(120s)
  today = day(6)
  dates = Map.of(drawn, ((field, on)) => (field, day(on)))
  latest = dates.values().max() else today
  var given = copy example
  for field, on in dates { given = with_entry(given, field, on) }

  printed = report.text(standing.assess(given.records().as_of(today), today))
  plain = given.run("{today}")
  rewound = given.run("{today}", rewind: true)
  if latest <= today {
    expect plain == CommandResult { stdout: printed } and rewound == plain
  } else {
    entries = dates.keys()
      .filter(field => dates.get(field) == latest)
      .map(field => "{field.entry} is dated {latest}")
    expect entries.map(entry => later_refusal(entry, "{today}")).has(plain)
    expect entries
      .map(entry => CommandResult { stdout: printed + rewound_line(entry) })
      .has(rewound)
  }
}
