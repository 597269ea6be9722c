// These tests run the real main on a simulated machine.
import server/scenarios { CommandResult, run_command, write_file }
import ./events { Extension, Notice, Objection, Outage, Replacement }
import ./helpers { day, section }
import ./usage_samples { Sample }

const plan_file: [u8] = embed "../example/plan.json"
const events_file: [u8] = embed "../example/events.json"
const usage_file: [u8] = embed "../example/usage.csv"
const expected_report: [u8] = embed "../example/report.txt"

const files = "plan events usage"
const header = "date,team,calls\n"

fn with_example(scene: fn()) {
  scenarios.run(main, autostart: false, () => {
    write_file("plan", plan_file)
    write_file("events", events_file)
    write_file("usage", usage_file)
    scene()
  })
}

fn refusal(message: Str) -> CommandResult {
  CommandResult { exit_code: 2, stderr: "retirement: {message}\n" }
}

test "the example gives its report" with scenarios {
  with_example(() => {
    expect run_command("{files} --today 2027-01-07")
      == CommandResult { stdout: expected_report.utf8_lossy() }
  })
}

test "without --today, the day is the clock's" with scenarios {
  with_example(() => {
    expect run_command("{files} --rewind").stdout.contains("  {time.date(Clock.now())}\n")
  })
}

// The report on the example's plan and events with this log, with one space between words.
fn report_with(log: [u8], options: Str) -> Text {
  write_file("usage", log)
  ran = run_command("{files} {options}")
  expect ran.exit_code == 0
  ran.stdout.lines().map(line => line.words().list().join(" ")).join("\n")
}

test "a file that's missing or wrong is named" with scenarios {
  with_example(() => {
    expect run_command("plan events nowhere") == refusal("nowhere: no such file or folder")
    expect run_command("events events usage")
      == refusal("events: line 2: the name at column 3 isn't allowed here")
    expect run_command("plan usage usage")
      == refusal("usage: must be JSON, but has a syntax error at byte 0")
    write_file("usage", "date,team,calls\n2027-01-01,,5\n")
    expect run_command(files) == refusal("usage: calls need a team, on line 2")
    expect run_command("{files} --today 2027-02-30").exit_code == 2
  })
}

test "the command reads every line that the library does" (sample: Sample) with scenarios {
  known = Records {
    plan: plan.parse(plan_file),
    events: events.parse(events_file),
    usage: usage_csv.parse(sample.source()),
  }

  with_example(() => {
    write_file("usage", sample.source())
    expect run_command("{files} --today {day(6)}")
      == CommandResult { stdout: report.text(standing.assess(known, day(6))) }
  })
}

test "a log that ends inside quotes is refused" with scenarios {
  with_example(() => {
    write_file("usage", "date,team,calls\n2027-01-01,\"ads,1\n2027-01-02,ads,1\n")
    expect run_command(files) == refusal("usage: a quote isn't closed, on line 2")
  })
}

test "a failing disk never gives a report on part of the log" with scenarios {
  // The blank lines put the last call beyond the first read.
  padded = usage_file.replace("2027-01-05", "\n".repeat(100_000) + "2027-01-05")
  with_example(() => {
    write_file("usage", padded)
    ran = simulate(() => run_command("{files} --today 2027-01-07"))
    match ran.exit_code {
      0 => expect ran.stdout == expected_report.utf8_lossy()
      2 => expect ran.stdout == ""
      // The output failed, or the command was killed, perhaps partway through the report.
      3 | 137 => expect expected_report.starts_with(ran.stdout)
      else => panic("exited with {ran.exit_code}")
    }
  })
}

table Input | contents: [u8] {
  plan      | plan_file
  events    | events_file
  usage     | usage_file
}

test "a damaged file gives a report or a refusal, and never a crash" (
  input: Input,
  position: u16,
  new_byte: u8?,
) with scenarios {
  var damaged = copy input.contents
  at = Int(position) % damaged.size
  if new_byte is some(byte) { damaged[at] = byte } else { damaged.truncate(at) }
  with_example(() => {
    write_file(input.name, damaged)
    ran = run_command("{files} --today 2027-01-07")
    expect ran.exit_code == if ran.stdout.is_empty() { 2 } else { 0 }
  })
}

// A log with a column of notes. It has no calls from 2027-01-22 to 2027-01-30, and then these rows,
// from line 11. Each of its own dates ends with the suffix.
fn noted_log(suffix: Str, rows: [Text]) -> Text {
  quiet = List.filled_by(9, at => "{day(21 + at)}{suffix},,0,\n").join("")
  "date,team,calls,note\n{quiet}{rows.join("\n")}\n"
}

const open_quote = "usage: a quote isn't closed, on line 11"

test "ditto marks can't hide yesterday's calls, however the dates are written" with scenarios {
  suffix = each(" 00:00:00", "T00:00:00", "Z", "+01:00")
  rows = ["2027-01-31{suffix},ads,0,", "2027-01-31{suffix},maps,900,"]
  with_example(() => {
    write_file("usage", noted_log(suffix, rows.map(row => row + `"`)))
    expect run_command("{files} --today 2027-02-01") == refusal(open_quote)

    quoted = noted_log(suffix, rows.map(row => row + `"a, ""b"""`))
    expect report_with(quoted, "--today 2027-02-01").contains("""
      Permitted stage: one-hour outage (3 of 5)
      Earliest removal: 2027-02-11, if there are no more calls or gaps in the log
      Held open by: maps

      """)
  })
}

test "a note of two lines is refused, whether or not it looks like a row" with scenarios {
  last_line = each(`2027-01-31,maps,900"`, `the wiki"`)
  with_example(() => {
    write_file("usage", noted_log("", [`2027-01-31,ads,0,"see`, last_line]))
    expect run_command("{files} --today 2027-02-01") == refusal(open_quote)
  })
}
