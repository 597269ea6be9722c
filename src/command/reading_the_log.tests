// The command reads the whole usage log, or else refuses it.
import server/scenarios { CommandResult, run_command }
import ../helpers { day }
import ../report
import ../standing
import ../usage_samples { Sample }
import ./files { Files, date, example, example_report, refusal, replaced }

with scenarios

// The log has a column of notes. It has no calls from 2027-01-22 to 2027-01-30, and then these
// rows, from line 11. Each of its own dates ends with the suffix.
fn with_noted_log(suffix: Str, rows: [Text]) -> Files {
  quiet = date("2027-01-22").through(date("2027-01-30")).map(on => "{on}{suffix},,0,\n").join("")
  Files { ..example, usage: "date,team,calls,note\n{quiet}{rows.join("\n")}\n" }
}

// The example, with these names after the log's header and these cells after each row.
fn with_columns(names: Str, cells: Str) -> Files {
  lines = example.usage.lines()
  rows = lines[1..].map(row => "{row},{cells}\n")
  Files { ..example, usage: "{lines[0]},{names}\n{rows.join("")}" }
}

const open_quote = "usage: a quote isn't closed, on line 11"

test "the command reads every line that the library does" (sample: Sample) {
  given = Files { ..example, usage: sample.source() }
  expect given.run("{day(6)}")
    == CommandResult { stdout: report.text(standing.assess(given.records(), day(6))) }
}

test "a failing disk never gives a report on part of the log" {
  // The blank lines put the last call beyond the first read.
  padded = replaced(example.usage, "2027-01-05", "\n".repeat(100_000) + "2027-01-05")
  Files { ..example, usage: padded }.on_disk(() => {
    ran = simulate(() => run_command("plan events usage --today 2027-01-07"))
    match ran.exit_code {
      0 => expect ran.stdout == example_report
      2 => expect ran.stdout == ""
      // The output failed, or the command was killed, perhaps partway through the report.
      3 | 137 => expect example_report.starts_with(ran.stdout)
      else => panic("exited with {ran.exit_code}")
    }
  })
}

test "a log that ends inside quotes is refused" {
  given = example.with_empty_log().with_row(`2027-01-01,"ads,1`).with_row("2027-01-02,ads,1")
  expect given.run() == refusal("usage: a quote isn't closed, on line 2")
}

test "ditto marks can't hide yesterday's calls, however the dates are written" {
  suffix = each(" 00:00:00", "T00:00:00", "Z", "+01:00")
  rows = ["2027-01-31{suffix},ads,0,", "2027-01-31{suffix},maps,900,"]
  expect with_noted_log(suffix, rows.map(row => row + `"`)).run("2027-02-01") == refusal(open_quote)

  quoted = with_noted_log(suffix, rows.map(row => row + `"a, ""b"""`))
  expect quoted.report("2027-02-01").contains("""
    Permitted stage: one-hour outage (3 of 5)
    Earliest removal: 2027-02-11, if there are no more calls or gaps in the log
    Held open by: maps

    """)
}

test "a note of two lines is refused, whether or not it looks like a row" {
  last_line = each(`2027-01-31,maps,900"`, `the wiki"`)
  expect with_noted_log("", [`2027-01-31,ads,0,"see`, last_line]).run("2027-02-01")
    == refusal(open_quote)
}

test "a lone CR is refused outside quotes, and is part of the cell inside them" {
  expect Files { ..example, usage: replaced(example.usage, "\n", "\r") }.run()
    == refusal("usage: a CR isn't followed by an LF, on line 1 (a line has to end in LF or CRLF)")
  expect with_columns("note", "\"a\rb\"").run() == CommandResult { stdout: example_report }
}

test "extra columns are ignored, unless two have the same name" {
  expect with_columns("note,note", "a,b").run()
    == refusal("usage: two columns have the same name, on line 1")
  expect with_columns("note,region", "a,b").run() == CommandResult { stdout: example_report }
}
