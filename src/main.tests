// The command as a whole. The tests of its rules are in command/, by subject.
import server/scenarios { CommandResult, run_command, write_file }
import ./command/files { Files, example, example_report, refusal, replaced }

with scenarios

test "the example gives its report" {
  expect example.run() == CommandResult { stdout: example_report }
}

test "without --today, the day is the clock's" {
  example.on_disk(() => {
    printed = run_command("plan events usage --rewind").stdout
    expect printed.contains("  {time.date(Clock.now())}\n")
  })
}

test "a file that's missing or wrong is named" {
  example.on_disk(() => {
    expect run_command("plan events nowhere") == refusal("nowhere: no such file or folder")
    expect run_command("events events usage")
      == refusal("events: line 2: the name at column 3 isn't allowed here")
    expect run_command("plan usage usage")
      == refusal("usage: must be JSON, but has a syntax error at byte 0")
  })

  expect example.with_empty_log().with_row("2027-01-01,,5").run()
    == refusal("usage: calls need a team, on line 2")
  expect example.run("2027-02-30").exit_code == 2
}

test "only the log's dates may have a time or a zone" {
  events = replaced(example.events, "2026-11-02", "2026-11-02Z")
  plan = replaced(example.plan, `"stages"`, `"former_before": "2026-01-01 00:00:00", "stages"`)
  ran = each(
    example.run("2027-01-07T00:00:00"),
    Files { ..example, events }.run(),
    Files { ..example, plan }.run(),
  )
  expect ran.exit_code == 2 and ran.stdout == "" and ran.stderr.contains("must be a date")
}

table Input | contents: Str {
  plan      | example.plan
  events    | example.events
  usage     | example.usage
}

test "a damaged file gives a report or a refusal, and never a crash" (
  input: Input,
  position: u16,
  new_byte: u8?,
) {
  var damaged = copy input.contents.bytes
  at = Int(position) % damaged.size
  if new_byte is some(byte) { damaged[at] = byte } else { damaged.truncate(at) }
  example.on_disk(() => {
    write_file(input.name, damaged)
    ran = run_command("plan events usage --today 2027-01-07")
    expect ran.exit_code == if ran.stdout.is_empty() { 2 } else { 0 }
  })
}
