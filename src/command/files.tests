// The command's tests start from the example's files, change them, and run the real main on a
// simulated machine. Each other file in this folder has the tests of one subject.
import json
import time { Date }
import server/scenarios { CommandResult, run_command }
import ../events { Events, Outage }
import ../main
import ../plan { Plan, Soak }
import ../records { Records }
import ../usage_csv

pub data Files { plan: Text, events: Text, usage: Text }

const example_plan: Str = embed "../../example/plan.json"
const example_events: Str = embed "../../example/events.json"
const example_usage: Str = embed "../../example/usage.csv"

pub const example = Files { plan: example_plan, events: example_events, usage: example_usage }
pub const example_today = "2027-01-07"
pub const example_report: Str = embed "../../example/report.txt"

// The example's two trial outage stages.
pub const hour = "one-hour outage"
pub const whole_day = "one-day outage"

pub fn date(text: Str) -> Date { Date.parse(text) else panic("the test gives a real date") }

pub fn Files.with_plan(self, change: fn(edit Plan)) -> Files {
  var changed = plan.parse(@plan)
  change(edit changed)
  Files { ..self, plan: json.encode(changed) }
}

pub fn Files.with_events(self, change: fn(edit Events)) -> Files {
  var changed = events.parse(@events)
  change(edit changed)
  Files { ..self, events: json.encode(changed) }
}

pub fn Files.with_soak(self, stage: Str, days: Soak) -> Files {
  @with_plan(changed => {
    at = changed.stages.find_where(one => one.name == stage) else panic("the plan has that stage")
    changed.stages[at].soak_days = days
  })
}

pub fn Files.with_both_outages_required(self) -> Files {
  @with_soak(hour, 7).with_soak(whole_day, 21)
}

pub fn Files.with_former_before(self, cutoff: Str) -> Files {
  @with_plan(changed => { changed.former_before = date(cutoff) })
}

pub fn Files.with_outage(self, stage: Str, held: Str) -> Files {
  @with_events(logs => logs.outages.push(Outage { stage, held: date(held) }))
}

pub fn Files.with_empty_log(self) -> Files { Files { ..self, usage: "date,team,calls\n" } }

pub fn Files.with_row(self, row: Str) -> Files { Files { ..self, usage: "{@usage}{row}\n" } }

// Adds a row without calls for each day from `first` through `last`.
pub fn Files.with_quiet_days(self, first: Str, last: Str) -> Files {
  rows = date(first).through(date(last)).map(quiet => "{quiet},,0\n")
  Files { ..self, usage: @usage + rows.join("") }
}

// What the library reads from these files.
pub fn Files.records(self) -> Records {
  Records { plan: plan.parse(@plan), events: events.parse(@events), usage: usage_csv.parse(@usage) }
}

// Runs the scene on a machine that has these files, named plan, events and usage.
pub fn Files.on_disk(self, scene: fn()) {
  files: List<(Str, [u8])> = [("plan", @plan), ("events", @events), ("usage", @usage)]
  scenarios.run(main.main, autostart: false, files: files, scene)
}

pub fn Files.run(self, today: Str = example_today, rewind: Bool = false) -> CommandResult {
  flag = if rewind { " --rewind" } else { "" }
  var ran = CommandResult {}
  @on_disk(() => {
    ran = run_command("plan events usage --today '{today}'{flag}")
  })

  ran
}

// What a run that has to succeed prints, with one space between words.
pub fn Files.report(self, today: Str = example_today, rewind: Bool = false) -> Text {
  ran = @run(today, rewind)
  expect ran.exit_code == 0
  ran.stdout.lines().map(line => line.words().list().join(" ")).join("\n")
}

pub fn refusal(message: Str) -> CommandResult {
  CommandResult { exit_code: 2, stderr: "retirement: {message}\n" }
}

// The report's line for a removal date that depends on an owed outage.
pub fn removal_if_held(on: Str) -> Text {
  "Earliest removal: no date yet ({on} if each outage is held when first permitted and all else "
    + "is settled today)\n"
}

// This is for text that no value could give. Unlike `replace`, it fails if the pattern misses.
pub fn replaced(text: Str, pattern: Str, replacement: Str) -> Text {
  expect text.contains(pattern)
  text.replace(pattern, replacement)
}
