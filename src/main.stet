// retirement PLAN EVENTS USAGE [--today DATE] [--rewind]
//
// Reads a feature's records from three files, and prints its standing.
import cli
import io
import printf
import system
import time
import ./events
import ./plan
import ./records { Entry, FutureEntry, Records, UnknownStage }
import ./report
import ./standing
import ./usage { UsageLog }
import ./usage_csv

// Reports the stage of retirement that a feature is permitted, what blocks the rest, and the
// earliest removal date.
data Options {
  plan: cli.File,     // the stages, as JSON
  events: cli.File,   // the notices, replacements, objections, extensions and outages, as JSON
  usage: cli.File,    // the usage log, as CSV with the columns date, team and calls
  today: time.Date?,  // the day to report on, if it isn't today in UTC
  rewind: Bool,       // leave out what happened after that day, instead of refusing it
}

Options is cli.Cli {
  plan as "PLAN", events as "EVENTS", usage as "USAGE", today as "--today DATE"
}

data BadInput { message: Text }

fn read_records(options: Options) -> Records {
  plan_source = io.read(options.plan.path())
  events_source = io.read(options.events.path())
  Records {
    plan: plan.parse(plan_source) catch e { fail bad_file(options.plan, "{e}") },
    events: events.parse(events_source) catch e { fail bad_file(options.events, "{e}") },
    usage: read_usage(options.usage),
  }
}

fn bad_file(file: cli.File, problem: Str) -> BadInput { BadInput { message: "{file}: {problem}" } }

fn read_usage(file: cli.File) -> UsageLog {
  claim if succeeds {
    usage_csv.matches_rows(result) and usage_csv.Reader.add_line never failed
  }

  var reader = usage_csv.Reader.new()
  io.reader(file.path()).each_line(line => {
    reader.add_line(line) catch e { fail bad_file(file, "{e}") }
  })

  reader.finish()
}

fn describe_entry(options: Options, entry: Entry) -> Text {
  place = match entry.source {
    :former_before => "{options.plan}: former_before"
    :usage => "{options.usage}: a row"
    :notice(team) => "{options.events}: the entry for {team} in notices"
    :replacement(name) => "{options.events}: the entry for {name} in replacements"
    :objection(team) => "{options.events}: the entry for {team} in objections"
    :extension(team) => "{options.events}: the entry for {team} in extensions"
    :outage(stage) => "{options.events}: the entry for {stage} in outages"
  }

  "{place} is dated {entry.date}"
}

// The report on today, which refuses any later entry.
fn current_report(options: Options, known: Records, today: time.Date) -> Text {
  found = standing.assess(known, today) catch FutureEntry(latest) {
    entry = describe_entry(options, latest)
    advice = "correct it, or pass --rewind to leave out later entries"
    fail BadInput { message: "{entry}, which is after {today}: {advice}" }
  }

  report.text(found)
}

// The report without any later entries, and then a line that names the latest of those.
fn rewound_report(options: Options, take known: Records, today: time.Date) -> Text {
  known.check_outages()  // Like any other mistake in a file, this isn't excused by its date.
  footer = known.future_entry(today).map(latest => rewound_line(options, latest)) else ""
  known = known.as_of(today)
  current_report(options, known, today) + footer
}

fn rewound_line(options: Options, latest: Entry) -> Text {
  left_out = printf.replace_control_chars(describe_entry(options, latest))
  "\nRewound: {left_out}, the latest date that was left out\n"
}

fn run(options: Options) -> Text {
  today = options.today else time.date(Clock.now())
  known = read_records(options)
  if options.rewind {
    rewound_report(options, known, today)
  } else {
    current_report(options, known, today)
  }
}

fn main() -> u8 {
  options = cli.read<Options>("retirement") catch e { return cli.report(e) }
  text = run(options) catch e {
    message = match e {
      BadInput(bad) => bad.message
      UnknownStage(stage) =>
        "{options.events}: \"{stage.name}\" must name exactly one trial outage stage in the plan"
      io.Error(reason) => "{reason.unquoted()}"
    }

    return io.report(2, "retirement: {system.unquoted_line(message)}")
  }

  io.with_stdout(add => add(text)) catch e {
    return io.report(3, "retirement: the output is incomplete: {e}")
  }

  0
}
