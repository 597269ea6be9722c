# Feature retirement standing

A library that works out how far an internal feature has moved toward removal, and which teams still hold it open. It keeps a clock for each consuming team, and reports the stage permitted today, the blockers, the earliest removal date and the teams that returned after going quiet. A small command drives it.

## The command

Build it with `stet build`, and try the example:

    tmp/main example/plan.json example/events.json example/usage.csv --today 2027-01-07

```text
Feature:           search-v1
Today:             2027-01-07
Permitted stage:   one-hour outage (3 of 5)
Earliest removal:  2027-02-01, if there are no more calls or gaps in the log
Held open by:      ads, maps, payroll

Blocking one-day outage:
  ads      2 days left  called on 2027-01-05
  payroll  6 days left  notice has run since 2026-12-14

Blocking removal:
  (usage log)  2 days left   2026-12-29 is missing
  ads          9 days left   called on 2027-01-05
  maps         25 days left  has an extension through 2027-01-31
  payroll      21 days left  notice has run since 2026-12-14

Team     Told        Replacement  Clock from  Last call   Quiet
ads      2026-11-02  2026-11-16   2026-11-16  2027-01-05  1 day
maps     2026-11-02  2026-11-16   2026-11-16  2026-12-27  8 days
payroll  2026-12-14  2026-11-16   2026-12-14  -           8 days

Returned after going quiet:
  ads  on 2027-01-05, after 6 days
```

It lists the blockers of the next stage and of removal. Without `--today` it uses today's date in UTC. An entry that's dated later than that is refused, unless `--rewind` asks for the standing as it was on that day. It exits with 0 after a report, 2 for bad input, and 3 if the output couldn't be written.

## The three files

**The plan** ([example](example/plan.json)) lists the stages in order, from one `announcement` to one `removal`. Each has `notice_days`, and may have `quiet_days`, which removal must. No stage may ask less than an earlier one.

| Kind | Waits for |
|-|-|
| `announcement` | nothing |
| `warning` | every team's notice, and any quiet days |
| `trial_outage` | those, every objection to be resolved, and a row for yesterday in the usage log |
| `removal` | those, and every extension to expire |

The optional `teams` names consumers that the logs may not show. `gone_quiet_days` is how long a team has to be quiet for its next call to be a return, and defaults to removal's `quiet_days`.

**The events** ([example](example/events.json)) are four lists, in any order.

| List | Fields | Optional fields |
|-|-|-|
| `notices` | `team`, `sent` | |
| `replacements` | `name`, `released` | `team`, if only one team can use it; `withdrawn` |
| `objections` | `team`, `raised`, `reason` | `resolved` |
| `extensions` | `team`, `granted`, `through` (its last day) | |

To withdraw a replacement or resolve an objection, add the date to its own entry.

**The usage log** ([example](example/usage.csv)) is CSV with the columns `date`, `team` and `calls`. A day with no row is missing, and breaks every run of quiet days, so log a day without calls as `2027-01-06,,0`. Count the calls that a trial outage turned away too. A day with any row is logged for every team, so a partly exported day looks complete, and should be left out altogether. A team's first logged call is never a return, so trimming old rows loses returns. It also loses any team that only those rows name.

NOTES.md has the finer rules.

## The library

This folder is a package. It does no input or output, so it needs no grants. With a checkout of it in `retirement`, these commands start a project beside it, add the package and copy the example's files:

```sh
stet new release_tool tool empty
cd release_tool
stet add ../retirement acme/retirement
cp -R ../retirement/example example
```

The scope, `acme`, is yours to choose, but the name has to be `retirement`. To get later fixes, run `stet add` again on a newer checkout.

Put this in the new project's src/main.stet. `stet run` then prints `May remove: false` and the report above.

```stet
import io
import time { Date }
import acme/retirement { Records }

const example_plan: Str = embed "../example/plan.json"
const example_events: Str = embed "../example/events.json"
const example_usage: Str = embed "../example/usage.csv"

fn read_records(plan_json: Str, events_json: Str, usage: Str) -> Records {
  Records {
    plan: retirement.parse_plan(plan_json),
    events: retirement.parse_events(events_json),
    usage: retirement.parse_usage(usage),
  }
}

pub fn may_remove(plan_json: Str, events_json: Str, usage: Str, today: Date) -> Bool {
  retirement.assess(read_records(plan_json, events_json, usage), today).permitted.kind == :removal
}

fn main() {
  today = Date.of(2027, 1, 7) else panic("that's a date")
  Console.print("May remove: {may_remove(example_plan, example_events, example_usage, today)}")

  standing = retirement.assess(read_records(example_plan, example_events, example_usage), today)
  io.with_stdout(add => add(retirement.report_text(standing)))
}
```

The `Standing` also has `earliest_removal`, `holdouts`, each stage's blockers, and each team's clock, quiet run and returns. `Records.as_of` rewinds to an earlier day. To build the records from values, write a `Plan` and an `Events` with the files' fields, and fill a `UsageLog.new()` by `add_day` and `add_call`. A value that a file would be refused for then panics, so check outside data first, as with `retirement.Team.of(name)`. `stet doc acme/retirement` lists all of it.

## What's proved, and what's only tested

The proofs are about the records as they're given. "Every team" means each one that the records name, and a day with any row counts as fully logged. So a team or a call that an export left out isn't protected.

**The standing.** For any records, `assess` doesn't panic. It refuses them exactly when some entry is dated after today, and gives the last such date. These are proved of each standing that it returns:
- No stage after the announcement is permitted until every team has had that stage's notice, counted from when it had both been told and had a replacement.
- Removal isn't permitted while any extension is unexpired, and nor is it or a trial outage while an objection is open.
- No trial outage or removal is permitted unless yesterday is in the usage log.
- Every quiet day that the permitted stage needs is in the usage log. For removal, no team has called on those days or since.
- The permitted stage is the furthest that the rules allow. It and the stages before it have no blockers, and every later one has some.
- Each stage lists every blocker that holds it back and no other, with the right team, reason and days left.
- The holdouts are exactly the teams that hold removal back, in order of name.
- A firm earliest removal date is the first day, from today on, on which the rules would allow removal, if nobody called again and the log had no more gaps. If there's such a day, it's given.
- Otherwise the conditional date is the first such day if, today, every team were told and given a replacement and every objection were resolved. There's no date only if that would be after the year 9999.
- Each team is listed once, in order of name, with the right dates for its notice, replacement, clock and last call, and its exact quiet run.
- Each team's returns are exactly its calls after going quiet, oldest first, each with the longest quiet run since the call before it. Its first call in the log is never one.

**Rewinding** is proved to keep the plan and every entry up to its day, to drop later entries, to undo later withdrawals and resolutions, and to add nothing. `assess` never refuses the result on that day.

**Reading the usage log** is proved from the point where Stet's CSV library hands over a row, both for the library and for the command. Each row is recorded or else the log is refused. The log covers exactly the days that have a row, and has a team's call exactly where a row gives it calls.

**The package's `assess`** is proved to give the same standing, or the same refusal, as the function that the command calls, given the same records and day.

**These are only tested:**
- That every line of the usage log is read and split into the right cells, and that a good log is accepted. Generated logs vary the column order, quoting, padding and line endings, and a simulation fails the disk during a read.
- That stray quotes can't hide a row inside another row's cell.
- Reading the plan and the events, the command's options, and that the command passes what it read to `assess`.
- That another project can add the package with no grants, use all of it, and get the command's report from the same three texts. A script runs the commands and the example above as they're shown.
- The order of a stage's blockers, and that a gap in the log is listed only once.
- The report's text, including its "3 of 5" and its list of the teams that returned.

The standing is also compared with a day-by-day model on 4,000 random plans and histories, with and without rewinding, and a script runs the command on 500 teams with three years of usage.

**These are checked at run time,** as the values are made or read: the shape of a plan, the form of a name, the order of an event's dates, that two entries for one release agree on its withdrawal, and that a usage row with calls has a team.
