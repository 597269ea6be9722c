# Feature retirement standing

Retiring an internal feature means getting every team off it first. This library reads the owners' plan and logs, and reports which stage of the retirement is permitted today, who is holding back the rest, and the earliest removal date. A small command drives it.

## How a retirement goes

The owners write a plan of **stages**. They announce the retirement, show warnings, switch the feature off briefly in **trial outages**, and at last remove it. Along the way they record whom they've told, what they've released, and who called the feature each day. The program only says what's permitted, and the owners carry it out.

Each team has its own **clock**. It starts on the first day when the team has both been told and has a replacement that it can use. A team that was told on November 2, and got its replacement on November 16, has a clock from November 16. A replacement that has been withdrawn doesn't count.

A stage can ask for three kinds of wait:
- Its **notice** is how many days every team's clock has to have run.
- Its **quiet days** are how many days in a row, through yesterday, the usage log has to show without a call. A call starts the count again, even today, and so does a day that's missing from the log.
- A trial outage's **soak** is how many days the later stages wait after it's held, so that any trouble can come to light. An outage with a soak is **required**, and any other is optional.

A team can also raise an objection, or be granted an extension. This is what each kind of stage waits for, besides the soaks of earlier stages:

| Kind | Waits for |
|-|-|
| `announcement` | nothing |
| `warning` | every team's notice, and any quiet days |
| `trial_outage` | those, every objection to be resolved, and a row for yesterday in the usage log |
| `removal` | those, and every extension to expire |

## Running the command

Build it in this folder, and try the example:

    stet build
    tmp/main example/plan.json example/events.json example/usage.csv --today 2027-01-07

```text
Feature:           search-v1
Today:             2027-01-07
Permitted stage:   one-hour outage (3 of 5)
Earliest removal:  2027-02-01, if there are no more calls or gaps in the log
Held open by:      ads, maps, payroll

Blocking one-day outage:
  ads      2 days left  called on 2027-01-05
  payroll  6 days left  notice has run since 2026-12-14

Blocking removal:
  (usage log)  2 days left   2026-12-29 is missing
  ads          9 days left   called on 2027-01-05
  maps         25 days left  has an extension through 2027-01-31
  payroll      21 days left  notice has run since 2026-12-14

Team     Told        Replacement  Clock from  Last call   Quiet
ads      2026-11-02  2026-11-16   2026-11-16  2027-01-05  1 day
maps     2026-11-02  2026-11-16   2026-11-16  2026-12-27  8 days
payroll  2026-12-14  2026-11-16   2026-12-14  -           8 days

Returned after going quiet:
  ads  on 2027-01-05, after 6 days

The usage log begins on 2026-12-26, and lacks:
  2026-12-29
```

The report lists what blocks the next stage and removal. Here the one-day outage needs 30 days of notice, which payroll hasn't had yet, and 3 quiet days, which ads hasn't. The report also points out that ads **returned**, by calling again after it had gone quiet.

Some blockers are marked `needs action`, because waiting won't clear them. The removal date is then **conditional**. It assumes that today every missing notice and replacement is given and every objection resolved, and that each required outage that's still owed is held when first permitted.

Without `--today`, the command uses today's date in UTC. It refuses an entry that's dated later, and names the latest one and its file. To see a past day, add `--rewind`, which leaves out what happened since. If there was any such entry, a last line that begins with `Rewound:` names the latest, though there may be others.

The command exits with 0 after a report, 2 for bad input, and 3 if the output couldn't be written.

## The three files

**The plan** ([example](example/plan.json)) lists the stages in order, from one `announcement` to one `removal`. Each has `notice_days`, and may have `quiet_days`, which removal must. No stage may ask less than an earlier one. A trial outage may have `soak_days` of at least 1, and then no other trial outage may have its name.

Three fields are optional. `teams` names consumers that the logs may not show. `gone_quiet_days` is how long a team has to be quiet for its next call to be a return, and defaults to removal's `quiet_days`. `former_before` is for [former users](#former-users).

**The events** ([example](example/events.json)) are five lists, in any order. To withdraw a replacement or resolve an objection, add the date to its own entry.

| List | Fields | Optional fields |
|-|-|-|
| `notices` | `team`, `sent` | |
| `replacements` | `name`, `released` | `team`, if only one team can use it; `withdrawn` |
| `objections` | `team`, `raised`, `reason` | `resolved` |
| `extensions` | `team`, `granted`, `through` (its last day) | |
| `outages` | `stage` (the name of exactly one trial outage stage), `held` | |

**The usage log** ([example](example/usage.csv)) is CSV with the columns `date`, `team` and `calls`. Other columns are ignored, but two columns with the same name are refused. A day with no row is missing, so log a day without calls as `2027-01-06,,0`. Count the calls that a trial outage turned away too. A cell may be quoted, but none can span lines, since two stray quotes would hide the rows between them.

Dates are written as `2027-01-31`. Only in the log may they also have a zone (`2027-01-31Z`, `2027-01-31+01:00`) or a time of midnight (`2027-01-31T00:00:00`, `2027-01-31 00:00:00.000`), but not both. Each means the day as it's written.

## Required trial outages

To require the example's one-hour outage, add `"soak_days": 7` to its stage. Once it has been held, record that in the events:

```json
"outages": [{"stage": "one-hour outage", "held": "2027-01-05"}],
```

The later stages then wait until 2027-01-12, since a soak runs from the stage's first outage that counts. The report lists every outage, required or not, with the teams that called that day. An outage counts unless one of these applies, and the first that does is given:

| Reason | When |
|-|-|
| `TEAM hadn't had its notice` | A team hadn't had the stage's notice by that day. This goes by today's teams and clocks, so a new team or a withdrawn replacement can undo an outage. |
| `TEAM had objected` | An objection was raised before that day, and wasn't resolved by the end of it. |
| `DATE is missing` | The log lacks that day, the day before, or one of the stage's quiet days. Today isn't missing until tomorrow. |
| `TEAM wasn't quiet` | It called on one of those quiet days. Calls on the outage's own day don't spoil it. |
| `STAGE hadn't soaked` | An earlier required stage hadn't soaked by that day. |

## Former users

A team that left years ago would hold everything at the announcement, as there's nobody to tell. Leave its rows in the log, and give the plan a date, such as `"former_before": "2026-01-01"`. A date after today is treated like any later entry.

A name is a **former user** if its last logged call was before that date, it has never been told, it isn't in the plan's `teams`, and it hasn't raised an objection or been granted an extension on or after that date. Otherwise it's an ordinary team, with all its history, as is a name with no logged call.

A former user needs no notice or replacement, whether for a stage or for an outage to count. The report lists it by itself, and not in the table or the returns. Its old objections, extensions and calls still count as any team's do.

## Limits

- **A partly exported day looks complete.** Any row logs its day for every team, so check that an export has finished, and leave a partial day out altogether.
- **A call on a missing day can't be seen.** So an old gap that blocks nothing may still hide a team, or make one look former.
- **Trimming the log loses history.** It loses returns, and any team that only those rows name. It can also undo an outage, which counts only while the log has its days.
- **Removal's `quiet_days` must be longer than the pause of the rarest job,** such as a monthly one. Otherwise removal can be permitted between two of its runs.
- **`former_before` should be well in the past.** Even today's date is accepted, and then an untold name that called yesterday gets no notice.
- **A withdrawal with another release date withdraws nothing else.** It's a separate replacement, even with the same name.
- **After a withdrawal, clocks run from the earliest remaining replacement,** which may give no new time.
- **Outside UTC, pass `--today`.** Otherwise the report may be for another day than yours, and an extension can end early on its last evening.
- **A row of the log can be at most 1 MiB.** A longer one is refused.

## The library

This folder is a package. It does no input or output, so it needs no grants. With a checkout of it in `retirement`, these commands start a project beside it, add the package and copy the example's files:

```sh
stet new release_tool tool empty
cd release_tool
stet add ../retirement acme/retirement
cp -R ../retirement/example example
```

The scope, `acme`, is yours to choose, but the name has to be `retirement`. To get later fixes, run `stet add` again on a newer checkout.

Put this in the new project's src/main.stet. `stet run` then prints `May remove: false` and the report above.

```stet
import io
import time { Date }
import acme/retirement { Records }

const example_plan: Str = embed "../example/plan.json"
const example_events: Str = embed "../example/events.json"
const example_usage: Str = embed "../example/usage.csv"

fn read_records(plan_json: Str, events_json: Str, usage: Str) -> Records {
  Records {
    plan: retirement.parse_plan(plan_json),
    events: retirement.parse_events(events_json),
    usage: retirement.parse_usage(usage),
  }
}

pub fn may_remove(plan_json: Str, events_json: Str, usage: Str, today: Date) -> Bool {
  retirement.assess(read_records(plan_json, events_json, usage), today).permitted.kind == :removal
}

fn main() {
  today = Date.of(2027, 1, 7) else panic("that's a date")
  Console.print("May remove: {may_remove(example_plan, example_events, example_usage, today)}")

  standing = retirement.assess(read_records(example_plan, example_events, example_usage), today)
  io.with_stdout(add => add(retirement.report_text(standing)))
}
```

The `Standing` has all that the report shows as values, and the blockers of every stage. `assess` fails with `FutureEntry` for a date after today, or `UnknownStage` for an outage with a wrong stage. `Records.as_of` rewinds to an earlier day, and leaves something out if `Records.latest_entry` is after it. Call `Records.check_outages` first to refuse a wrong stage even in what's left out.

To build the records from values, write a `Plan` and an `Events` with the files' fields, and fill a `UsageLog.new()` by `add_day` and `add_call`. A value that a file would be refused for then panics, so check outside data first, as with `retirement.Team.of(name)`. `stet doc acme/retirement` lists all of it.

## What's proved, and what's only tested

The proofs take the records as they're given, so they don't lift the [limits](#limits).

For any records, `assess` is proved not to panic, and to refuse just a later date or an unknown stage, which it names. These are proved of the standing that it returns, to the command and to other projects:
- The permitted stage is the furthest that the rules above allow. So no stage comes before every team but the former users has had its notice, or before each earlier required outage has counted and soaked.
- No trial outage or removal is permitted while an objection is open or yesterday is missing, and no removal while an extension is unexpired. A missing day never counts as quiet.
- Each stage lists exactly its blockers, with the right team, reason and days left. The teams that are named as holding the feature open are exactly those that block removal.
- The earliest removal date is the first day that the rules would allow, with no more calls or gaps. So is a conditional date, on its assumptions.
- The outages that are listed are those on record, with the right callers. Each counts exactly when none of the five reasons applies.
- The teams and their clocks, quiet runs and returns are exact, as are the former users and the log's gaps. Every name with a logged call is listed as a team or as a former user, and never both.

Rewinding is proved to undo just what happened later. Reading the usage log is proved from the point where Stet's CSV library hands over a row: the log has exactly those rows' days and calls, or else it's refused, and no accepted line runs on into the next.

The rest is only tested:
- Tests cover reading the plan, the events, the log's cells and the command's options, and that the command passes what it read to `assess`.
- They cover all the printed text, including the refusals and the `Rewound:` line.
- They cover the order of the blockers, the outages and their callers, that no outage or missing day is listed twice, and which reason is given when an outage doesn't count.
- They compare the standing with a day-by-day model on 16,000 random plans and histories.
- Scripts run the command's example and the library's as they're shown here, and the command on 500 teams with three years of usage.

The form of a plan, a name, an event or a row of the log is checked at run time, as the value is made or read.
