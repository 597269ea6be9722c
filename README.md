# Feature retirement standing

A library that works out how far an internal feature has moved toward removal, and which teams still hold it open. It keeps a clock for each consuming team, and reports the stage permitted today, the blockers, the earliest removal date, the former users, the teams that returned after going quiet, the trial outages that were held and the days that the usage log lacks. A small command drives it.

## The command

Build it with `stet build`, and try the example:

    tmp/main example/plan.json example/events.json example/usage.csv --today 2027-01-07

```text
Feature:           search-v1
Today:             2027-01-07
Permitted stage:   one-hour outage (3 of 5)
Earliest removal:  2027-02-01, if there are no more calls or gaps in the log
Held open by:      ads, maps, payroll

Blocking one-day outage:
  ads      2 days left  called on 2027-01-05
  payroll  6 days left  notice has run since 2026-12-14

Blocking removal:
  (usage log)  2 days left   2026-12-29 is missing
  ads          9 days left   called on 2027-01-05
  maps         25 days left  has an extension through 2027-01-31
  payroll      21 days left  notice has run since 2026-12-14

Team     Told        Replacement  Clock from  Last call   Quiet
ads      2026-11-02  2026-11-16   2026-11-16  2027-01-05  1 day
maps     2026-11-02  2026-11-16   2026-11-16  2026-12-27  8 days
payroll  2026-12-14  2026-11-16   2026-12-14  -           8 days

Returned after going quiet:
  ads  on 2027-01-05, after 6 days

The usage log begins on 2026-12-26, and lacks:
  2026-12-29
```

It lists the blockers of the next stage and of removal. It ends with each run of days that the usage log lacks, from its first day through yesterday. An old gap may block nothing, but still hide a team's only call.

Without `--today` it uses today's date in UTC. An entry that's dated later than that is refused, unless `--rewind` asks for the standing as it was on that day. It exits with 0 after a report, 2 for bad input, and 3 if the output couldn't be written.

That refusal names the entry with the latest date, and its file. Whenever `--rewind` leaves out or undoes anything, the output ends with a line that names the same one. Other entries may have been left out too.

```text
Rewound: events.json: the entry for ads in objections is dated 2027-12-20, the latest date that was left out
```

## The three files

**The plan** ([example](example/plan.json)) lists the stages in order, from one `announcement` to one `removal`. Each has `notice_days`, and may have `quiet_days`, which removal must. No stage may ask less than an earlier one.

| Kind | Waits for |
|-|-|
| `announcement` | nothing |
| `warning` | every team's notice, and any quiet days |
| `trial_outage` | those, every objection to be resolved, and a row for yesterday in the usage log |
| `removal` | those, and every extension to expire |

A trial outage may also have `soak_days`, of at least 1, which makes it [required](#required-trial-outages). Every later stage then waits until it has been held and has soaked. No other trial outage may have its name.

The optional `teams` names consumers that the logs may not show. `gone_quiet_days` is how long a team has to be quiet for its next call to be a return, and defaults to removal's `quiet_days`. `former_before` is a date that stops the wait for [former users](#former-users).

**The events** ([example](example/events.json)) are five lists, in any order.

| List | Fields | Optional fields |
|-|-|-|
| `notices` | `team`, `sent` | |
| `replacements` | `name`, `released` | `team`, if only one team can use it; `withdrawn` |
| `objections` | `team`, `raised`, `reason` | `resolved` |
| `extensions` | `team`, `granted`, `through` (its last day) | |
| `outages` | `stage` (the name of exactly one trial outage stage), `held` | |

To withdraw a replacement or resolve an objection, add the date to its own entry.

**The usage log** ([example](example/usage.csv)) is CSV with the columns `date`, `team` and `calls`. A day with no row is missing, and breaks every run of quiet days, so log a day without calls as `2027-01-06,,0`. Count the calls that a trial outage turned away too. A day with any row is logged for every team, so a partly exported day looks complete, and should be left out altogether. A team's first logged call is never a return, so trimming old rows loses returns. It also loses any team that only those rows name. **Trimming the log can undo an outage** too, since an outage counts only while the log has its day and the days before it.

A cell may be quoted, but **no cell can span lines**, in any column or in the header, since two stray quotes would hide the rows between them. Such a log is refused, with the line where that row begins. The log's dates may have any of these forms, and each means the day as it's written. Everywhere else, a date has to be plain.

| Form | Examples |
|-|-|
| Plain | `2027-01-31` |
| With a zone, which is ignored | `2027-01-31Z`, `2027-01-31+01:00`, `2027-01-31-08:00` |
| With a time of midnight, and no zone | `2027-01-31T00:00:00`, `2027-01-31 00:00:00` |
| The same, with a fraction that's all zeros | `2027-01-31T00:00:00.000`, `2027-01-31 00:00:00.0` |

NOTES.md has the finer rules.

## Required trial outages

To require the example's two outages, give them `soak_days` in the plan:

```json
{"name": "one-hour outage", "kind": "trial_outage", "notice_days": 21, "soak_days": 7},
{"name": "one-day outage", "kind": "trial_outage", "notice_days": 30, "quiet_days": 3, "soak_days": 21},
```

Record each one in the events when it's held:

```json
"outages": [
  {"stage": "one-hour outage", "held": "2027-01-03"},
  {"stage": "one-hour outage", "held": "2027-01-05"}
],
```

The report for 2027-01-07 then has these lines, among the others:

```text
Earliest removal:  no date yet (2027-02-03 if each outage is held when first permitted and all else is settled today)

Blocking removal:
  (usage log)     2 days left   2026-12-29 is missing
  (trial outage)  5 days left   one-hour outage was held on 2027-01-05
  (trial outage)  needs action  one-day outage can be held from 2027-01-13

Trial outages held:
  2027-01-03  one-hour outage  doesn't count: payroll hadn't had its notice  no calls logged
  2027-01-05  one-hour outage  counts                                        called that day: ads
```

A stage has soaked `soak_days` after its first outage that counts. An outage counts unless one of these applies, and the first that does is given:

| Reason | When |
|-|-|
| `TEAM hadn't had its notice` | A team that's known today, and isn't a former user, hadn't had the stage's notice by that day, by its clock as it now stands. So a new team or a withdrawn replacement can undo an outage. |
| `TEAM had objected` | An objection was raised before that day, and wasn't resolved by the end of it. |
| `DATE is missing` | The log lacks that day, the day before, or one of the stage's quiet days. Today is never missing. |
| `TEAM wasn't quiet` | It called on one of those quiet days. Calls on the outage's own day don't spoil it. |
| `STAGE hadn't soaked` | An earlier required stage hadn't soaked by that day. |

A gap on any other day doesn't stop an outage from counting. Outages of a stage without `soak_days` are judged and listed too, but block nothing.

## Former users

A team that left years ago would hold everything at the announcement, as there's nobody to tell. Leave its rows in the log, and give the plan a date:

```json
"former_before": "2026-01-01",
```

A **former user** is a name whose last logged call was before that date, that has never been told, that isn't in the plan's `teams`, and that hasn't raised an objection or been granted an extension on or after that date. A name with no logged call is never one. With that date, and the row `2023-05-02,legacy,7` in its log, the example's report is the same but for one more section after the table:

```text
Former users:
  legacy  last called on 2023-05-02
```

A former user needs no notice or replacement, whether for a stage, for the earliest removal date or for an outage to count. It leaves the table and the returns. If it calls, objects or is granted an extension on or after the date, it's an ordinary team again, with all its history. It stays one once that objection is resolved or that extension has expired.

An earlier objection or extension leaves it former, but still holds a stage back while it's open or unexpired. So does its call on a day that has to be quiet. Choose a date that's well in the past, since an untold name that called just before it gets no notice. Today's date is accepted, but one after today is refused like any later entry. Rewinding to a day before it leaves it out, so that day has no former users.

**A call on a missing day can't be seen,** so it may hide a team, or make one look former.

## Limits

- **A log that's cut short between rows looks complete.** Any row logs its day for every team, so check that an export has finished.
- **Removal's `quiet_days` must be longer than the pause of the rarest job,** such as a monthly one. Otherwise removal can be permitted between two of its runs.
- **A withdrawal with another release date withdraws nothing else.** It's a separate replacement, even with the same name.
- **After a withdrawal, clocks run from the earliest remaining replacement,** which may give no new time.
- **Outside UTC, pass `--today`.** Otherwise the report may be for another day than yours, and an extension can end early on its last evening.

## The library

This folder is a package. It does no input or output, so it needs no grants. With a checkout of it in `retirement`, these commands start a project beside it, add the package and copy the example's files:

```sh
stet new release_tool tool empty
cd release_tool
stet add ../retirement acme/retirement
cp -R ../retirement/example example
```

The scope, `acme`, is yours to choose, but the name has to be `retirement`. To get later fixes, run `stet add` again on a newer checkout.

Put this in the new project's src/main.stet. `stet run` then prints `May remove: false` and the report above.

```stet
import io
import time { Date }
import acme/retirement { Records }

const example_plan: Str = embed "../example/plan.json"
const example_events: Str = embed "../example/events.json"
const example_usage: Str = embed "../example/usage.csv"

fn read_records(plan_json: Str, events_json: Str, usage: Str) -> Records {
  Records {
    plan: retirement.parse_plan(plan_json),
    events: retirement.parse_events(events_json),
    usage: retirement.parse_usage(usage),
  }
}

pub fn may_remove(plan_json: Str, events_json: Str, usage: Str, today: Date) -> Bool {
  retirement.assess(read_records(plan_json, events_json, usage), today).permitted.kind == :removal
}

fn main() {
  today = Date.of(2027, 1, 7) else panic("that's a date")
  Console.print("May remove: {may_remove(example_plan, example_events, example_usage, today)}")

  standing = retirement.assess(read_records(example_plan, example_events, example_usage), today)
  io.with_stdout(add => add(retirement.report_text(standing)))
}
```

The `Standing` also has `earliest_removal`, `holdouts`, each stage's blockers, each team's clock, quiet run and returns, `former_users`, each with its `team` and `last_call`, and `outages`, each with its `callers` and any `flaw` that stops it counting. `log_start` is the usage log's first day, unless it's empty, and `log_gaps` has the `first` and `last` day of each run that's missing. `assess` fails with `UnknownStage`, or with `FutureEntry`, whose `date` and `source` say which entry is the latest. `Records.as_of` rewinds to an earlier day, and leaves something out if `Records.latest_entry` is after that day. To refuse an unknown stage even in an outage that rewinding drops, as the command does, call `Records.check_outages` first. To build the records from values, write a `Plan` and an `Events` with the files' fields, such as `former_before`, and fill a `UsageLog.new()` by `add_day` and `add_call`. A value that a file would be refused for then panics, so check outside data first, as with `retirement.Team.of(name)`. `stet doc acme/retirement` lists all of it.

## What's proved, and what's only tested

The proofs take the records as they're given, and a day with any row as fully logged. So they don't protect a team whose calls the log lacks. Nor do they check that `former_before` is well in the past: with today's date, an untold name that called yesterday is a former user, and gets no notice.

Below, a "team" is any name in the records. That includes a former user, except that it's owed no notice or replacement.

**The standing.** For any records, `assess` doesn't panic. If any entry, or `former_before`, is dated after today, it refuses the records and gives the last such date, with an entry that has it. Otherwise, if an outage doesn't name exactly one trial outage stage, it refuses them and gives that name. It refuses nothing else. These are proved of each standing that it returns:
- No stage after the announcement is permitted until every team has had that stage's notice, counted from when it had both been told and had a replacement. Whatever `former_before` is, that covers each team that has been told, is in the plan's `teams`, has called, objected or been granted an extension on or after that date, or has no logged call at all.
- Removal isn't permitted while any team has an unexpired extension. No trial outage or removal is permitted while any team has an open objection.
- No trial outage or removal is permitted unless yesterday is in the usage log.
- Every quiet day that the permitted stage needs is in the usage log. For removal, no team has called on those days or since.
- No stage is permitted until every earlier required stage has had an outage that counts, at least its `soak_days` ago.
- Every outage on record is listed, and no other, with exactly the teams that called that day. It counts exactly when none of the [five reasons](#required-trial-outages) applies. So it never counts unless every team had had its notice, and the log has its day (unless that's today), the day before and its quiet days.
- The permitted stage is the furthest that the rules allow. It and the stages before it have no blockers, and every later one has some.
- Each stage lists every blocker that holds it back and no other, with the right team, reason and days left. That includes the day on which a soak began, and the first day on which an owed outage can be held.
- The holdouts are exactly the teams that hold removal back, in order of name.
- A firm earliest removal date is the first day, from today on, on which the rules would allow removal, if nobody called again, the log had no more gaps and no more outages were held. If there's such a day, it's given.
- Otherwise the date is conditional. It's the first such day on two assumptions: that today every missing notice and replacement is given and every objection resolved, and that each required outage that's still owed is held when first permitted. It's marked as depending on an outage exactly when one is owed. There's no date only if that would be after the year 9999.
- The former users are exactly the names that meet [the definition](#former-users), in order of name, each with the date of its last call. Every name with a logged call is among them or in the table of teams, and never both.
- The table has every team but the former users, once each and in order of name, with the right dates for its notice, replacement, clock and last call, and its exact quiet run.
- The returns of a team in the table are exactly its calls after going quiet, oldest first, each with the longest quiet run since the call before it. Its first call in the log is never one.
- The usage log's first day is right. Its gaps have every day that's missing from then through yesterday, and no other, as whole runs, oldest first.

**Rewinding** is proved to drop later entries and a later `former_before`, to keep the other entries and the rest of the plan, to undo later withdrawals and resolutions, and to add nothing. `assess` never refuses the result on that day, unless an outage already named an unknown stage.

**Reading the usage log** is proved from the point where Stet's CSV library hands over a row's date, team and calls, both for the library and for the command. Each row is recorded or else the log is refused. The log covers exactly the days that have a row, and has a team's call exactly where a row gives it calls. A line is never accepted while that library is still in the middle of a row, so it can't run on into the next.

**The package's `assess`** is proved to give the same standing, or the same refusal, as the function that the command calls, given the same records and day.

**These are only tested:**
- That every line of the usage log is read as the right date, team and calls, and that a good log is accepted. Generated logs vary the column order, quoting, padding and line endings, and a simulation fails the disk during a read.
- That the refusal of a cell that spans lines gives the right line, and which forms of date are accepted.
- Reading the plan and the events, the command's options, and that the command passes what it read to `assess`.
- That the command names the right file and entry when it refuses a later date or rewinds, and prints `Rewound:` exactly when a date is after today.
- That another project can add the package with no grants, use all of it, and get the command's report from the same three texts. A script runs the commands and the example above as they're shown.
- The order of a stage's blockers, and that a gap in the log is listed only once.
- Which reason is given for an outage that doesn't count, and the team, day or stage that it names. Also the order of the outages and of their callers, and that identical outages are listed once.
- That losing a day from the log never makes an outage count, if every team is in the plan's `teams`. Otherwise it can, by hiding a team or making one look former.
- The report's text, including its "3 of 5" and its lists of the teams, the former users, the teams that returned and the missing days.

The standing is also compared with a day-by-day model on 16,000 random plans and histories, 10,000 of them drawn with outages and soaks and 4,000 with a `former_before`, with and without rewinding. A script runs the command on 500 teams with three years of usage and of daily outages, and then with 500 former users too.

**These are checked at run time,** as the values are made or read: the shape of a plan, that a required stage doesn't share its name with another trial outage, the form of a name, the order of an event's dates, that two entries for one release agree on its withdrawal, and that a usage row with calls has a team.
