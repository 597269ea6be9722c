# Notes

## Open questions about the spec
None.

## Rules that must always hold
1. My team's notice period doesn't start until we've been told and there's a replacement that we can use, and no stage comes before we've had all its notice. Only a former user goes without, so never a team that has been told, is in the plan's `teams`, or has called, objected or been granted an extension on or after `former_before`.
2. The feature isn't removed while any team has an unexpired extension, even a former user.
3. A day that's missing from the usage log never counts as quiet, and the feature isn't removed until every team, and every former user, has had the whole run of quiet days.
4. There's no trial outage or removal while an objection is open, even a former user's.
5. A stage that nothing holds back is permitted, and a team is named as a blocker only if it is one.
6. The earliest removal date is the first day on which removal would be permitted, if nobody called again. It includes every soak.
7. A team that calls again after going quiet is pointed out, unless it's a former user.
8. No trial outage is permitted unless yesterday is in the usage log.
9. No stage is permitted until every earlier required outage has been held and has soaked.
10. An outage never counts unless every team but the former users had had its notice first, and every day that it needs is in the log.
11. Nobody drops out of the report unseen: every name with a logged call is in the table or among the former users, and never in both.
12. Every line of an accepted usage log is read by itself, so no row can hide inside another.
13. The report lists every day that's missing from the log's first day through yesterday, and no other.

## Other rules
- A team is any name in the plan's `teams`, in an event, or on a usage row with calls. Each one has to be told, even if it has only objected, unless it's a former user.
- Only the day on which an objection was raised, or an extension granted, is compared with `former_before`. A later resolution or expiry leaves a name former, and so does a replacement of its own.
- A former user that holds a stage back, by an objection, an extension or a call on a quiet day, is named as a blocker and a holdout, though it isn't in the table.
- A former user's objection or call spoils an outage as any team's does, and it's listed among those that called on an outage's day.
- Rewinding to `former_before` or later keeps it, and finds the former users from the entries up to that day.
- Team names are compared exactly, so `Ads` and `ads` are two teams. A name can't be blank, or begin or end with a space.
- A clock runs from the team's first notice and its first replacement that hasn't been withdrawn. Reminders and later releases don't restart it.
- Two replacements with the same name and release date, which some team can use both of, have to agree on `withdrawn`. Entries that differ in name or release date are separate replacements, and withdrawing one leaves the other.
- A notice period of N days that starts on the 1st is served on day 1 + N.
- Today never counts as a quiet day, but a call today ends the run.
- A missing day breaks a run of quiet days.
- A day with any row is logged for every team.
- An objection holds off trial outages and removal until it's resolved, and never lapses.
- An extension holds off removal alone. A team that can't bear an outage has to object.
- A team's longest extension decides, and a later, shorter one doesn't cut it short. An extension doesn't move the team's clock.
- A feature with no teams needs no notice or replacement, but the log still has to cover its quiet days, and yesterday for a trial outage.
- A gap in the usage log blocks a stage once, without being blamed on a team.
- A trial outage with no quiet days needs only yesterday in the log, and asks no team to be quiet. Any row for yesterday will do, with or without calls, and one for today won't. Without one, its gap has 1 day left.
- A team has gone quiet after as many quiet days as removal needs, unless the plan gives another number. A return restarts its quiet run and not its notice.
- A team's first logged call is never a return, even if the team was already known. A later one is, if there was a long enough run of logged quiet days at any time since its previous call.
- The permitted stage can go back, as when a team returns, a new one appears or an outage stops counting.
- Outages are judged afresh each time, by the teams and clocks of today. So a new team or a withdrawn replacement can undo one.
- An outage that's held today can count before today is logged. It stops counting tomorrow if its day is still missing.
- An outage needs only its own day, the day before and its quiet days in the log. A gap on any other day doesn't stop it from counting.
- An outage can count on a day when its stage wasn't permitted, since a call or a new objection on its own day doesn't spoil it.
- A stage soaks from its first outage that counts, and a repeat doesn't restart that. Held on the 5th with `soak_days` of 7, it has soaked on the 12th.
- A required stage that hasn't soaked blocks every later stage, but not itself. Those blockers come after the log's gap and before the teams', in the plan's order, and are blamed on no team.
- An owed outage can be held from the first day, from today on, on which its stage would be permitted, given no more calls or gaps, each earlier owed outage held when first permitted, and all else settled today. The earliest removal date assumes the same while any outage is owed.
- If settling everything today would make an outage that was held today count, those dates take its soak from today.
- Identical outage entries are one. Outages of a stage that isn't required are judged and listed, but block nothing.
- An outage's `stage` is compared exactly, and only with the trial outage stages. The command refuses a wrong one even if `--rewind` would drop that entry.
- A plan is refused, with the name, if a required stage shares its name with another trial outage stage. Any other stages may share a name.
- A misspelled field in the plan or the events is refused. Extra columns in the usage log are ignored.
- A line of the usage log ends with LF or CR LF. A lone CR is refused outside quotes, and is part of the cell inside them.
- In a refusal or a `Rewound:` line, a withdrawn replacement is dated by its withdrawal, and a resolved objection by its resolution.
