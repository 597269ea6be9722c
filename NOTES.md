# Notes

## Open questions about the spec
None.

## Rules that must always hold
1. My team's notice period doesn't start until we've been told and there's a replacement that we can use. No stage comes, and no outage counts, before we've had all its notice. Only a former user goes without, so never a team that has been told, is in the plan's `teams`, or has called, objected or been granted an extension on or after `former_before`.
2. There's no trial outage or removal while an objection is open, and no removal while an extension is unexpired, even a former user's.
3. A day that's missing from the usage log never counts as quiet, and the feature isn't removed until every team, and every former user, has had the whole run of quiet days.
4. No trial outage is permitted unless yesterday is in the usage log, and none counts unless every day that it needs is.
5. No stage is permitted until every earlier required outage has been held and has soaked.
6. A stage that nothing holds back is permitted, and a team is named as a blocker only if it is one.
7. The earliest removal date is the first day on which removal would be permitted, if nobody called again. It includes every soak.
8. Nobody drops out of the report unseen. Every name with a logged call is in the table or among the former users, and never in both. A team in the table that calls again after going quiet is pointed out.
9. Every line of an accepted usage log is read by itself, so no row can hide inside another.
10. The report lists every day that's missing from the log's first day through yesterday, and no other.

## Other rules

### Teams and clocks
- A team is any name in the plan's `teams`, in an event, or on a usage row with calls. It has to be told even if it has only objected.
- Names are compared exactly, so `Ads` and `ads` are two teams. A name can't be blank, or begin or end with a space.
- A former user is named as any team is when it blocks a stage, holds the feature open, spoils an outage or calls on an outage's day. A later resolution or expiry leaves it former, and so does a replacement of its own.
- A notice period of N days that starts on the 1st is served on day 1 + N. No reminder, later release, extension or return moves a clock.
- Two replacements with the same name and release date, which some team can use both of, have to agree on `withdrawn`. Any others are separate replacements.
- A team's longest extension decides, and a later, shorter one doesn't cut it short.
- A team's first logged call is never a return, even if the team was already known. A later one is, if there was a long enough run of logged quiet days at any time since its previous call. The longest such run is given.

### Stages and blockers
- The permitted stage can go back, as when a team returns, a new one appears or an outage stops counting.
- A feature with no teams needs no notice or replacement, but the log still has to cover the days that a stage needs.
- Any row for yesterday will do for a trial outage with no quiet days, even one with calls, and a row for today won't. Without one, it has 1 day left.
- A stage's blockers are the log's latest missing day, then the earlier outages that haven't soaked, in the plan's order, and then each team's, in order of name. The first two kinds are blamed on no team.
- Each open objection is a blocker of its own, in the order in which the events list them.

### Outages
- An outage can count on a day when its stage wasn't permitted, since a call or a new objection on its own day doesn't spoil it.
- An owed outage can be held from the first day, from today on, on which its stage would be permitted, on the assumptions of a conditional removal date. If settling everything today would make an outage that was held today count, the later dates take its soak from today.
- Outages are listed by date and then in the plan's order, and identical entries are one.
- An outage's `stage` is compared exactly, and only with the trial outage stages, so a stage of another kind may share the name. The command refuses a wrong one even if `--rewind` would drop that entry.

### Files
- A misspelled field in the plan or the events is refused.
- A plan in which a required stage shares its name with another trial outage is refused with that name. Any other stages may share a name.
- A line of the usage log ends with LF or CR LF. A lone CR is refused outside quotes, and is part of the cell inside them. A cell that spans lines is refused with the line where its row begins, even in the header or an ignored column.
- In a refusal or a `Rewound:` line, a withdrawn replacement is dated by its withdrawal, and a resolved objection by its resolution.
- Rewinding to `former_before` or later finds the former users from the entries up to that day. An earlier day has none.
