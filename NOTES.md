# Notes

## Open questions about the spec
1. **Does a missing day break a run of quiet days, or only fail to add to it?** Here it breaks the run, because a team may have called on that day. Otherwise a log that stopped months ago could still permit removal.
2. **Does an extension hold off trial outages too?** The spec names only removal, so here it doesn't. A team that can't bear an outage has to object.
3. **What does an objection do?** The spec doesn't say. Here it holds off trial outages and removal until it's resolved, and never lapses.
4. **When has a team gone quiet, and does its return restart its notice?** Here it has gone quiet after as many quiet days as removal needs, unless the plan gives another number. A return restarts its quiet run and not its notice.
5. **Is a day missing for a team that has no row on it?** Here it isn't, so long as the day has some row. A day that was only partly exported therefore looks complete.

## Rules that must always hold
1. My team's notice period doesn't start until we've been told and there's a replacement that we can use, and no stage comes before we've had all its notice.
2. The feature isn't removed while any team has an unexpired extension.
3. A day that's missing from the usage log never counts as quiet, and the feature isn't removed until every team has had the whole run of quiet days.
4. There's no trial outage or removal while an objection is open.
5. A stage that nothing holds back is permitted, and a team is named as a blocker only if it is one.
6. The earliest removal date is the first day on which removal would be permitted, if nobody called again.
7. A team that calls again after going quiet is pointed out.
