// The rules on when a stage is permitted. None of this runs: the claims in blockers.stet and
// standing.stet hold the code to it. The rules on which outages count are in outages.stet.
part proofs/rules

import time { Date, DayNumber }
import ./dates { is_by }
import ./events { Events }
import ./outages { counted_by, soaked_before, would_count_today }
import ./plan { Stage, Team }
import ./records { Records }
import ./usage { UsageLog }

// Whether the stage at this position is permitted on the day with this number, if nobody calls
// again, every day from today on gets logged, and no more outages are held.
pub spec fn permits(records: Records, at: Int, today: Date, day: Int) -> Bool {
  records.plan.stages.get(at) is some(stage)
    and teams_and_log_allow(records, stage, today, day)
    and soaked_before(records, at, today, day)
}

// The part of `permits` that doesn't depend on the earlier stages.
pub spec fn teams_and_log_allow(records: Records, stage: Stage, today: Date, day: Int) -> Bool {
  has_no_gap(records.usage, day - stage.log_days(), today) and every team: Team {
    not records.names(team) or team_allows(records, stage, team, day)
  }
}

// Whether the team leaves the stage free on the day with this number, if nothing more is logged.
pub spec fn team_allows(records: Records, stage: Stage, team: Team, day: Int) -> Bool {
  (not stage.kind.needs_notice
      or records.is_former(team)
      or had_notice(records.events, team, day - stage.notice_days))
    and (stage.quiet_days == 0 or is_quiet_from(records.usage, team, day - stage.quiet_days))
    and (not stage.kind.heeds_objections or has_no_objection(records.events, team))
    and (not stage.kind.heeds_extensions or has_no_extension(records.events, team, day))
}

pub spec fn had_notice(events: Events, team: Team, day: Int) -> Bool {
  events.was_told_by(team, day) and events.had_replacement_by(team, day)
}

pub spec fn is_quiet_from(usage: UsageLog, team: Team, first: Int) -> Bool {
  every day: DayNumber { not usage.called(team, day) or day < first }
}

pub spec fn has_no_objection(events: Events, team: Team) -> Bool {
  every objection in events.objections { objection.team != team or objection.resolved is not none }
}

pub spec fn has_no_extension(events: Events, team: Team, day: Int) -> Bool {
  every extension in events.extensions {
    extension.team != team or extension.through.day_number() < day
  }
}

pub spec fn has_no_gap(usage: UsageLog, first: Int, today: Date) -> Bool {
  every day in first..today.day_number() { usage.is_logged(day) }
}

// Like `permits`, if all is settled today and each owed outage is held when it's first permitted.
pub spec fn would_permit(records: Records, at: Int, today: Date, day: Int) -> Bool {
  records.plan.stages.get(at) is some(stage)
    and teams_and_log_would_allow(records, stage, today, day)
    and every earlier in 0..at { would_soak(records, earlier, today, day) }
}

// Settling means that today every team is told and given a replacement, and every objection is
// resolved. A former user isn't told, so it stays one.
pub spec fn teams_and_log_would_allow(
  records: Records,
  stage: Stage,
  today: Date,
  day: Int,
) -> Bool {
  has_no_gap(records.usage, day - stage.log_days(), today) and every team: Team {
    not records.names(team) or team_would_allow(records, stage, team, today, day)
  }
}

pub spec fn team_would_allow(
  records: Records,
  stage: Stage,
  team: Team,
  today: Date,
  day: Int,
) -> Bool {
  start = day - stage.notice_days
  (records.is_former(team)
      or today.day_number() <= start
      or had_notice(records.events, team, start))
    and (stage.quiet_days == 0 or is_quiet_from(records.usage, team, day - stage.quiet_days))
    and (stage.kind != :removal or has_no_extension(records.events, team, day))
}

// Whether, on those terms, the stage at this position isn't required or has soaked by that day.
pub spec fn would_soak(records: Records, at: Int, today: Date, day: Int) -> Bool {
  opaque

  decreases at

  stage = records.plan.stages.get(at) else return true
  days = stage.soak_days else return true
  start = day - days
  counted_by(records, at, today, start)
    or (start >= today.day_number() and would_count_today(records, at, today))
    or (start >= today.day_number()
      and teams_and_log_would_allow(records, stage, today, start)
      and every earlier in 0..at { would_soak(records, earlier, today, start) })
}

// Whether the stage at this position is required, and has no outage that counts.
pub spec fn is_owed(records: Records, at: Int, today: Date) -> Bool {
  records.plan.stages.get(at)?.soak_days is not none
    and not counted_by(records, at, today, today.day_number())
}

pub spec fn is_first_permitted(from: Date?, records: Records, at: Int, today: Date) -> Bool {
  every day: DayNumber {
    is_by(from, day) == (day >= today.day_number() and would_permit(records, at, today, day))
  }
}
