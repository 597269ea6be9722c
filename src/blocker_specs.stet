// What makes a blocker, or a list of them, right. None of this runs, and only claims use it.
part of blockers

// Whether waiting for this many days, with no further calls, is enough to clear them all.
pub spec fn lapse_within(found: [Blocker], days: Int) -> Bool {
  every blocker in found {
    not blocker.reason.needs_action() and blocker.days_left <= days
  }
}

// The same, if every action that they need is taken today.
pub spec fn clear_within(found: [Blocker], days: Int) -> Bool {
  every blocker in found { blocker.days_left <= days }
}

// Whether these are all the team's, and all still stand today.
spec fn stand_against(found: [Blocker], team: Team) -> Bool {
  every blocker in found {
    blocker.team == team and (blocker.reason.needs_action() or blocker.days_left > 0)
  }
}

// Whether the blocker really holds the stage at this position back today: the records bear out its
// reason, and its days left are exact.
pub spec fn Blocker.blocks(self, records: Records, at: Int, today: Date) -> Bool {
  records.plan.stages.get(at) is some(stage)
    and (@is_for_team_or_log(records, stage, today)
      or any earlier in 0..at { @is_for_outage(records, earlier, today) })
}

// The same, for a team's blocker or a missing day. This names the kinds of stage itself, so that it
// also checks their table and `Stage.log_days`.
internal spec fn Blocker.is_for_team_or_log(
  self,
  records: Records,
  stage: Stage,
  today: Date,
) -> Bool {
  match @team {
    some(team) => records.names(team) and @is_for_team(team, records, stage, today)
    none if stage.quiet_days > 0 => @is_for_missing_day(records.usage, stage.quiet_days, today)
    none => stage.kind == :trial_outage and @is_for_missing_day(records.usage, 1, today)
  }
}

// The package exports that rule under this name, which a caller's claims may use.
pub spec fn Blocker.holds(self, records: Records, stage: Stage, today: Date) -> Bool {
  @is_for_team_or_log(records, stage, today)
}

spec fn Blocker.is_for_team(self, team: Team, records: Records, stage: Stage, today: Date) -> Bool {
  (stage.kind != :announcement
      and not records.is_former(team)
      and @is_for_notice(records.events, stage.notice_days, team, today))
    or (stage.quiet_days > 0 and @is_for_call(records.usage, stage.quiet_days, team, today))
    or (stage.kind is :trial_outage | :removal and @is_for_objection(records.events, team))
    or (stage.kind == :removal and @is_for_extension(records.events, team, today))
}

// Whether it stands today, and its days left run out on the day with this number.
spec fn Blocker.clears_on(self, day: Int, today: Date) -> Bool {
  @days_left > 0 and today.day_number() + @days_left == day
}

// Whether it's for the required stage at this position, which hasn't soaked.
pub spec fn Blocker.is_for_outage(self, records: Records, at: Int, today: Date) -> Bool {
  stage = records.plan.stages.get(at) else return false
  days = stage.soak_days else return false
  now = today.day_number()
  @team is none and match @reason {
    :soaking(name, held) => name == stage.name
      and counted_by(records, at, today, held.day_number())
      and not counted_by(records, at, today, held.day_number() - 1)
      and @clears_on(held.day_number() + days, today)
    :outage_owed(name, from) => name == stage.name
      and is_owed(records, at, today)
      and is_first_permitted(from, records, at, today)
      and @clears_on(
        days
          + if would_count_today(records, at, today) {
            now
          } else {
            from?.day_number() else undated_soak_start
          },
        today,
      )
    else => false
  }
}

spec fn Blocker.is_for_missing_day(self, usage: UsageLog, needed_days: Size, today: Date) -> Bool {
  :log_gap(logged_days) = @reason else return false
  first = today.day_number() - logged_days
  has_no_gap(usage, first, today)
    and not usage.is_logged(first - 1)
    and @clears_on(first + needed_days, today)
}

spec fn Blocker.is_for_notice(self, events: Events, days: Size, team: Team, today: Date) -> Bool {
  match @reason {
    :not_told => @days_left == days and every day: Int { not events.was_told_by(team, day) }
    :no_replacement => @days_left == days
      and every day: Int { not events.had_replacement_by(team, day) }
    :notice_running(since) => had_notice(events, team, since.day_number())
      and not had_notice(events, team, since.day_number() - 1)
      and @clears_on(since.day_number() + days, today)
    else => false
  }
}

spec fn Blocker.is_for_call(self, usage: UsageLog, days: Size, team: Team, today: Date) -> Bool {
  @reason is :recent_call(last)
    and usage.is_last_call(team, last)
    and @clears_on(last.day_number() + 1 + days, today)
}

spec fn Blocker.is_for_objection(self, events: Events, team: Team) -> Bool {
  @reason is :objection(raised, reason) and @days_left == 0 and any one in events.objections {
    one.team == team and one.raised == raised and one.reason == reason and one.resolved is none
  }
}

spec fn Blocker.is_for_extension(self, events: Events, team: Team, today: Date) -> Bool {
  @reason is :extension(through)
    and any one in events.extensions { one.team == team and one.through == through }
    and has_no_extension(events, team, through.day_number() + 1)
    and @clears_on(through.day_number() + 1, today)
}
