// What holds a stage back. Each rule has a function, and a spec that says on which days it's met.
import time { Date, DayNumber }
import ./events { Events, is_by }
import ./outages { History, counted_by, soaked_before, would_count_today }
import ./plan { Name, Stage, Team }
import ./records { Records }
import ./usage { UsageLog }

pub type Reason =
  | not_told
  | no_replacement
  | notice_running(since: Date)
  | recent_call(last: Date)
  | objection(raised: Date, reason: Text)
  | extension(through: Date)
  | log_gap(logged_days: Size)  // The day before this many days is missing.
  | soaking(stage: Name, held: Date)
  | outage_owed(stage: Name, from: Date?)  // With no date, it can't be held before the year 10000.

// Whether somebody has to do something, because waiting won't clear it.
pub fn Reason.needs_action(self) -> Bool {
  match self {
    :not_told | :no_replacement | :objection(_, _) | :outage_owed(_, _) => true
    :notice_running(_) | :recent_call(_) | :extension(_) | :log_gap(_) | :soaking(_, _) => false
  }
}

pub type Wait = Int where it >= 0

pub data Blocker {
  team: Team?,  // None for a gap in the log or a required outage, which is no team's doing.
  reason: Reason,
  days_left: Wait,  // Until it clears, if any action that it needs is taken today.
}

// Whether waiting for this many days, with no further calls, is enough to clear them all.
pub spec fn lapse_within(found: [Blocker], days: Int) -> Bool {
  every blocker in found {
    not blocker.reason.needs_action() and blocker.days_left <= days
  }
}

// The same, if every action that they need is taken today.
pub spec fn clear_within(found: [Blocker], days: Int) -> Bool {
  every blocker in found { blocker.days_left <= days }
}

// Whether the team leaves the stage free on the day with this number, if nothing more is logged.
pub spec fn team_allows(records: Records, stage: Stage, team: Team, day: Int) -> Bool {
  (not stage.kind.needs_notice
      or records.is_former(team)
      or had_notice(records.events, team, day - stage.notice_days))
    and (stage.quiet_days == 0 or is_quiet_from(records.usage, team, day - stage.quiet_days))
    and (not stage.kind.heeds_objections or has_no_objection(records.events, team))
    and (not stage.kind.heeds_extensions or has_no_extension(records.events, team, day))
}

spec fn had_notice(events: Events, team: Team, day: Int) -> Bool {
  events.was_told_by(team, day) and events.had_replacement_by(team, day)
}

spec fn is_quiet_from(usage: UsageLog, team: Team, first: Int) -> Bool {
  every day: DayNumber { not usage.called(team, day) or day < first }
}

spec fn has_no_objection(events: Events, team: Team) -> Bool {
  every objection in events.objections { objection.team != team or objection.resolved is not none }
}

spec fn has_no_extension(events: Events, team: Team, day: Int) -> Bool {
  every extension in events.extensions {
    extension.team != team or extension.through.day_number() < day
  }
}

// Whether the log and the teams leave the stage free on the day with this number, if nobody calls
// again and every day from today on gets logged.
pub spec fn allows(records: Records, stage: Stage, today: Date, day: Int) -> Bool {
  has_no_gap(records.usage, day - stage.log_days(), today) and every team: Team {
    not records.names(team) or team_allows(records, stage, team, day)
  }
}

// The same, if today every team is also told and given a replacement, and every objection resolved.
// A former user isn't told, so it stays one.
pub spec fn allows_if_settled(records: Records, stage: Stage, today: Date, day: Int) -> Bool {
  has_no_gap(records.usage, day - stage.log_days(), today) and every team: Team {
    not records.names(team) or settled_team_allows(records, stage, team, today, day)
  }
}

spec fn settled_team_allows(
  records: Records,
  stage: Stage,
  team: Team,
  today: Date,
  day: Int,
) -> Bool {
  start = day - stage.notice_days
  (records.is_former(team)
      or today.day_number() <= start
      or had_notice(records.events, team, start))
    and (stage.quiet_days == 0 or is_quiet_from(records.usage, team, day - stage.quiet_days))
    and (stage.kind != :removal or has_no_extension(records.events, team, day))
}

// Whether the stage at this position is permitted on the day with this number, on the terms of
// `allows`, if no more outages are held.
pub spec fn permits(records: Records, at: Int, today: Date, day: Int) -> Bool {
  records.plan.stages.get(at) is some(stage)
    and allows(records, stage, today, day)
    and soaked_before(records, at, today, day)
}

// The same, if all is settled today and each owed outage is held when it's first permitted.
pub spec fn would_permit(records: Records, at: Int, today: Date, day: Int) -> Bool {
  records.plan.stages.get(at) is some(stage)
    and allows_if_settled(records, stage, today, day)
    and every earlier in 0..at { would_soak(records, earlier, today, day) }
}

// Whether, on those terms, the stage at this position isn't required or has soaked by that day.
pub spec fn would_soak(records: Records, at: Int, today: Date, day: Int) -> Bool {
  opaque

  decreases at

  stage = records.plan.stages.get(at) else return true
  days = stage.soak_days else return true
  start = day - days
  counted_by(records, at, today, start)
    or (start >= today.day_number() and would_count_today(records, at, today))
    or (start >= today.day_number()
      and allows_if_settled(records, stage, today, start)
      and every earlier in 0..at { would_soak(records, earlier, today, start) })
}

// Whether the stage at this position is required, and has no outage that counts.
pub spec fn is_owed(records: Records, at: Int, today: Date) -> Bool {
  records.plan.stages.get(at)?.soak_days is not none
    and not counted_by(records, at, today, today.day_number())
}

spec fn has_no_gap(usage: UsageLog, first: Int, today: Date) -> Bool {
  every day in first..today.day_number() { usage.is_logged(day) }
}

// Whether the blocker really holds the stage at this position back today: the records bear out its
// reason, and its days left are exact.
pub spec fn Blocker.blocks(self, records: Records, at: Int, today: Date) -> Bool {
  records.plan.stages.get(at) is some(stage)
    and (@holds(records, stage, today)
      or any earlier in 0..at { @is_for_outage(records, earlier, today) })
}

// The same, for a team's blocker or a gap. This names the kinds of stage itself, so that it also
// checks their table and `Stage.log_days`.
pub spec fn Blocker.holds(self, records: Records, stage: Stage, today: Date) -> Bool {
  match @team {
    some(team) => records.names(team) and @is_against(team, records, stage, today)
    none if stage.quiet_days > 0 => @is_for_gap(records.usage, stage.quiet_days, today)
    none => stage.kind == :trial_outage and @is_for_gap(records.usage, 1, today)
  }
}

spec fn Blocker.is_against(self, team: Team, records: Records, stage: Stage, today: Date) -> Bool {
  (stage.kind != :announcement
      and not records.is_former(team)
      and @is_for_notice(records.events, stage.notice_days, team, today))
    or (stage.quiet_days > 0 and @is_for_call(records.usage, stage.quiet_days, team, today))
    or (stage.kind is :trial_outage | :removal and @is_for_objection(records.events, team))
    or (stage.kind == :removal and @is_for_extension(records.events, team, today))
}

// Whether it stands today, and its days left run out on the day with this number.
spec fn Blocker.clears_on(self, day: Int, today: Date) -> Bool {
  @days_left > 0 and today.day_number() + @days_left == day
}

// All that holds a stage back today: a gap in the log, the earlier outages that haven't soaked, and
// then each team's blockers.
pub fn of_stage(records: Records, stage: Stage, unsoaked: [Blocker], today: Date) -> List<Blocker> {
  claim result.is_empty()
    == (unsoaked.is_empty() and allows(records, stage, today, today.day_number()))
  claim every wait: Size {
    lapse_within(result, wait)
      == (lapse_within(unsoaked, wait) and allows(records, stage, today, today.day_number() + wait))
  }

  claim every blocker: Blocker {
    result.has(blocker) == (unsoaked.has(blocker) or blocker.holds(records, stage, today))
  }

  claim if records.events.ends_by(today.day_number()) {
    every wait: Size {
      clear_within(result, wait)
        == (clear_within(unsoaked, wait)
          and allows_if_settled(records, stage, today, today.day_number() + wait))
    }
  }

  var found = List<Blocker>()
  teams = records.teams()
  for at, team in teams {
    invariant every wait: Size {
      lapse_within(found, wait) == every done in teams[..at] {
        team_allows(records, stage, done, today.day_number() + wait)
      }
    }

    invariant every blocker: Blocker {
      found.has(blocker)
        == (blocker.holds(records, stage, today)
          and (blocker.team is some(done) and teams[..at].has(done)))
    }

    invariant if records.events.ends_by(today.day_number()) {
      every wait: Size {
        clear_within(found, wait) == every done in teams[..at] {
          settled_team_allows(records, stage, done, today, today.day_number() + wait)
        }
      }
    }

    found += of_team(records, stage, team, today)
  }

  for_gaps(records.usage, stage.log_days(), today) + unsoaked + found
}

// The first day on which these are all clear, if every action that they need is taken today.
pub fn clear_on(found: [Blocker], today: Date) -> Date? {
  claim every day: DayNumber {
    is_by(result, day)
      == (day >= today.day_number() and clear_within(found, day - today.day_number()))
  }

  today.plus_days(found.map(blocker => blocker.days_left).max() else 0)
}

// The number of the day after 9999-12-31.
const after_calendar = 2_932_897

// Whether it's for the required stage at this position, which hasn't soaked.
pub spec fn Blocker.is_for_outage(self, records: Records, at: Int, today: Date) -> Bool {
  stage = records.plan.stages.get(at) else return false
  days = stage.soak_days else return false
  now = today.day_number()
  @team is none and match @reason {
    :soaking(name, held) => name == stage.name
      and counted_by(records, at, today, held.day_number())
      and not counted_by(records, at, today, held.day_number() - 1)
      and @clears_on(held.day_number() + days, today)
    :outage_owed(name, from) => name == stage.name
      and is_owed(records, at, today)
      and is_first_permitted(from, records, at, today)
      and @clears_on(
        days
          + if would_count_today(records, at, today) {
            now
          } else {
            from?.day_number() else after_calendar
          },
        today,
      )
    else => false
  }
}

pub spec fn is_first_permitted(from: Date?, records: Records, at: Int, today: Date) -> Bool {
  every day: DayNumber {
    is_by(from, day) == (day >= today.day_number() and would_permit(records, at, today, day))
  }
}

// How a stage holds the later ones back today, given its outages and what holds it back itself.
pub fn for_outage(history: History, held_by: [Blocker], today: Date) -> List<Blocker> {
  soak_days = history.stage.soak_days else return []
  if history.first_counted is some(held) {
    days_left = soak_days - time.days_between(held, today)
    reason: Reason = :soaking(history.stage.name, held)
    return if days_left > 0 { [Blocker { team: none, reason, days_left }] } else { [] }
  }

  // A call today delays the next outage, but doesn't spoil one that was held today.
  from = clear_on(held_by, today)
  start = if history.counts_once_settled { today } else { from }
  days_left = (start?.day_number() else after_calendar) + soak_days - today.day_number()
  [Blocker { team: none, reason: :outage_owed(history.stage.name, from), days_left }]
}

spec fn Blocker.is_for_gap(self, usage: UsageLog, needed_days: Size, today: Date) -> Bool {
  :log_gap(logged_days) = @reason else return false
  first = today.day_number() - logged_days
  has_no_gap(usage, first, today)
    and not usage.is_logged(first - 1)
    and @clears_on(first + needed_days, today)
}

// This holds even if there are no teams, since an empty log doesn't show that nobody calls.
fn for_gaps(usage: UsageLog, needed_days: Size, today: Date) -> List<Blocker> {
  claim result.is_empty() == has_no_gap(usage, today.day_number() - needed_days, today)
  claim every wait: Size {
    lapse_within(result, wait) == has_no_gap(usage, today.day_number() + wait - needed_days, today)
  }

  claim every blocker: Blocker {
    result.has(blocker) == (blocker.team is none and blocker.is_for_gap(usage, needed_days, today))
  }

  logged_days = usage.logged_run(today)
  days_left = needed_days - logged_days
  if days_left > 0 {
    [Blocker { team: none, reason: :log_gap(logged_days), days_left }]
  } else {
    []
  }
}

// How one team holds a stage back today.
pub fn of_team(records: Records, stage: Stage, team: Team, today: Date) -> List<Blocker> {
  // **Fair blame.** A team has a blocker exactly when it holds the stage back.
  claim result.is_empty() == team_allows(records, stage, team, today.day_number())
  claim every blocker in result { blocker.team == team }
  claim every wait: Size {
    lapse_within(result, wait) == team_allows(records, stage, team, today.day_number() + wait)
  }

  claim every blocker: Blocker {
    result.has(blocker)
      == (blocker.team == team and blocker.is_against(team, records, stage, today))
  }

  claim if records.events.ends_by(today.day_number()) {
    every wait: Size {
      clear_within(result, wait)
        == settled_team_allows(records, stage, team, today, today.day_number() + wait)
    }
  }

  var found = List<Blocker>()
  if stage.kind.needs_notice and records.former_user(team) is none {
    found += for_notice(records.events, stage.notice_days, team, today)
  }

  if stage.quiet_days > 0 {
    found += for_calls(records.usage, stage.quiet_days, team, today)
  }

  if stage.kind.heeds_objections { found += for_objections(records.events, team) }
  if stage.kind.heeds_extensions { found += for_extensions(records.events, team, today) }

  // Each blocker still stands, so having none is the same as having no wait.
  prove found.is_empty() == lapse_within(found, 0)

  // The prover can find this alone, but not steadily.
  prove lapse_within(found, 0) == team_allows(records, stage, team, today.day_number())
  found
}

// Whether these are all the team's, and all still stand today.
spec fn stand_against(found: [Blocker], team: Team) -> Bool {
  every blocker in found {
    blocker.team == team and (blocker.reason.needs_action() or blocker.days_left > 0)
  }
}

spec fn Blocker.is_for_notice(self, events: Events, days: Size, team: Team, today: Date) -> Bool {
  match @reason {
    :not_told => @days_left == days and every day: Int { not events.was_told_by(team, day) }
    :no_replacement => @days_left == days
      and every day: Int { not events.had_replacement_by(team, day) }
    :notice_running(since) => had_notice(events, team, since.day_number())
      and not had_notice(events, team, since.day_number() - 1)
      and @clears_on(since.day_number() + days, today)
    else => false
  }
}

fn for_notice(events: Events, notice_days: Size, team: Team, today: Date) -> List<Blocker> {
  claim stand_against(result, team)
  claim every wait: Size {
    lapse_within(result, wait) == had_notice(events, team, today.day_number() + wait - notice_days)
  }

  claim every blocker: Blocker {
    result.has(blocker)
      == (blocker.team == team and blocker.is_for_notice(events, notice_days, team, today))
  }

  var found = List<Blocker>()
  if events.clock_start(team) is some(start) {
    prove had_notice(events, team, start.day_number())
    days_left = notice_days - time.days_between(start, today)
    if days_left > 0 {
      found.push(Blocker { team, reason: :notice_running(start), days_left })
    }
  } else {
    prove if events.told_on(team) is some(sent) { events.was_told_by(team, sent.day_number()) }
    prove if events.replacement_on(team) is some(released) {
      events.had_replacement_by(team, released.day_number())
    }

    if events.told_on(team) is none {
      found.push(Blocker { team, reason: :not_told, days_left: notice_days })
    }

    if events.replacement_on(team) is none {
      found.push(Blocker { team, reason: :no_replacement, days_left: notice_days })
    }
  }

  found
}

spec fn Blocker.is_for_call(self, usage: UsageLog, days: Size, team: Team, today: Date) -> Bool {
  @reason is :recent_call(last)
    and usage.is_last_call(team, last)
    and @clears_on(last.day_number() + 1 + days, today)
}

fn for_calls(usage: UsageLog, quiet_days: Size, team: Team, today: Date) -> List<Blocker> {
  claim stand_against(result, team)
  claim every wait: Size {
    lapse_within(result, wait) == is_quiet_from(usage, team, today.day_number() + wait - quiet_days)
  }

  claim every blocker: Blocker {
    result.has(blocker)
      == (blocker.team == team and blocker.is_for_call(usage, quiet_days, team, today))
  }

  last = usage.last_call(team) else return []
  days_left = quiet_days + 1 - time.days_between(last, today)
  if days_left > 0 { [Blocker { team, reason: :recent_call(last), days_left }] } else { [] }
}

spec fn Blocker.is_for_objection(self, events: Events, team: Team) -> Bool {
  @reason is :objection(raised, reason) and @days_left == 0 and any one in events.objections {
    one.team == team and one.raised == raised and one.reason == reason and one.resolved is none
  }
}

fn for_objections(events: Events, team: Team) -> List<Blocker> {
  claim stand_against(result, team)
  claim every wait: Size { lapse_within(result, wait) == has_no_objection(events, team) }

  claim every blocker: Blocker {
    result.has(blocker) == (blocker.team == team and blocker.is_for_objection(events, team))
  }

  events.objections
    .filter(one => one.team == team and one.resolved is none)
    .map(one => Blocker { team, reason: :objection(one.raised, one.reason), days_left: 0 })
}

spec fn Blocker.is_for_extension(self, events: Events, team: Team, today: Date) -> Bool {
  @reason is :extension(through)
    and any one in events.extensions { one.team == team and one.through == through }
    and has_no_extension(events, team, through.day_number() + 1)
    and @clears_on(through.day_number() + 1, today)
}

// A later, shorter extension doesn't cut an earlier one short.
fn for_extensions(events: Events, team: Team, today: Date) -> List<Blocker> {
  claim stand_against(result, team)
  claim every wait: Size {
    lapse_within(result, wait) == has_no_extension(events, team, today.day_number() + wait)
  }

  claim every blocker: Blocker {
    result.has(blocker) == (blocker.team == team and blocker.is_for_extension(events, team, today))
  }

  ends = events.extensions.filter(one => one.team == team).map(one => one.through)
  through = ends.max() else return []
  days_left = time.days_between(today, through) + 1
  if days_left > 0 { [Blocker { team, reason: :extension(through), days_left }] } else { [] }
}

// No stage is skipped: while one is permitted, so is each one before it.
pub proof fn stages_come_in_order(records: Records, today: Date, earlier: Size, later: Size) {
  require earlier < later < records.plan.stages.size

  claim if permits(records, later, today, today.day_number()) {
    permits(records, earlier, today, today.day_number())
  }
}
