// Works out what holds a stage back, with a function for each rule in rules.stet.
part blocker_specs

import time { Date, DayNumber }
import ./dates { is_by }
import ./events { Events }
import ./outages { History, counted_by, would_count_today }
import ./plan { Name, Stage, Team }
import ./records { Records }
import ./rules {
  had_notice, has_no_extension, has_no_gap, has_no_objection, is_first_permitted, is_owed,
  is_quiet_from, team_allows, team_would_allow, teams_and_log_allow, teams_and_log_would_allow,
}
import ./usage { UsageLog }

pub type Reason =
  | not_told
  | no_replacement
  | notice_running(since: Date)
  | recent_call(last: Date)
  | objection(raised: Date, reason: Text)
  | extension(through: Date)
  | log_gap(logged_days: Size)  // One missing day: the one before this many logged days.
  | soaking(stage: Name, held: Date)
  | outage_owed(stage: Name, from: Date?)  // With no date, it can't be held before the year 10000.

// Whether somebody has to do something, because waiting won't clear it.
pub fn Reason.needs_action(self) -> Bool {
  match self {
    :not_told | :no_replacement | :objection(_, _) | :outage_owed(_, _) => true
    :notice_running(_) | :recent_call(_) | :extension(_) | :log_gap(_) | :soaking(_, _) => false
  }
}

pub type Wait = Int where it >= 0

pub data Blocker {
  team: Team?,  // None for a missing day or a required outage, which is no team's doing.
  reason: Reason,
  days_left: Wait,  // Until it clears, if any action that it needs is taken today.
}

// All that holds a stage back today: a missing day, the earlier outages that haven't soaked, and
// then each team's blockers.
pub fn of_stage(records: Records, stage: Stage, unsoaked: [Blocker], today: Date) -> List<Blocker> {
  claim result.is_empty()
    == (unsoaked.is_empty() and teams_and_log_allow(records, stage, today, today.day_number()))
  claim every wait: Size {
    lapse_within(result, wait)
      == (lapse_within(unsoaked, wait)
        and teams_and_log_allow(records, stage, today, today.day_number() + wait))
  }

  claim every blocker: Blocker {
    result.has(blocker)
      == (unsoaked.has(blocker) or blocker.is_for_team_or_log(records, stage, today))
  }

  claim if records.events.ends_by(today.day_number()) {
    every wait: Size {
      clear_within(result, wait)
        == (clear_within(unsoaked, wait)
          and teams_and_log_would_allow(records, stage, today, today.day_number() + wait))
    }
  }

  var found = List<Blocker>()
  teams = records.teams()
  for at, team in teams {
    invariant every wait: Size {
      lapse_within(found, wait) == every done in teams[..at] {
        team_allows(records, stage, done, today.day_number() + wait)
      }
    }

    invariant every blocker: Blocker {
      found.has(blocker)
        == (blocker.is_for_team_or_log(records, stage, today)
          and (blocker.team is some(done) and teams[..at].has(done)))
    }

    invariant if records.events.ends_by(today.day_number()) {
      every wait: Size {
        clear_within(found, wait) == every done in teams[..at] {
          team_would_allow(records, stage, done, today, today.day_number() + wait)
        }
      }
    }

    found += of_team(records, stage, team, today)
  }

  for_missing_day(records.usage, stage.log_days(), today) + unsoaked + found
}

// The first day on which these are all clear, if every action that they need is taken today.
pub fn clear_on(found: [Blocker], today: Date) -> Date? {
  claim every day: DayNumber {
    is_by(result, day)
      == (day >= today.day_number() and clear_within(found, day - today.day_number()))
  }

  today.plus_days(found.map(blocker => blocker.days_left).max() else 0)
}

// An outage that can't be held before the year 10000 has no date, but its blocker still needs a
// wait. Counting that from the day after 9999-12-31 leaves every later stage without a date too.
const undated_soak_start = 2_932_897

// How a stage holds the later ones back today, given its outages and what holds it back itself.
pub fn for_outage(history: History, held_by: [Blocker], today: Date) -> List<Blocker> {
  soak_days = history.stage.soak_days else return []
  if history.first_counted is some(held) {
    days_left = soak_days - time.days_between(held, today)
    reason: Reason = :soaking(history.stage.name, held)
    return if days_left > 0 { [Blocker { team: none, reason, days_left }] } else { [] }
  }

  // A call today delays the next outage, but doesn't spoil one that was held today.
  from = clear_on(held_by, today)
  start = if history.counts_once_settled { today } else { from }
  days_left = (start?.day_number() else undated_soak_start) + soak_days - today.day_number()
  [Blocker { team: none, reason: :outage_owed(history.stage.name, from), days_left }]
}

// This holds even if there are no teams, since an empty log doesn't show that nobody calls.
fn for_missing_day(usage: UsageLog, needed_days: Size, today: Date) -> List<Blocker> {
  claim result.is_empty() == has_no_gap(usage, today.day_number() - needed_days, today)
  claim every wait: Size {
    lapse_within(result, wait) == has_no_gap(usage, today.day_number() + wait - needed_days, today)
  }

  claim every blocker: Blocker {
    result.has(blocker)
      == (blocker.team is none and blocker.is_for_missing_day(usage, needed_days, today))
  }

  logged_days = usage.logged_run(today)
  days_left = needed_days - logged_days
  if days_left > 0 {
    [Blocker { team: none, reason: :log_gap(logged_days), days_left }]
  } else {
    []
  }
}

// How one team holds a stage back today.
pub fn of_team(records: Records, stage: Stage, team: Team, today: Date) -> List<Blocker> {
  // **Fair blame.** A team has a blocker exactly when it holds the stage back.
  claim result.is_empty() == team_allows(records, stage, team, today.day_number())
  claim every blocker in result { blocker.team == team }
  claim every wait: Size {
    lapse_within(result, wait) == team_allows(records, stage, team, today.day_number() + wait)
  }

  claim every blocker: Blocker {
    result.has(blocker)
      == (blocker.team == team and blocker.is_for_team(team, records, stage, today))
  }

  claim if records.events.ends_by(today.day_number()) {
    every wait: Size {
      clear_within(result, wait)
        == team_would_allow(records, stage, team, today, today.day_number() + wait)
    }
  }

  var found = List<Blocker>()
  if stage.kind.needs_notice and records.former_user(team) is none {
    found += for_notice(records.events, stage.notice_days, team, today)
  }

  if stage.quiet_days > 0 {
    found += for_calls(records.usage, stage.quiet_days, team, today)
  }

  if stage.kind.heeds_objections { found += for_objections(records.events, team) }
  if stage.kind.heeds_extensions { found += for_extensions(records.events, team, today) }

  // Each blocker still stands, so having none is the same as having no wait.
  prove found.is_empty() == lapse_within(found, 0)

  // The prover can find this alone, but not steadily.
  prove lapse_within(found, 0) == team_allows(records, stage, team, today.day_number())
  found
}

fn for_notice(events: Events, notice_days: Size, team: Team, today: Date) -> List<Blocker> {
  claim stand_against(result, team)
  claim every wait: Size {
    lapse_within(result, wait) == had_notice(events, team, today.day_number() + wait - notice_days)
  }

  claim every blocker: Blocker {
    result.has(blocker)
      == (blocker.team == team and blocker.is_for_notice(events, notice_days, team, today))
  }

  var found = List<Blocker>()
  if events.clock_start(team) is some(start) {
    prove had_notice(events, team, start.day_number())
    days_left = notice_days - time.days_between(start, today)
    if days_left > 0 {
      found.push(Blocker { team, reason: :notice_running(start), days_left })
    }
  } else {
    prove if events.told_on(team) is some(sent) { events.was_told_by(team, sent.day_number()) }
    prove if events.replacement_on(team) is some(released) {
      events.had_replacement_by(team, released.day_number())
    }

    if events.told_on(team) is none {
      found.push(Blocker { team, reason: :not_told, days_left: notice_days })
    }

    if events.replacement_on(team) is none {
      found.push(Blocker { team, reason: :no_replacement, days_left: notice_days })
    }
  }

  found
}

fn for_calls(usage: UsageLog, quiet_days: Size, team: Team, today: Date) -> List<Blocker> {
  claim stand_against(result, team)
  claim every wait: Size {
    lapse_within(result, wait) == is_quiet_from(usage, team, today.day_number() + wait - quiet_days)
  }

  claim every blocker: Blocker {
    result.has(blocker)
      == (blocker.team == team and blocker.is_for_call(usage, quiet_days, team, today))
  }

  last = usage.last_call(team) else return []
  days_left = quiet_days + 1 - time.days_between(last, today)
  if days_left > 0 { [Blocker { team, reason: :recent_call(last), days_left }] } else { [] }
}

fn for_objections(events: Events, team: Team) -> List<Blocker> {
  claim stand_against(result, team)
  claim every wait: Size { lapse_within(result, wait) == has_no_objection(events, team) }

  claim every blocker: Blocker {
    result.has(blocker) == (blocker.team == team and blocker.is_for_objection(events, team))
  }

  events.objections
    .filter(one => one.team == team and one.resolved is none)
    .map(one => Blocker { team, reason: :objection(one.raised, one.reason), days_left: 0 })
}

// A later, shorter extension doesn't cut an earlier one short.
fn for_extensions(events: Events, team: Team, today: Date) -> List<Blocker> {
  claim stand_against(result, team)
  claim every wait: Size {
    lapse_within(result, wait) == has_no_extension(events, team, today.day_number() + wait)
  }

  claim every blocker: Blocker {
    result.has(blocker) == (blocker.team == team and blocker.is_for_extension(events, team, today))
  }

  ends = events.extensions.filter(one => one.team == team).map(one => one.through)
  through = ends.max() else return []
  days_left = time.days_between(today, through) + 1
  if days_left > 0 { [Blocker { team, reason: :extension(through), days_left }] } else { [] }
}
