// Judges the trial outages that were held: whether each one counts, and whom it hit.
part proofs/outages

import time { Date, DayNumber }
import ./dates { is_by }
import ./events { Events, Outage }
import ./plan { Name, Stage, Team }
import ./records { Records }
import ./usage { UsageLog, missing_day_before }

// Why an outage doesn't count. The first that applies is given.
pub type Flaw =
  | no_notice(Team)
  | objection(Team)
  | missing_day(Date?)  // None if it's the day before the calendar's first.
  | not_quiet(Team)
  | not_soaked(stage: Name)

pub data OutageStanding {
  held: Date,
  stage: Stage,
  flaw: Flaw?,          // None if it counts.
  callers: List<Team>,  // The teams that called that day, in order of name.
}

pub spec fn is_entry_for(outage: Outage, stage: Stage) -> Bool {
  stage.kind == :trial_outage and outage.stage == stage.name
}

// Whether every team that's known today, other than a former user, had had the stage's notice by
// the day with this number.
pub spec fn all_had_notice(records: Records, stage: Stage, day: Int) -> Bool {
  every team: Team {
    not records.names(team)
      or records.is_former(team)
      or (records.events.was_told_by(team, day - stage.notice_days)
        and records.events.had_replacement_by(team, day - stage.notice_days))
  }
}

pub spec fn none_had_objected(events: Events, day: Int) -> Bool {
  every one in events.objections { one.raised.day_number() >= day or is_by(one.resolved, day) }
}

// Whether the log has all the days that an outage on this one needs.
pub spec fn is_covered(usage: UsageLog, stage: Stage, today: Date, day: Int) -> Bool {
  (day == today.day_number() or usage.is_logged(day))
    and every past in day - max(stage.quiet_days, 1)..day { usage.is_logged(past) }
}

pub spec fn all_were_quiet(usage: UsageLog, stage: Stage, day: Int) -> Bool {
  every team: Team { usage.has_no_call(team, day - stage.quiet_days, day) }
}

// Whether an outage on the day with this number meets every rule but the one on earlier stages.
pub spec fn is_sound(records: Records, stage: Stage, today: Date, day: Int) -> Bool {
  all_had_notice(records, stage, day)
    and none_had_objected(records.events, day)
    and is_covered(records.usage, stage, today, day)
    and all_were_quiet(records.usage, stage, day)
}

// Whether the stage at this position had had an outage that counts by the day with this number.
pub spec fn counted_by(records: Records, at: Int, today: Date, day: Int) -> Bool {
  opaque

  decreases at

  stage = records.plan.stages.get(at) else return false
  any outage in records.events.outages {
    is_entry_for(outage, stage)
      and outage.held.day_number() <= day
      and is_sound(records, stage, today, outage.held.day_number())
      and every earlier in 0..at {
        records.plan.stages[earlier].soak_days is not some(days)
          or counted_by(records, earlier, today, outage.held.day_number() - days)
      }
  }
}

// Whether each required stage before this position has soaked by the day with this number.
pub spec fn soaked_before(records: Records, at: Int, today: Date, day: Int) -> Bool {
  every earlier in 0..at {
    records.plan.stages.get(earlier)?.soak_days is not some(days)
      or counted_by(records, earlier, today, day - days)
  }
}

// Whether the stage at this position had an outage today, which would count if today every team
// were told and given a replacement, and every objection resolved.
pub spec fn would_count_today(records: Records, at: Int, today: Date) -> Bool {
  stage = records.plan.stages.get(at) else return false
  now = today.day_number()
  any outage in records.events.outages { is_entry_for(outage, stage) and outage.held == today }
    and (stage.notice_days == 0 or all_had_notice(records, stage, now))
    and is_covered(records.usage, stage, today, now)
    and all_were_quiet(records.usage, stage, now)
    and soaked_before(records, at, today, now)
}

// Whether it's on record for the stage at this position, with the right verdict and callers.
pub spec fn OutageStanding.is_true_of(self, records: Records, at: Int, today: Date) -> Bool {
  day = @held.day_number()
  records.plan.stages.get(at) == @stage
    and any outage in records.events.outages {
      is_entry_for(outage, @stage) and outage.held == @held
    }
    and (@flaw is none)
      == (is_sound(records, @stage, today, day) and soaked_before(records, at, today, day))
    and every team: Team { @callers.has(team) == records.usage.called(team, day) }
}

// Whether every outage of this stage is listed.
pub spec fn lists_all(listed: [OutageStanding], events: Events, stage: Stage) -> Bool {
  every outage in events.outages {
    not is_entry_for(outage, stage)
      or any one in listed { one.stage == stage and one.held == outage.held }
  }
}

// The outages of one stage.
pub data History {
  stage: Stage,
  outages: List<OutageStanding>,
  first_counted: Date?,  // The soak runs from this one, so a repeat doesn't restart it.
  // Whether one was held today that would count if all that needs action were settled today.
  counts_once_settled: Bool,
}

pub spec fn History.is_true_of(self, records: Records, at: Int, today: Date) -> Bool {
  records.plan.stages.get(at) == @stage
    and every day: Int {
      is_by(@first_counted, day) == counted_by(records, at, today, day)
    }
    and @counts_once_settled == would_count_today(records, at, today)
    and every one in @outages { one.is_true_of(records, at, today) }
    and lists_all(@outages, records.events, @stage)
}

pub spec fn are_true_of(histories: [History], records: Records, today: Date) -> Bool {
  opaque

  every at, history in histories { history.is_true_of(records, at, today) }
}

// Whether the stage is required, and hadn't soaked by this date.
fn History.holds_back(self, date: Date) -> Bool {
  @stage.soak_days is some(days)
    and (@first_counted is not some(first) or time.days_between(first, date) < days)
}

// A team's clock as it now stands, which is slow to work out again for each outage.
data Clock { team: Team, start: Date? }

fn Clock.had_run(self, days: Size, by: Date) -> Bool {
  @start is some(start) and time.days_between(start, by) >= days
}

// A former user needs no notice, so it has no clock.
fn clocks_of(records: Records, teams: [Team]) -> List<Clock> {
  proved require are_teams_of(teams, records)

  claim are_clocks_of(result, records)

  teams
    .filter(team => records.former_user(team) is none)
    .map(team => Clock { team, start: records.events.clock_start(team) })
}

// All that one stage's outages are judged by.
data StageJudge {
  records: read Records,
  today: Date,
  teams: [Team],  // In order of name, with the former users.
  clocks: [Clock],
  stage: read Stage,
  at: Size,            // The stage's position in the plan.
  earlier: [History],  // One for each stage before it.
}

// The history of each stage in the plan.
pub fn judge(records: Records, today: Date) -> List<History> {
  claim result.size == records.plan.stages.size and are_true_of(result, records, today)

  teams = records.teams()
  clocks = clocks_of(records, teams)
  var histories = List<History>()
  for at, stage in records.plan.stages {
    // A stage is judged by the earlier stages alone, which are finished by now.
    invariant histories.size == at and are_true_of(histories, records, today)

    history = StageJudge { records, today, teams, clocks, stage, at, earlier: histories }.history()
    histories.push(history)
  }

  histories
}

// All the outages, by date and then in the plan's order.
pub fn by_date(histories: [History]) -> List<OutageStanding> {
  claim every one: OutageStanding {
    result.has(one) == any history in histories { history.outages.has(one) }
  }

  histories.flat_map(history => history.outages).sorted_by(outage => outage.held)
}

fn StageJudge.history(self) -> History {
  proved require @matches_records()

  claim result.is_true_of(@records, @at, @today)

  days = days_held(@records.events, @stage)
  outages = days.map(held => @outage_on(held))
  prove lists_all(outages, @records.events, @stage)

  first_counted = first_that_counts(outages)
  prove every day: Int {
    is_by(first_counted, day) == counted_by(@records, @at, @today, day)
  } by {
    counted_as_listed(outages, @records, @at, @today, day)
  }

  counts_once_settled = days.has(@today) and @would_count_once_settled()
  proof soaks_as_judged(@earlier, @records, @today, date: @today)
  prove counts_once_settled == would_count_today(@records, @at, @today)
  History { stage: @stage, outages, first_counted, counts_once_settled }
}

// Whether an outage that's held today would count, if all that needs action were settled today.
// That resolves every objection, so none is looked at. It also starts every clock that hasn't
// started, but those have then run for no days, which is enough only if the stage asks for none.
fn StageJudge.would_count_once_settled(self) -> Bool {
  proved require @matches_records(), @stage.kind == :trial_outage

  (@stage.notice_days == 0 or @notice_flaw(held: @today) is none)
    and @log_flaw(held: @today) is none
    and soak_flaw(@earlier, held: @today) is none
}

// Identical entries are one outage.
fn days_held(events: Events, stage: Stage) -> List<Date> {
  claim every held: Date {
    result.has(held) == any one in events.outages { is_entry_for(one, stage) and one.held == held }
  }

  Set.of(events.outages.filter(one => one.is_of(stage)).map(one => one.held)).keys()
}

fn first_that_counts(outages: [OutageStanding]) -> Date? {
  claim every day: Int {
    is_by(result, day) == any one in outages { one.flaw is none and one.held.day_number() <= day }
  }

  outages.filter(one => one.flaw is none).map(one => one.held).min()
}

fn StageJudge.outage_on(self, held: Date) -> OutageStanding {
  proved require @matches_records()
  proved require any one in @records.events.outages {
    is_entry_for(one, @stage) and one.held == held
  }

  claim result.held == held and result.stage == @stage
  claim result.is_true_of(@records, @at, @today)

  OutageStanding {
    held,
    stage: @stage,
    flaw: @notice_flaw(held)
      else objection_flaw(@records.events, held)
      else @log_flaw(held)
      else soak_flaw(@earlier, held),
    callers: @callers_on(held),
  }
}

fn StageJudge.callers_on(self, held: Date) -> List<Team> {
  proved require @matches_records()

  claim every team: Team {
    result.has(team) == @records.usage.called(team, held.day_number())
  }

  @teams.filter(team => @records.usage.has_call(team, held))
}

fn StageJudge.notice_flaw(self, held: Date) -> Flaw? {
  proved require @matches_records()

  claim (result is none) == all_had_notice(@records, @stage, held.day_number())

  unserved = try @clocks.first_where(clock => not clock.had_run(@stage.notice_days, held))
  :no_notice(unserved.team)
}

// An objection that's raised on the day itself may have been caused by the outage.
fn objection_flaw(events: Events, held: Date) -> Flaw? {
  claim (result is none) == none_had_objected(events, held.day_number())

  objectors = events.objections
    .filter(one => one.raised < held and (one.resolved is not some(end) or end > held))
    .map(one => one.team)
  :objection(try objectors.min())
}

fn StageJudge.log_flaw(self, held: Date) -> Flaw? {
  proved require @matches_records(), @stage.kind == :trial_outage

  claim (result is none)
    == (is_covered(@records.usage, @stage, @today, held.day_number())
      and all_were_quiet(@records.usage, @stage, held.day_number()))

  if missing_day_flaw(@records.usage, @stage, held, @today) is some(flaw) { return flaw }
  caller = try @teams.first_where(team => {
    @records.usage.has_call_in_days_before(team, @stage.quiet_days, held)
  })

  :not_quiet(caller)
}

// The latest day that an outage needs and the log lacks. Today isn't over, so it's never missing.
fn missing_day_flaw(usage: UsageLog, stage: Stage, held: Date, today: Date) -> Flaw? {
  claim if stage.kind == :trial_outage {
    (result is none) == is_covered(usage, stage, today, held.day_number())
  }

  if held != today and not usage.logged.has(held.day_number()) { return :missing_day(held) }
  logged_days = usage.logged_days_before(held)
  if logged_days < stage.log_days() {
    :missing_day(missing_day_before(held, logged_days))
  } else {
    none
  }
}

fn soak_flaw(earlier: [History], held: Date) -> Flaw? {
  claim (result is none) == every history in earlier { not history.holds_back(held) }

  unsoaked = try earlier.first_where(history => history.holds_back(held))
  :not_soaked(unsoaked.stage.name)
}
