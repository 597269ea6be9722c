// Judges the trial outages that were held: whether each one counts, and whom it hit.
import time { Date, DayNumber }
import ./events { Events }
import ./plan { Name, Stage, Team }
import ./records { Records }
import ./usage { UsageLog }

// Why an outage doesn't count. The first that applies is given.
pub type Flaw =
  | no_notice(Team)
  | objection(Team)
  | missing_day(Date?)  // None if it's the day before the calendar's first.
  | not_quiet(Team)
  | not_soaked(stage: Name)

pub data OutageStanding {
  held: Date,
  stage: Stage,
  flaw: Flaw?,          // None if it counts.
  callers: List<Team>,  // The teams that called that day, in order of name.
}

// The outages of one stage.
pub data History {
  stage: Stage,
  outages: List<OutageStanding>,
  first_counted: Date?,  // The soak runs from this one, so a repeat doesn't restart it.
  // Whether one was held today that would count if all that needs action were settled today.
  counts_once_settled: Bool,
}

// Whether the stage is required, and hadn't soaked by this date.
fn History.holds_back(self, date: Date) -> Bool {
  @stage.soak_days is some(days)
    and (@first_counted is not some(first) or time.days_between(first, date) < days)
}

// A team's clock as it now stands, which is slow to work out again for each outage.
data Clock { team: Team, start: Date? }

// The history of each stage in the plan.
pub fn judge(records: Records, today: Date) -> List<History> {
  clocks = records.teams().map(team => Clock { team, start: records.events.clock_start(team) })
  var histories = List<History>()
  for stage in records.plan.stages {
    days = days_held(records.events, stage)
    outages = days.map(held => OutageStanding {
      held,
      stage,
      flaw: team_flaw(records.events, clocks, stage, held)
        else log_flaw(records.usage, clocks, stage, held, today)
        else soak_flaw(histories, held),
      callers: clocks.map(clock => clock.team).filter(team => records.usage.has_call(team, held)),
    })

    first_counted = outages.filter(one => one.flaw is none).map(one => one.held).min()
    counts_once_settled = days.has(today)
      and (stage.notice_days == 0 or clocks.all(clock => clock.had_run(stage.notice_days, today)))
      and log_flaw(records.usage, clocks, stage, today, today) is none
      and soak_flaw(histories, today) is none
    histories.push(History { stage, outages, first_counted, counts_once_settled })
  }

  histories
}

// All the outages, by date and then in the plan's order.
pub fn by_date(histories: [History]) -> List<OutageStanding> {
  histories.flat_map(history => history.outages).sorted_by(outage => outage.held)
}

// Identical entries are one outage.
fn days_held(events: Events, stage: Stage) -> List<Date> {
  Set.of(events.outages.filter(one => one.is_of(stage)).map(one => one.held)).keys()
}

fn team_flaw(events: Events, clocks: [Clock], stage: Stage, held: Date) -> Flaw? {
  if clocks.first_where(clock => not clock.had_run(stage.notice_days, held)) is some(clock) {
    return :no_notice(clock.team)
  }

  :objection(try first_objector(events, held))
}

fn log_flaw(usage: UsageLog, clocks: [Clock], stage: Stage, held: Date, today: Date) -> Flaw? {
  if missing_day(usage, stage, held, today) is some(flaw) { return flaw }
  caller = try clocks.first_where(clock => {
    usage.has_call_in_days_before(clock.team, stage.quiet_days, held)
  })

  :not_quiet(caller.team)
}

fn soak_flaw(earlier: [History], held: Date) -> Flaw? {
  unsoaked = try earlier.first_where(history => history.holds_back(held))
  :not_soaked(unsoaked.stage.name)
}

fn Clock.had_run(self, days: Size, by: Date) -> Bool {
  @start is some(start) and time.days_between(start, by) >= days
}

// An objection that's raised on the day itself may have been caused by the outage.
fn first_objector(events: Events, held: Date) -> Team? {
  events.objections
    .filter(one => one.raised < held and (one.resolved is not some(end) or end > held))
    .map(one => one.team)
    .min()
}

// The latest day that an outage needs and the log lacks. Today isn't over, so it's never missing.
fn missing_day(usage: UsageLog, stage: Stage, held: Date, today: Date) -> Flaw? {
  if held != today and not usage.logged.has(held.day_number()) { return :missing_day(held) }
  logged_days = usage.logged_run(held)
  if logged_days < stage.log_days() { :missing_day(held.plus_days(-logged_days - 1)) } else { none }
}
