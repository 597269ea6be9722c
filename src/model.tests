// Compares the library with a slow model, which is written from the rules in NOTES.md and counts
// days one at a time.
import random { Rng }
import ./events { Events, Extension, Notice, Objection, Replacement }
import ./helpers { day }
import ./plan { Kind, Plan, QuietSpell, Stage }
import ./records { Records }
import ./standing { Forecast, Standing, TeamStanding, assess }
import ./usage { Return, UsageLog }

type Who = ads | mail | maps

// A release for nobody in particular is for everybody.
data Release { who: Who?, out: Int, withdrawn: Int? }
data Dispute { who: Who, raised: Int, resolved: Int? }
data Grant { who: Who, granted: Int, through: Int }

// A plan and its logs, with days as plain numbers. The logs may go on past today. The model isn't
// rewound, and instead asks of each entry whether it has happened yet.
data World {
  today: Int,
  stages: List<Stage>,
  gone_quiet_days: QuietSpell? = none,
  planned: List<Who> = [],
  logged: List<Int> = [],
  calls: List<(Who, Int)> = [],
  notices: List<(Who, Int)> = [],
  releases: List<Release> = [],
  disputes: List<Dispute> = [],
  grants: List<Grant> = [],
}

const last_day = 15

fn World.has_happened(self, on: Int?) -> Bool { on is some(known) and known <= @today }
fn World.called(self, who: Who, on: Int) -> Bool { @has_happened(on) and @calls.has((who, on)) }

// A forecast assumes that every day from today on gets logged.
fn World.is_logged(self, on: Int) -> Bool { on >= @today or @logged.has(on) }

fn World.teams(self) -> List<Who> {
  Who.all.filter(who => {
    @planned.has(who)
      or (@calls + @notices).any(((team, on)) => team == who and @has_happened(on))
      or @releases.any(one => one.who == who and @has_happened(one.out))
      or @disputes.any(one => one.who == who and @has_happened(one.raised))
      or @grants.any(one => one.who == who and @has_happened(one.granted))
  })
}

fn World.has_entry(self, on: Int) -> Bool {
  @logged.has(on)
    or @notices.any(((_, sent)) => sent == on)
    or @releases.any(one => one.out == on or one.withdrawn == on)
    or @disputes.any(one => one.raised == on or one.resolved == on)
    or @grants.any(one => one.granted == on)
}

fn World.is_told(self, who: Who, on: Int) -> Bool {
  @notices.any(((team, sent)) => team == who and sent <= min(on, @today))
}

fn World.can_move(self, who: Who, on: Int) -> Bool {
  @releases.any(one => {
    (one.who is none or one.who == who)
      and one.out <= min(on, @today)
      and not @has_happened(one.withdrawn)
  })
}

fn World.has_clock(self, who: Who, on: Int) -> Bool { @is_told(who, on) and @can_move(who, on) }

// The days from day 0 through `last` that pass the test.
fn days_where(last: Int, passes: fn(Int) -> Bool) -> List<Int> {
  List.filled_by(last + 1, on => on).filter(on => passes(on))
}

// How many days in a row pass the test, counting back from the one before `end`.
fn run_before(end: Int, passes: fn(Int) -> Bool) -> Int {
  var run = 0
  while passes(end - run - 1) { run += 1 }
  run
}

fn World.quiet_before(self, who: Who, on: Int) -> Int {
  run_before(on, past => @is_logged(past) and not @called(who, past))
}

fn World.holds_back(self, who: Who, stage: Stage, on: Int) -> Bool {
  if stage.kind == :announcement { return false }
  if not @has_clock(who, on) { return true }
  if run_before(on, past => @has_clock(who, past)) < stage.notice_days { return true }
  for past in on - stage.quiet_days..=on {
    if stage.quiet_days > 0 and @called(who, past) { return true }
  }

  if stage.kind == :warning { return false }
  if @disputes.any(
    one => one.who == who and @has_happened(one.raised) and not @has_happened(one.resolved)
  ) {
    return true
  }

  stage.kind == :removal
    and @grants.any(one => one.who == who and @has_happened(one.granted) and on <= one.through)
}

fn World.has_gap(self, stage: Stage, on: Int) -> Bool {
  if stage.kind == :trial_outage and not @is_logged(on - 1) { return true }
  run_before(on, past => @is_logged(past)) < stage.quiet_days
}

fn World.holdouts(self, stage: Stage, on: Int) -> List<Who> {
  @teams().filter(who => @holds_back(who, stage, on))
}

// Goes through the stages until one is held back, and returns how many it passed.
fn World.stages_reached(self, on: Int) -> Int {
  @stages.find_where(stage => @has_gap(stage, on) or not @holdouts(stage, on).is_empty())
    else @stages.size
}

// Lets quiet days go by until removal is permitted. No wait in these worlds is as long as 30 days.
fn World.first_removal(self) -> Int? {
  for on in @today..@today + 30 {
    if @stages_reached(on) == @stages.size { return on }
  }

  none
}

fn World.forecast(self) -> Forecast {
  if @first_removal() is some(on) { return :on(day(on)) }

  var settled = copy self
  settled.releases.push(Release { who: none, out: @today, withdrawn: none })
  for who in @teams() { settled.notices.push((who, @today)) }
  for edit one in settled.disputes { one.resolved = @today }
  :if_settled(day(settled.first_removal() else panic("nothing is left but to wait")))
}

fn World.returns(self, who: Who) -> List<Return> {
  spell = @gone_quiet_days else @stages[@stages.size - 1].quiet_days
  calls = days_where(@today, on => @called(who, on))
  var found = List<Return>()
  for at in 1..calls.size {
    var longest = 0
    for on in calls[at - 1] + 1..=calls[at] { longest = max(longest, @quiet_before(who, on)) }
    if longest >= spell {
      found.push(Return { date: day(calls[at]), quiet_days: longest })
    }
  }

  found
}

fn World.team_row(self, who: Who) -> TeamStanding {
  TeamStanding {
    team: who.name,
    told: days_where(@today, on => @is_told(who, on)).map(day).first(),
    replacement: days_where(@today, on => @can_move(who, on)).map(day).first(),
    clock_start: days_where(@today, on => @has_clock(who, on)).map(day).first(),
    last_call: days_where(@today, on => @called(who, on)).map(day).last(),
    quiet_days: if @called(who, @today) { 0 } else { @quiet_before(who, @today) },
    returns: @returns(who),
  }
}

// The whole of the logs, including what comes after today.
fn World.records(self) -> Records {
  plan = Plan {
    feature: "search-v1",
    stages: @stages,
    teams: @planned.map(who => who.name),
    gone_quiet_days: @gone_quiet_days,
  }

  var usage = UsageLog.new()
  for on in @logged { usage.add_day(day(on)) }
  for (who, on) in @calls { usage.add_call(day(on), who.name) }
  logs = Events {
    notices: @notices.map(((who, on)) => Notice { team: who.name, sent: day(on) }),
    replacements: List.filled_by(@releases.size, at => Replacement {
      name: "v{at + 2}",
      released: day(@releases[at].out),
      team: @releases[at].who?.name,
      withdrawn: @releases[at].withdrawn.map(day),
    }),
    objections: @disputes.map(one => Objection {
      team: one.who.name,
      raised: day(one.raised),
      reason: "",
      resolved: one.resolved.map(day),
    }),
    extensions: @grants.map(one => {
      Extension { team: one.who.name, granted: day(one.granted), through: day(one.through) }
    }),
  }

  Records { plan, events: logs, usage }
}

// From two to six stages. Any of them may ask just what the one before it does.
fn random_stages(edit rng: Rng) -> List<Stage> {
  kinds = List.filled(rng.below(3), Kind.warning) + List.filled(rng.below(3), Kind.trial_outage)
  var stages: List<Stage> = [Stage { name: "announced", kind: :announcement, notice_days: 0 }]
  var notice_days = 0, quiet_days = 0
  for at, kind in kinds + [Kind.removal] {
    notice_days += rng.below(3)
    quiet_days += rng.below(2)
    if kind == :removal { quiet_days = max(quiet_days, 1) }
    stages.push(Stage { name: "step {at + 1}", kind, notice_days, quiet_days })
  }

  stages
}

// Early days are likelier, so that notice often has time to run.
fn random_start(edit rng: Rng) -> Int { rng.below(1 + rng.below(last_day + 1)) }
fn random_end(edit rng: Rng, start: Int) -> Int { start + rng.below(last_day + 1 - start) }

fn random_release(edit rng: Rng, who: Who?) -> Release {
  out = random_start(edit rng)
  Release { who, out, withdrawn: if rng.below(3) == 0 { random_end(edit rng, out) } else { none } }
}

// The odds are set so that each `Situation` comes up often.
fn random_world(seed: u64) -> World {
  var rng = random.new(seed)
  var world = World {
    today: min(rng.below(2 * last_day), last_day),
    stages: random_stages(edit rng),
  }

  if rng.below(2) == 0 { world.gone_quiet_days = 1 + rng.below(5) }
  users = Who.all.filter(_ => rng.below(3) > 0)
  for on in 0..=last_day - rng.below(3) {
    if rng.below(10) == 0 { continue }
    world.logged.push(on)
    for who in users {
      if rng.below(9) == 0 { world.calls.push((who, on)) }
    }
  }

  rng.shuffle(edit world.logged)
  rng.shuffle(edit world.calls)
  for _ in 0..rng.below(5) { world.releases.push(random_release(edit rng, none)) }
  for who in users {
    if rng.below(2) == 0 { world.planned.push(who) }
    for _ in 0..rng.below(6) { world.notices.push((who, random_start(edit rng))) }
  }

  // These may be all that names a team.
  for who in Who.all {
    if rng.below(8) == 0 { world.releases.push(random_release(edit rng, who)) }
    while rng.below(6) == 0 {
      raised = random_start(edit rng)
      resolved = if rng.below(3) > 0 { random_end(edit rng, raised) } else { none }
      world.disputes.push(Dispute { who, raised, resolved })
    }

    while rng.below(5) == 0 {
      granted = random_start(edit rng)
      world.grants.push(Grant { who, granted, through: granted + rng.below(last_day) })
    }
  }

  world
}

fn checked_standing(world: World) -> Standing {
  whole = world.records()
  today = day(world.today)
  found = assess(whole.as_of(today), today)
  if days_where(last_day, on => world.has_entry(on)).last() is some(latest)
      and latest > world.today {
    expect assess(whole, today) fails standing.FutureEntry { date: day(latest) }
  } else {
    expect assess(whole, today) == found
  }

  expect found.permitted == world.stages[world.stages_reached(world.today) - 1]
  expect found.earliest_removal == world.forecast()
  expect found.teams == world.teams().map(who => world.team_row(who))
  expect found.stages.map(one => one.stage) == world.stages
  for one in found.stages {
    holdouts: List<Text> = world.holdouts(one.stage, world.today).map(who => who.name)
    expect Set.of(one.blockers.filter_map(blocker => blocker.team)).keys() == holdouts
    expect one.blockers.any(blocker => blocker.team is none)
      == world.has_gap(one.stage, world.today)
    if one.stage.kind == :removal { expect found.holdouts == holdouts }
  }

  found
}

// What the comparison would say little about, if the worlds seldom had it.
type Situation =
  | announced
  | warned
  | in_outage
  | removed
  | firm_wait
  | conditional_wait
  | call_holds_early_stage
  | only_yesterday_holds_outage
  | outage_after_gap
  | removed_after_withdrawal
  | removed_after_resolution
  | no_teams
  | unplanned_team
  | team_returned
  | withdrawal_rewound
  | resolution_rewound

fn World.shows(self, situation: Situation, found: Standing) -> Bool {
  is_removed = found.permitted.kind == :removal
  match situation {
    :announced => found.permitted.kind == :announcement
    :warned => found.permitted.kind == :warning
    :in_outage => found.permitted.kind == :trial_outage
    :removed => is_removed
    :firm_wait => found.earliest_removal is :on(_) and not is_removed
    :conditional_wait => found.earliest_removal is :if_settled(_)
    :call_holds_early_stage =>
      found.stages[found.stages.size - 2].blockers.any(one => one.reason is :recent_call(_))
    :only_yesterday_holds_outage => found.stages.any(one => {
      one.stage.quiet_days == 0 and one.blockers is [only] and only.team is none
    })
    :outage_after_gap => not @is_logged(@today - 2) and found.stages.any(one => {
      one.stage.kind == :trial_outage and one.blockers.all(blocker => blocker.team is not none)
    })
    :removed_after_withdrawal => is_removed and @releases.any(one => @has_happened(one.withdrawn))
    :removed_after_resolution => is_removed and @disputes.any(one => @has_happened(one.resolved))
    :no_teams => found.teams.is_empty()
    :unplanned_team => found.teams.size > @planned.size
    :team_returned => found.teams.any(row => not row.returns.is_empty())
    :withdrawal_rewound =>
      @releases.any(one => one.withdrawn is some(end) and one.out <= @today < end)
    :resolution_rewound =>
      @disputes.any(one => one.resolved is some(end) and one.raised <= @today < end)
  }
}

test "the standing matches the model, in every situation" {
  var seen = List.filled(Situation.all.size, 0)
  for seed in 0..4000 {
    world = random_world(u64(seed))
    found = checked_standing(world)
    for situation in Situation.all {
      if world.shows(situation, found) { seen[Int(situation)] += 1 }
    }
  }

  expect Situation.all.filter(situation => seen[Int(situation)] < 50) == []
}

// `stet test --for` gives this one new worlds.
test "the standing matches the model, for any seed" (seed: u64) {
  _ = checked_standing(random_world(seed))
}

// A varied standing, for the report's tests.
pub fn random_standing(seed: u64) -> Standing {
  world = random_world(seed)
  assess(world.records().as_of(day(world.today)), day(world.today))
}
