// Compares the library with a slow model, which is written from the rules in README.md and
// NOTES.md, and counts days one at a time.
import random { Rng }
import ./blockers { Blocker }
import ./events { Events, Extension, Notice, Objection, Outage, Replacement }
import ./helpers { day }
import ./outages { Flaw, OutageStanding }
import ./plan { Kind, Plan, QuietSpell, Stage, Team }
import ./records { FormerUser, FutureEntry, Records }
import ./standing { Forecast, Standing, TeamStanding, assess }
import ./usage { Gap, Return, UsageLog }

type Who = ads | mail | maps

// A release for nobody in particular is for everybody.
data Release { who: Who?, out: Int, withdrawn: Int? }
data Dispute { who: Who, raised: Int, resolved: Int? }
data Grant { who: Who, granted: Int, through: Int }

// A plan and its logs, with days as plain numbers. The logs may go on past today. The model isn't
// rewound, and instead asks of each entry whether it has happened yet.
data World {
  today: Int,
  stages: List<Stage>,
  gone_quiet_days: QuietSpell? = none,
  former_before: Int? = none,
  planned: List<Who> = [],
  logged: List<Int> = [],
  calls: List<(Who, Int)> = [],
  notices: List<(Who, Int)> = [],
  releases: List<Release> = [],
  disputes: List<Dispute> = [],
  grants: List<Grant> = [],
  outages: List<(Int, Int)> = [],   // Each is a stage's position and a day.
  supposed: List<(Int, Int)> = [],  // The outages that a forecast supposes will be held.
}

const last_day = 15
const last_cutoff = last_day + 2

fn World.has_happened(self, on: Int?) -> Bool { on is some(known) and known <= @today }
fn World.called(self, who: Who, on: Int) -> Bool { @has_happened(on) and @calls.has((who, on)) }

// A forecast assumes that every day from today on gets logged.
fn World.is_logged(self, on: Int) -> Bool { on >= @today or @logged.has(on) }

fn World.teams(self) -> List<Who> {
  Who.all.filter(who => {
    @planned.has(who)
      or (@calls + @notices).any(((team, on)) => team == who and @has_happened(on))
      or @releases.any(one => one.who == who and @has_happened(one.out))
      or @disputes.any(one => one.who == who and @has_happened(one.raised))
      or @grants.any(one => one.who == who and @has_happened(one.granted))
  })
}

fn World.has_entry(self, on: Int) -> Bool {
  @logged.has(on)
    or @former_before == on
    or @notices.any(((_, sent)) => sent == on)
    or @releases.any(one => one.out == on or one.withdrawn == on)
    or @disputes.any(one => one.raised == on or one.resolved == on)
    or @grants.any(one => one.granted == on)
    or @outages.any(((_, held)) => held == on)
}

fn World.is_told(self, who: Who, on: Int) -> Bool {
  @notices.any(((team, sent)) => team == who and sent <= min(on, @today))
}

fn World.can_move(self, who: Who, on: Int) -> Bool {
  @releases.any(one => {
    (one.who is none or one.who == who)
      and one.out <= min(on, @today)
      and not @has_happened(one.withdrawn)
  })
}

fn World.has_clock(self, who: Who, on: Int) -> Bool { @is_told(who, on) and @can_move(who, on) }

fn World.last_call(self, who: Who) -> Int? { days_where(@today, on => @called(who, on)).last() }

fn World.is_former(self, who: Who) -> Bool {
  cutoff = @former_before else return false
  @has_happened(cutoff)
    and @last_call(who) is some(last)
    and last < cutoff
    and not @is_told(who, @today)
    and not @planned.has(who)
    and not @disputes.any(one => one.who == who and cutoff <= one.raised <= @today)
    and not @grants.any(one => one.who == who and cutoff <= one.granted <= @today)
}

// The days from day 0 through `last` that pass the test.
fn days_where(last: Int, passes: fn(Int) -> Bool) -> List<Int> {
  List.filled_by(last + 1, on => on).filter(on => passes(on))
}

// How many days in a row pass the test, counting back from the one before `end`.
fn run_before(end: Int, passes: fn(Int) -> Bool) -> Int {
  var run = 0
  while passes(end - run - 1) { run += 1 }
  run
}

fn World.quiet_before(self, who: Who, on: Int) -> Int {
  run_before(on, past => @is_logged(past) and not @called(who, past))
}

fn World.holds_back(self, who: Who, stage: Stage, on: Int) -> Bool {
  if stage.kind == :announcement { return false }
  if not @is_former(who) {
    if not @has_clock(who, on) { return true }
    if run_before(on, past => @has_clock(who, past)) < stage.notice_days { return true }
  }

  for past in on - stage.quiet_days..=on {
    if stage.quiet_days > 0 and @called(who, past) { return true }
  }

  if stage.kind == :warning { return false }
  if @disputes.any(
    one => one.who == who and @has_happened(one.raised) and not @has_happened(one.resolved)
  ) {
    return true
  }

  stage.kind == :removal
    and @grants.any(one => one.who == who and @has_happened(one.granted) and on <= one.through)
}

fn World.has_gap(self, stage: Stage, on: Int) -> Bool {
  if stage.kind == :trial_outage and not @is_logged(on - 1) { return true }
  run_before(on, past => @is_logged(past)) < stage.quiet_days
}

fn World.holdouts(self, stage: Stage, on: Int) -> List<Who> {
  @teams().filter(who => @holds_back(who, stage, on))
}

fn World.was_held(self, at: Int, on: Int) -> Bool {
  (@has_happened(on) and @outages.has((at, on))) or @supposed.has((at, on))
}

fn World.had_objected(self, who: Who, on: Int) -> Bool {
  @disputes.any(one => {
    one.who == who
      and @has_happened(one.raised)
      and one.raised < on
      and not (@has_happened(one.resolved) and one.resolved is some(end) and end <= on)
  })
}

// Why an outage of the stage at this position, on this day, wouldn't count.
fn World.flaw(self, at: Int, on: Int) -> Flaw? {
  stage = @stages[at]
  teams = @teams()
  for who in teams {
    if @is_former(who) { continue }
    if not @has_clock(who, on - stage.notice_days) { return :no_notice(who.name) }
  }

  for who in teams {
    if @had_objected(who, on) { return :objection(who.name) }
  }

  for past in [on, on - 1] + List.filled_by(stage.quiet_days, back => on - 1 - back) {
    if not @is_logged(past) { return :missing_day(day(past)) }
  }

  for who in teams {
    if @quiet_before(who, on) < stage.quiet_days { return :not_quiet(who.name) }
  }

  :not_soaked(@stages[try @unsoaked_before(at, on).first()].name)
}

// The day of the stage's first outage that counts, looking no further than `last`.
fn World.first_counted(self, at: Int, last: Int) -> Int? {
  for on in 0..=last {
    if @was_held(at, on) and @flaw(at, on) is none { return on }
  }

  none
}

// The positions of the required stages before this one that haven't soaked by this day.
fn World.unsoaked_before(self, at: Int, on: Int) -> List<Int> {
  List.filled_by(at, earlier => earlier).filter(earlier => {
    @stages[earlier].soak_days is some(days) and @first_counted(earlier, on - days) is none
  })
}

fn World.is_owed(self, at: Int) -> Bool {
  @stages[at].soak_days is not none and @first_counted(at, @today) is none
}

// Goes through the stages until one is held back, and returns how many it passed.
fn World.stages_reached(self, on: Int) -> Int {
  for at, stage in @stages {
    if @has_gap(stage, on) or not @holdouts(stage, on).is_empty() { return at }
    if not @unsoaked_before(at, on).is_empty() { return at }
  }

  @stages.size
}

// Lets quiet days go by until a stage is permitted. No wait in these worlds is as long as 30 days.
fn World.first_permitted(self, at: Int) -> Int? {
  for on in @today..@today + 30 {
    if @stages_reached(on) > at { return on }
  }

  none
}

fn World.waits_for(self, at: Int) -> Int {
  @first_permitted(at) else panic("nothing is left but to wait")
}

// The world in which all is settled today, and each owed outage is held when it's first permitted.
fn World.settled(self) -> World {
  var settled = copy self
  settled.releases.push(Release { who: none, out: @today, withdrawn: none })
  for who in @teams().filter(who => not @is_former(who)) { settled.notices.push((who, @today)) }
  for edit one in settled.disputes { one.resolved = min(one.resolved else @today, @today) }
  for at in 0..@stages.size {
    if @is_owed(at) { settled.supposed.push((at, settled.waits_for(at))) }
  }

  settled
}

fn World.forecast(self) -> Forecast {
  removal = @stages.size - 1
  if @unsoaked_before(removal, @today).any(at => @is_owed(at)) {
    return :if_held(day(@settled().waits_for(removal)))
  }

  if @first_permitted(removal) is some(on) { return :on(day(on)) }
  :if_settled(day(@settled().waits_for(removal)))
}

// How the stage at this position, which hasn't soaked, blocks the later ones.
fn World.outage_blocker(self, at: Int) -> Blocker {
  stage = @stages[at]
  settled = @settled()
  start = settled.first_counted(at, @today + 30) else panic("one that's permitted counts")
  Blocker {
    team: none,
    reason: if @is_owed(at) {
      :outage_owed(stage.name, day(settled.waits_for(at)))
    } else {
      :soaking(stage.name, day(start))
    },
    days_left: start + (stage.soak_days else panic("it's required")) - @today,
  }
}

fn World.outage_rows(self) -> List<OutageStanding> {
  var rows = List<OutageStanding>()
  for on in 0..=@today {
    for at, stage in @stages {
      if not @was_held(at, on) { continue }
      callers: List<Team> = Who.all.filter(who => @called(who, on)).map(who => who.name)
      rows.push(OutageStanding { held: day(on), stage, flaw: @flaw(at, on), callers })
    }
  }

  rows
}

fn World.returns(self, who: Who) -> List<Return> {
  spell = @gone_quiet_days else @stages[@stages.size - 1].quiet_days
  calls = days_where(@today, on => @called(who, on))
  var found = List<Return>()
  for at in 1..calls.size {
    var longest = 0
    for on in calls[at - 1] + 1..=calls[at] { longest = max(longest, @quiet_before(who, on)) }
    if longest >= spell {
      found.push(Return { date: day(calls[at]), quiet_days: longest })
    }
  }

  found
}

fn World.team_row(self, who: Who) -> TeamStanding {
  TeamStanding {
    team: who.name,
    told: days_where(@today, on => @is_told(who, on)).map(day).first(),
    replacement: days_where(@today, on => @can_move(who, on)).map(day).first(),
    clock_start: days_where(@today, on => @has_clock(who, on)).map(day).first(),
    last_call: @last_call(who).map(day),
    quiet_days: if @called(who, @today) { 0 } else { @quiet_before(who, @today) },
    returns: @returns(who),
  }
}

fn World.former_row(self, who: Who) -> FormerUser {
  FormerUser { team: who.name, last_call: day(@last_call(who) else panic("it has called")) }
}

fn World.log_start(self) -> Int? { days_where(@today, on => @logged.has(on)).first() }

fn World.log_gaps(self) -> List<Gap> {
  start = @log_start() else return []
  is_missing = List.filled_by(@today + 1, on => on >= start and not @is_logged(on))
  days_where(@today - 1, on => is_missing[on] and not is_missing[on + 1]).map(last => {
    Gap { first: day(last - run_before(last, on => is_missing[on])), last: day(last) }
  })
}

// The whole of the logs, including what comes after today.
fn World.records(self) -> Records {
  plan = Plan {
    feature: "search-v1",
    stages: @stages,
    teams: @planned.map(who => who.name),
    gone_quiet_days: @gone_quiet_days,
    former_before: @former_before.map(day),
  }

  var usage = UsageLog.new()
  for on in @logged { usage.add_day(day(on)) }
  for (who, on) in @calls { usage.add_call(day(on), who.name) }
  logs = Events {
    notices: @notices.map(((who, on)) => Notice { team: who.name, sent: day(on) }),
    replacements: List.filled_by(@releases.size, at => Replacement {
      name: "v{at + 2}",
      released: day(@releases[at].out),
      team: @releases[at].who?.name,
      withdrawn: @releases[at].withdrawn.map(day),
    }),
    objections: @disputes.map(one => Objection {
      team: one.who.name,
      raised: day(one.raised),
      reason: "",
      resolved: one.resolved.map(day),
    }),
    extensions: @grants.map(one => {
      Extension { team: one.who.name, granted: day(one.granted), through: day(one.through) }
    }),
    outages: @outages.map(((at, on)) => Outage { stage: @stages[at].name, held: day(on) }),
  }

  Records { plan, events: logs, usage }
}

// From two to six stages. Any of them may ask just what the one before it does.
fn random_stages(edit rng: Rng) -> List<Stage> {
  kinds = List.filled(rng.below(3), Kind.warning) + List.filled(rng.below(3), Kind.trial_outage)
  var stages: List<Stage> = [Stage { name: "announced", kind: :announcement, notice_days: 0 }]
  var notice_days = 0, quiet_days = 0
  for at, kind in kinds + [Kind.removal] {
    notice_days += rng.below(3)
    quiet_days += rng.below(2)
    if kind == :removal { quiet_days = max(quiet_days, 1) }
    stages.push(Stage { name: "step {at + 1}", kind, notice_days, quiet_days })
  }

  stages
}

// Early days are likelier, so that notice often has time to run.
fn random_start(edit rng: Rng) -> Int { rng.below(1 + rng.below(last_day + 1)) }
fn random_end(edit rng: Rng, start: Int) -> Int { start + rng.below(last_day + 1 - start) }

fn random_release(edit rng: Rng, who: Who?) -> Release {
  out = random_start(edit rng)
  Release { who, out, withdrawn: if rng.below(3) == 0 { random_end(edit rng, out) } else { none } }
}

// The odds are set so that each `Situation` comes up often.
fn random_world(seed: u64) -> World {
  var rng = random.new(seed)
  var world = World {
    today: min(rng.below(2 * last_day), last_day),
    stages: random_stages(edit rng),
  }

  if rng.below(2) == 0 { world.gone_quiet_days = 1 + rng.below(5) }
  users = Who.all.filter(_ => rng.below(3) > 0)
  for on in 0..=last_day - rng.below(3) {
    if rng.below(10) == 0 { continue }
    world.logged.push(on)
    for who in users {
      if rng.below(9) == 0 { world.calls.push((who, on)) }
    }
  }

  rng.shuffle(edit world.logged)
  rng.shuffle(edit world.calls)
  for _ in 0..rng.below(5) { world.releases.push(random_release(edit rng, none)) }
  for who in users {
    if rng.below(2) == 0 { world.planned.push(who) }
    for _ in 0..rng.below(6) { world.notices.push((who, random_start(edit rng))) }
  }

  // These may be all that names a team.
  for who in Who.all {
    if rng.below(8) == 0 { world.releases.push(random_release(edit rng, who)) }
    while rng.below(6) == 0 {
      raised = random_start(edit rng)
      resolved = if rng.below(3) > 0 { random_end(edit rng, raised) } else { none }
      world.disputes.push(Dispute { who, raised, resolved })
    }

    while rng.below(5) == 0 {
      granted = random_start(edit rng)
      world.grants.push(Grant { who, granted, through: granted + rng.below(last_day) })
    }
  }

  world
}

// Such a world with one more trial outage stage. Most of them are required, and most were held.
fn random_trials(seed: u64) -> World {
  var world = random_world(seed), rng = random.new(~seed)
  removal = world.stages.size - 1
  like = copy world.stages[removal - rng.below(2)]
  world.stages.insert(removal, Stage { ..like, name: "last trial", kind: :trial_outage })
  for at, edit stage in world.stages {
    if stage.kind != :trial_outage { continue }
    if rng.below(4) > 0 { stage.soak_days = 1 + rng.below(4) }
    for _ in 0..rng.below(6) { world.outages.push((at, rng.below(last_day + 1))) }
    if rng.below(3) == 0 { world.outages.push((at, world.today)) }
  }

  rng.shuffle(edit world.outages)

  // Otherwise few outages would get past the rule on notice.
  if rng.below(3) > 0 {
    world.releases.push(Release { who: none, out: 0, withdrawn: none })
    for who in world.teams() { world.notices.push((who, 0)) }
  }

  // This is an outage that's going on, which may have turned a call away and drawn an objection.
  if rng.below(3) == 0 {
    for who in world.teams().first_items(1) {
      world.logged.push(world.today)
      world.calls.push((who, world.today))
      raised = max(world.today - rng.below(2), 0)
      world.disputes.push(Dispute { who, raised, resolved: none })
    }
  }

  world
}

// Either kind of world, with a `former_before` that may be after today, and one or two names that
// nobody planned for, and that were told late or never.
fn random_leavers(seed: u64) -> World {
  var world = if seed % 2 == 0 { random_world(seed) } else { random_trials(seed) }
  var rng = random.new(seed +% 1)
  cutoff = rng.below(last_cutoff + 1)
  world.former_before = if rng.below(4) > 0 { min(cutoff, world.today) } else { cutoff }
  for _ in 0..2 {
    who = Who.all[rng.below(Who.all.size)]
    world.planned.retain(team => team != who)
    world.notices.retain(((team, _)) => team != who)
    if rng.below(6) == 0 { world.notices.push((who, rng.below(last_day + 1))) }
    on = random_start(edit rng)
    world.logged.push(on)
    world.calls.push((who, on))
  }

  world
}

fn checked_standing(world: World) -> Standing {
  whole = world.records()
  today = day(world.today)
  found = assess(whole.as_of(today), today)
  if days_where(last_cutoff, on => world.has_entry(on)).last() is some(latest)
      and latest > world.today {
    expect assess(whole, today) fails FutureEntry { date: day(latest), .. }
  } else {
    expect assess(whole, today) == found
  }

  expect found.permitted == world.stages[world.stages_reached(world.today) - 1]
  expect found.earliest_removal == world.forecast()
  current = world.teams().filter(who => not world.is_former(who))
  former = Who.all.filter(who => world.is_former(who))
  expect found.teams == current.map(who => world.team_row(who))
  expect found.former_users == former.map(who => world.former_row(who))
  expect found.stages.map(one => one.stage) == world.stages
  expect found.outages == world.outage_rows()
  expect found.log_start == world.log_start().map(day)
  expect found.log_gaps == world.log_gaps()
  for at, one in found.stages {
    holdouts: List<Text> = world.holdouts(one.stage, world.today).map(who => who.name)
    expect Set.of(one.blockers.filter_map(blocker => blocker.team)).keys() == holdouts

    // Any gap comes first, then the outages, and then only teams.
    gaps = if world.has_gap(one.stage, world.today) { 1 } else { 0 }
    unsoaked = world.unsoaked_before(at, world.today).map(earlier => world.outage_blocker(earlier))
    expect one.blockers[..gaps].all(gap => gap.team is none and gap.reason is :log_gap(_))
    expect one.blockers[gaps..gaps + unsoaked.size] == unsoaked
    expect one.blockers[gaps + unsoaked.size..].all(blocker => blocker.team is not none)
    if one.stage.kind == :removal { expect found.holdouts == holdouts }
  }

  found
}

// The situations that the worlds from this many seeds show fewer than 50 times.
fn rare_situations<T: Equal + Copy>(all: [T], seeds: Int, shown_by: fn(u64) -> List<T>) -> List<T> {
  seen = List.filled_by(seeds, seed => u64(seed)).flat_map(seed => shown_by(seed))
  all.filter(situation => seen.count(one => one == situation) < 50)
}

// What the comparison would say little about, if the worlds seldom had it.
type Situation =
  | announced
  | warned
  | in_outage
  | removed
  | firm_wait
  | conditional_wait
  | call_holds_early_stage
  | only_yesterday_holds_outage
  | outage_after_gap
  | removed_after_withdrawal
  | removed_after_resolution
  | no_teams
  | unplanned_team
  | team_returned
  | withdrawal_rewound
  | resolution_rewound

fn World.shows(self, situation: Situation, found: Standing) -> Bool {
  is_removed = found.permitted.kind == :removal
  match situation {
    :announced => found.permitted.kind == :announcement
    :warned => found.permitted.kind == :warning
    :in_outage => found.permitted.kind == :trial_outage
    :removed => is_removed
    :firm_wait => found.earliest_removal is :on(_) and not is_removed
    :conditional_wait => found.earliest_removal is :if_settled(_)
    :call_holds_early_stage =>
      found.stages[found.stages.size - 2].blockers.any(one => one.reason is :recent_call(_))
    :only_yesterday_holds_outage => found.stages.any(one => {
      one.stage.quiet_days == 0 and one.blockers is [only] and only.team is none
    })
    :outage_after_gap => not @is_logged(@today - 2) and found.stages.any(one => {
      one.stage.kind == :trial_outage and one.blockers.all(blocker => blocker.team is not none)
    })
    :removed_after_withdrawal => is_removed and @releases.any(one => @has_happened(one.withdrawn))
    :removed_after_resolution => is_removed and @disputes.any(one => @has_happened(one.resolved))
    :no_teams => found.teams.is_empty()
    :unplanned_team => found.teams.size > @planned.size
    :team_returned => found.teams.any(row => not row.returns.is_empty())
    :withdrawal_rewound =>
      @releases.any(one => one.withdrawn is some(end) and one.out <= @today < end)
    :resolution_rewound =>
      @disputes.any(one => one.resolved is some(end) and one.raised <= @today < end)
  }
}

test "the standing matches the model, in every situation" {
  rare = rare_situations(Situation.all, 4000, seed => {
    world = random_world(seed)
    found = checked_standing(world)
    Situation.all.filter(situation => world.shows(situation, found))
  })

  expect rare == []
}

type TrialSituation =
  | no_notice
  | objection
  | missing_day
  | not_quiet
  | not_soaked
  | counted_despite_call
  | firm_soak
  | conditional_soak
  | several_owed
  | counts_once_settled
  | removed_after_soak

fn TrialSituation.is_in(self, found: Standing) -> Bool {
  held_by = found.stages[found.stages.size - 1].blockers
  is_soaking = held_by.any(one => one.reason is :soaking(_, _))
  match self {
    :no_notice => found.outages.any(one => one.flaw is some(:no_notice(_)))
    :objection => found.outages.any(one => one.flaw is some(:objection(_)))
    :missing_day => found.outages.any(one => one.flaw is some(:missing_day(_)))
    :not_quiet => found.outages.any(one => one.flaw is some(:not_quiet(_)))
    :not_soaked => found.outages.any(one => one.flaw is some(:not_soaked(_)))
    :counted_despite_call => found.outages.any(one => one.flaw is none and one.callers != [])
    :firm_soak => is_soaking and found.earliest_removal is :on(_)
    :conditional_soak => is_soaking and found.earliest_removal is :if_settled(_)
    :several_owed => held_by.count(one => one.reason is :outage_owed(_, _)) > 1
    :counts_once_settled => held_by.any(one => {
      one.reason is :outage_owed(_, some(from))
        and found.today.plus_days(one.days_left) is some(soaked)
        and soaked <= from  // So the soak is taken from today's outage, and not from the next.
    })
    :removed_after_soak => held_by == [] and found.stages.any(one => one.stage.soak_days != none)
  }
}

test "the standing matches the model when outages are held and required" {
  rare = rare_situations(TrialSituation.all, 8000, seed => {
    found = checked_standing(random_trials(seed))
    TrialSituation.all.filter(situation => situation.is_in(found))
  })

  expect rare == []
}

type FormerSituation =
  | removed
  | outage_counts
  | objects
  | has_extension
  | called_lately
  | spoiled_outage
  | hit_by_outage
  | had_returned
  | calls_later
  | told_later

// Whether it's so of this former user.
fn World.shows_former(self, situation: FormerSituation, who: Who, found: Standing) -> Bool {
  held_by = found.stages[found.stages.size - 1].blockers.filter(one => one.team == who.name)
  match situation {
    :removed => found.permitted.kind == :removal
    :outage_counts => found.outages.any(one => one.flaw is none)
    :objects => held_by.any(one => one.reason is :objection(_, _))
    :has_extension => held_by.any(one => one.reason is :extension(_))
    :called_lately => held_by.any(one => one.reason is :recent_call(_))
    :spoiled_outage => found.outages.any(one => one.flaw == :not_quiet(who.name))
    :hit_by_outage => found.outages.any(one => one.callers.has(who.name))
    :had_returned => not @returns(who).is_empty()
    :calls_later => @calls.any(((team, on)) => team == who and on > @today)
    :told_later => @notices.any(((team, _)) => team == who)
  }
}

test "the standing matches the model when there are former users" {
  rare = rare_situations(FormerSituation.all, 4000, seed => {
    world = random_leavers(seed)
    found = checked_standing(world)
    Who.all.filter(who => world.is_former(who)).flat_map(who => {
      FormerSituation.all.filter(situation => world.shows_former(situation, who, found))
    })
  })

  expect rare == []
}

// `stet test --for` gives this one new worlds.
test "the standing matches the model, for any seed" (seed: u64) {
  _ = checked_standing(random_world(seed))
  _ = checked_standing(random_trials(seed))
  _ = checked_standing(random_leavers(seed))
}

test "losing a day from the log never makes an outage count" (seed: u64) {
  var world = random_trials(seed)
  world.planned = world.teams()  // Otherwise a team could be lost along with its only call.
  whole = world.standing()
  for lost in 0..=world.today {
    var trimmed = copy world
    trimmed.logged.retain(on => on != lost)
    trimmed.calls.retain(((_, on)) => on != lost)
    for at, outage in trimmed.standing().outages {
      expect outage.flaw is not none or whole.outages[at].flaw is none
    }
  }
}

fn World.standing(self) -> Standing { assess(@records().as_of(day(@today)), day(@today)) }

// A varied standing, for the report's tests.
pub fn random_standing(seed: u64) -> Standing {
  world = match seed % 3 {
    0 => random_world(seed)
    1 => random_trials(seed)
    else => random_leavers(seed)
  }

  world.standing()
}
