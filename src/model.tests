// Compares the library with a slow model, which is written from the rules in NOTES.md and counts
// days one at a time.
import random
import ./events { Events, Extension, Notice, Objection, Replacement }
import ./helpers { day, small_plan }
import ./records { Records }
import ./standing { Forecast, assess }
import ./usage { UsageLog }

type Who = ads | maps

// The logs, with days as plain numbers. A release for nobody in particular is for everybody.
data World {
  logged: List<Int> = [],
  calls: List<(Who, Int)> = [],
  notices: List<(Who, Int)> = [],
  releases: List<(Who?, Int)> = [],
  objectors: List<Who> = [],
  extensions: List<(Who, Int)> = [],
}

const today = 14

fn World.notice_served(self, who: Who, on: Int) -> Int {
  var served = 0
  for past in 0..on {
    is_told = @notices.any(((team, sent)) => team == who and sent <= past)
    can_move = @releases.any(((team, out)) => (team is none or team == who) and out <= past)
    if is_told and can_move { served += 1 }
  }

  served
}

fn World.quiet_days(self, who: Who, on: Int) -> Int {
  var run = 0
  for past in 0..on {
    run = if @logged.has(past) and not @calls.has((who, past)) { run + 1 } else { 0 }
  }

  if @calls.has((who, on)) { 0 } else { run }
}

// The position of the stage in `small_plan`.
fn World.stage(self, on: Int) -> Int {
  if Who.all.any(who => @notice_served(who, on) < 2) { return 0 }
  if Who.all.any(who => @notice_served(who, on) < 4) or @objectors.size > 0 { return 1 }
  if Who.all.any(who => @notice_served(who, on) < 8 or @quiet_days(who, on) < 3) { return 2 }
  if @extensions.any(((_, through)) => through >= on) { 2 } else { 3 }
}

// Lets quiet days go by until removal is permitted. No wait in these worlds is as long as 30 days.
fn World.first_removal(take self) -> Int? {
  for on in today..today + 30 {
    if @stage(on) == 3 { return on }
    @logged.push(on)
  }

  none
}

fn World.forecast(self) -> Forecast {
  if @first_removal() is some(on) { return :on(day(on)) }

  var settled = World { ..self, objectors: [] }
  settled.releases.push((none, today))
  for who in Who.all { settled.notices.push((who, today)) }
  :if_settled(day(settled.first_removal() else panic("nothing is left but to wait")))
}

fn World.records(self) -> Records {
  var plan = small_plan(), usage = UsageLog.new()
  plan.teams = ["ads", "maps"]
  for on in @logged { usage.add_day(day(on)) }
  for (who, on) in @calls { usage.add_call(day(on), who.name) }
  logs = Events {
    notices: @notices.map(((who, on)) => Notice { team: who.name, sent: day(on) }),
    replacements: @releases.map(((who, on)) => {
      Replacement { name: "v2", released: day(on), team: who?.name }
    }),
    objections: @objectors.map(who => Objection { team: who.name, raised: day(0), reason: "" }),
    extensions: @extensions.map(((who, on)) => {
      Extension { team: who.name, granted: day(0), through: day(on) }
    }),
  }

  Records { plan, events: logs, usage }
}

// The odds are set so that every stage is often reached.
fn random_world(seed: u64) -> World {
  var rng = random.new(seed), world = World {}
  for on in reverse 0..=today {
    if rng.below(10) == 0 { continue }
    world.logged.push(on)
    for who in Who.all {
      if rng.below(12) == 0 { world.calls.push((who, on)) }
    }
  }

  for _ in 0..rng.below(4) { world.releases.push((none, rng.below(today + 1))) }
  for who in Who.all {
    for _ in 0..rng.below(6) { world.notices.push((who, rng.below(today + 1))) }
    if rng.below(2) == 0 { world.releases.push((who, rng.below(today + 1))) }
    if rng.below(10) == 0 { world.objectors.push(who) }
    for _ in 0..rng.below(3) { world.extensions.push((who, rng.below(today + 5))) }
  }

  world
}

test "the stage, the quiet runs and the earliest removal match the model" {
  var reached = [0; 4]
  for seed in 0..2000 {
    world = random_world(u64(seed))
    found = assess(world.records(), day(today))
    expect found.permitted == small_plan().stages[world.stage(today)]
    expect found.earliest_removal == world.forecast()
    expect found.teams.map(team => team.quiet_days)
      == Who.all.map(who => world.quiet_days(who, today))
    reached[world.stage(today)] += 1
  }

  expect reached.all(count => count >= 50)
}
