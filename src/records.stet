// All that's on record about one feature.
import time { Date, DayNumber }
import ./dates { is_by, unless_after }
import ./events { Events }
import ./plan { Name, Plan, Team }
import ./usage { UsageLog }

pub data Records { plan: Plan, events: Events, usage: UsageLog }

pub spec fn Records.names(self, team: Team) -> Bool {
  @plan.teams.has(team)
    or @usage.calls.has(team)
    or @events.notices.any(notice => notice.team == team)
    or @events.replacements.any(replacement => replacement.team == team)
    or @events.objections.any(objection => objection.team == team)
    or @events.extensions.any(extension => extension.team == team)
}

// Whether these are in order of name, with none listed twice.
pub spec fn is_in_name_order(teams: [Team]) -> Bool { teams.strictly_sorted((a, b) => a < b) }

// The consuming teams, including any former users, in order of name.
pub fn Records.teams(self) -> List<Team> {
  // No team that's named anywhere is overlooked.
  claim every team: Team { result.has(team) == @names(team) }
  claim is_in_name_order(result)

  named = @plan.teams
    + @usage.calls.keys()
    + @events.notices.map(notice => notice.team)
    + @events.replacements.filter_map(replacement => replacement.team)
    + @events.objections.map(objection => objection.team)
    + @events.extensions.map(extension => extension.team)
  Set.of(named).keys().sorted()
}

// A name that needs no notice or replacement. Its objections, extensions and calls still count.
pub data FormerUser { team: Team, last_call: Date }

pub spec fn Records.is_former(self, team: Team) -> Bool {
  cutoff = @plan.former_before else return false
  not @plan.teams.has(team)
    and every notice in @events.notices { notice.team != team }
    and every one in @events.objections { one.team != team or one.raised < cutoff }
    and every one in @events.extensions { one.team != team or one.granted < cutoff }
    and any day: DayNumber { @usage.called(team, day) }
    and every day: DayNumber { not @usage.called(team, day) or day < cutoff.day_number() }
}

// The team as a former user, if it is one.
pub fn Records.former_user(self, team: Team) -> FormerUser? {
  claim (result is not none) == @is_former(team)
  claim if result is some(user) {
    user.team == team and @usage.is_last_call(team, user.last_call)
  }

  cutoff = try @plan.former_before
  if @plan.teams.has(team) or @events.notices.any(notice => notice.team == team) { return none }
  last_call = try @usage.last_call(team)
  is_active = last_call >= cutoff
    or @events.objections.any(one => one.team == team and one.raised >= cutoff)
    or @events.extensions.any(one => one.team == team and one.granted >= cutoff)
  if is_active { none } else { FormerUser { team, last_call } }
}

// The former users, in order of name.
pub fn Records.former_users(self) -> List<FormerUser> {
  claim every team: Team { result.map(user => user.team).has(team) == @is_former(team) }
  claim is_in_name_order(result.map(user => user.team))
  claim every user in result { @usage.is_last_call(user.team, user.last_call) }

  @teams().filter_map(team => @former_user(team))
}

// All the other teams, in order of name.
pub fn Records.current_teams(self) -> List<Team> {
  claim every team: Team { result.has(team) == (@names(team) and not @is_former(team)) }
  claim is_in_name_order(result)

  @teams().filter(team => @former_user(team) is none)
}

// An outage's `stage` isn't the name of exactly one trial outage stage in the plan.
pub data UnknownStage { name: Text }

// Whether exactly one trial outage stage has this name.
pub spec fn Records.has_one_trial(self, name: Str) -> Bool {
  @plan.stages.count(stage => stage.kind == :trial_outage and stage.name == name) == 1
}

pub spec fn Records.knows_every_stage(self) -> Bool {
  every outage in @events.outages { @has_one_trial(outage.stage) }
}

// Refuses an outage that can't be matched with its stage. `assess` does this too.
pub fn Records.check_outages(self) fails UnknownStage {
  claim succeeds == @knows_every_stage()
  claim if fails UnknownStage { name } {
    not @has_one_trial(name) and any outage in @events.outages { outage.stage == name }
  }

  for outage in @events.outages {
    if @plan.stages.count(stage => outage.is_of(stage)) != 1 {
      fail UnknownStage { name: outage.stage }
    }
  }
}

// Where a date is in the records, so that a mistyped one can be found.
pub type Source =
  | former_before
  | usage
  | notice(Team)
  | replacement(Name)
  | objection(Team)
  | extension(Team)
  | outage(stage: Text)

// An entry, or the plan's `former_before`, is after today. That's refused, since a mistyped date
// could hide a call or an extension, or cost a team its notice. To look at a past day, use
// `Records.as_of`.
pub data FutureEntry { date: Date, source: Source }

// The same type, for an entry of any date. This name is the alias, since a caller that doesn't
// catch the refusal logs the declared one.
pub type Entry = FutureEntry

pub spec fn Records.has_entry(self, date: Date, source: Source) -> Bool {
  match source {
    :former_before => @plan.former_before == date
    :usage => @usage.is_logged(date.day_number())
    :notice(team) => any one in @events.notices { one.team == team and one.sent == date }
    :replacement(name) => any one in @events.replacements {
      one.name == name and (one.released == date or one.withdrawn == date)
    }
    :objection(team) => any one in @events.objections {
      one.team == team and (one.raised == date or one.resolved == date)
    }
    :extension(team) => any one in @events.extensions { one.team == team and one.granted == date }
    :outage(stage) => any one in @events.outages { one.stage == stage and one.held == date }
  }
}

// The last thing that's logged as having happened, or `former_before` if that's later. An
// extension's end doesn't count.
pub fn Records.latest_entry(self) -> Entry? {
  claim every day: Int {
    @ends_by(day) == (result is none or is_by(result?.date, day))
  }

  claim if result is some(entry) { @has_entry(entry.date, entry.source) }

  notices = @events.notices.map(one => Entry { date: one.sent, source: :notice(one.team) })
  replacements = @events.replacements.map(one => {
    Entry { date: one.withdrawn else one.released, source: :replacement(one.name) }
  })

  objections = @events.objections.map(one => {
    Entry { date: one.resolved else one.raised, source: :objection(one.team) }
  })

  extensions =
    @events.extensions.map(one => Entry { date: one.granted, source: :extension(one.team) })
  outages = @events.outages.map(one => Entry { date: one.held, source: :outage(one.stage) })
  days = @usage.logged.map(day => Entry { date: Date.from_day_number(day), source: :usage })
  var entries = notices + replacements + objections + extensions + outages + days
  if @plan.former_before is some(date) { entries.push(Entry { date, source: :former_before }) }

  entries.max_by(entry => entry.date)
}

// The latest entry, if it's after today. It's the one that a refusal or a rewound report names.
internal fn Records.future_entry(self, today: Date) -> FutureEntry? {
  claim (result is none) == @ends_by(today.day_number())
  claim if result is some(entry) {
    @has_entry(entry.date, entry.source)
      and @ends_by(entry.date.day_number())
      and not @ends_by(entry.date.day_number() - 1)
  }

  latest = try @latest_entry()
  if latest.date > today { latest } else { none }
}

// Whether all that's on record had happened, and any `former_before` had come, by the day with this
// number.
pub spec fn Records.ends_by(self, day: Int) -> Bool {
  @events.ends_by(day)
    and @usage.ends_by(day)
    and (@plan.former_before is none or is_by(@plan.former_before, day))
}

// The records as they stood at the end of a day, without anything that happened later.
pub fn Records.as_of(self, date: Date) -> Records {
  // **Rewinding** keeps the plan, but for a later `former_before`, and all that had happened by
  // then. It adds nothing.
  claim result.plan
    == if is_by(@plan.former_before, date.day_number()) {
      @plan
    } else {
      Plan { ..@plan, former_before: none }
    }

  claim result.events.is_rewound_from(@events, date)
  claim result.usage.is_rewound_from(@usage, date)

  // So `assess` never refuses the result on that day, unless an outage's stage was already wrong.
  claim result.ends_by(date.day_number())
  claim if @knows_every_stage() { result.knows_every_stage() }

  var plan = copy @plan
  plan.former_before = unless_after(plan.former_before, date)
  Records { plan, events: @events.as_of(date), usage: @usage.as_of(date) }
}
