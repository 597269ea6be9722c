// The library's entry point: `assess` folds a feature's records into its standing on one day.
part proofs/standing

import time { Date, DayNumber }
import ./blockers { Blocker, clear_within, lapse_within }
import ./dates { is_by }
import ./outages { History, OutageStanding }
import ./plan { Name, Stage, Team }
import ./records { FormerUser, FutureEntry, Records, UnknownStage, is_in_name_order }
import ./rules { is_owed, permits, would_permit }
import ./usage { Gap, Return }

pub data Standing {
  feature: Name,
  today: Date,
  permitted: Stage,  // The furthest stage that nothing holds back.
  earliest_removal: Forecast,
  holdouts: List<Team>,  // The teams that hold removal back, in order of name.
  stages: List<StageStanding>,
  teams: List<TeamStanding>,
  former_users: List<FormerUser> = [],  // In order of name. They aren't in `teams`.
  outages: List<OutageStanding> = [],   // By date, and then in the plan's order.
  log_start: Date? = none,              // The usage log's first day, unless it's empty.
  log_gaps: List<Gap> = [],             // From then through yesterday, oldest first.
}

// When removal could come, if nobody calls again and every day from today on gets logged.
pub type Forecast =
  | on(Date)          // Waiting is enough.
  | if_settled(Date)  // Only if all that needs action, such as an objection, is settled today.
  | if_held(Date)     // Only if, as well, each owed outage is held when it's first permitted.
  | past_calendar     // After 9999-12-31, as with an extension that's meant to last forever.

// Whether it has a date, of any kind, that's no later than the day with this number.
pub spec fn Forecast.is_by(self, day: Int) -> Bool {
  match self {
    :on(date) | :if_settled(date) | :if_held(date) => date.day_number() <= day
    :past_calendar => false
  }
}

pub data StageStanding { stage: Stage, blockers: List<Blocker> }

pub data TeamStanding {
  team: Team,
  told: Date?,
  replacement: Date?,
  clock_start: Date?,
  last_call: Date?,
  quiet_days: Size,
  returns: List<Return>,
}

pub fn assess(records: Records, today: Date) -> Standing {
  spec now = today.day_number()
  spec last = records.plan.stages.size - 1

  claim never panics

  // **Refusals.** An entry after today is refused, and the last one is named. So is an outage of an
  // unknown stage, with that name. Nothing else is.
  claim succeeds == (records.ends_by(now) and records.knows_every_stage())
  claim if not records.ends_by(now) { fails FutureEntry(_) }
  claim if fails FutureEntry { date, source } {
    records.has_entry(date, source)
      and records.ends_by(date.day_number())
      and not records.ends_by(date.day_number() - 1)
  }

  claim if fails UnknownStage { name } {
    not records.has_one_trial(name)
      and any outage in records.events.outages { outage.stage == name }
  }

  claim if succeeds {
    result.feature == records.plan.feature and result.today == today
  }

  // **The stage permitted** is the last one that the rules allow.
  claim if succeeds {
    any at in 0..records.plan.stages.size {
      result.permitted == records.plan.stages[at]
        and permits(records, at, today, now)
        and every later in at + 1..records.plan.stages.size {
          not permits(records, later, today, now)
        }
    }
  }

  // **The blockers** of each stage in the plan are all that hold it back, and nothing else.
  claim if succeeds {
    result.stages.map(one => one.stage) == records.plan.stages and every at, one in result.stages {
      every blocker: Blocker {
        one.blockers.has(blocker) == blocker.blocks(records, at, today)
      }
    }
  }

  // The stages with no blockers come first, so counting them gives the permitted stage's number.
  claim if succeeds {
    reached = result.stages.count(one => one.blockers.is_empty())
    reached > 0
      and result.permitted == result.stages[reached - 1].stage
      and every at, one in result.stages {
        one.blockers.is_empty() == (at < reached)
          and permits(records, at, today, now) == (at < reached)
      }
  }

  // **The holdouts** are exactly the teams that the rules say hold removal back.
  claim if succeeds {
    every team: Team {
      result.holdouts.has(team)
        == (records.names(team)
          and not rules.team_allows(records, records.plan.removal(), team, now))
    }
  }

  claim if succeeds { is_in_name_order(result.holdouts) }

  // **The table of teams** has one row for each team but the former users, and every row is true.
  claim if succeeds {
    result.teams.map(row => row.team) == records.current_teams()
      and every row in result.teams { row.is_true_of(records, today) }
  }

  // **The former users** are each listed once, with the date of the last call.
  claim if succeeds { result.former_users == records.former_users() }

  // **The outages** that are listed are those on record, each with the right verdict and callers.
  claim if succeeds {
    every one in result.outages {
      any at in 0..records.plan.stages.size { one.is_true_of(records, at, today) }
    }
  }

  claim if succeeds {
    every outage in records.events.outages {
      any one in result.outages { one.stage.name == outage.stage and one.held == outage.held }
    }
  }

  // **The log's gaps** are every day that's missing from its first through yesterday, and no other.
  claim if succeeds {
    records.usage.is_first_day(result.log_start) and records.usage.has_gaps(now, result.log_gaps)
  }

  // **The earliest removal date** is the first day that the rules allow.
  claim if succeeds {
    every day: DayNumber {
      if day >= now {
        permits(records, last, today, day)
          == (result.earliest_removal is :on(first) and first.day_number() <= day)
      }
    }
  }

  // **The conditional date** is the first day that they'd allow if all were settled today, and each
  // owed outage held when first permitted. No date is in the past.
  claim if succeeds {
    every day: DayNumber {
      result.earliest_removal.is_by(day) == (day >= now and would_permit(records, last, today, day))
    }
  }

  // The date says that it depends on an outage exactly when one is owed.
  claim if succeeds and result.earliest_removal != :past_calendar {
    (result.earliest_removal is :if_held(_)) == any at in 0..last { is_owed(records, at, today) }
  }

  // The harms that must never happen, stated on the logs themselves.
  claim if succeeds and result.permitted.kind == :removal {
    every extension in records.events.extensions { extension.through < today }
  }

  claim if succeeds and result.permitted.kind is :trial_outage | :removal {
    every objection in records.events.objections { is_by(objection.resolved, now) }
  }

  // Nobody is cut off on the word of a log that doesn't say who called yesterday.
  claim if succeeds and result.permitted.kind is :trial_outage | :removal {
    records.usage.is_logged(now - 1)
  }

  claim if succeeds {
    every day in now - result.permitted.quiet_days..now { records.usage.is_logged(day) }
  }

  // Nobody has called during removal's quiet days, not even a former user.
  claim if succeeds and result.permitted.kind == :removal {
    every team: Team {
      every day: DayNumber {
        if records.usage.called(team, day) { day < now - result.permitted.quiet_days }
      }
    }
  }

  // A team gets its notice if we've told it or planned for it, if it has lately called, objected or
  // been granted an extension, or if it has never called.
  claim if succeeds and result.permitted.kind != :announcement {
    every team: Team {
      if is_owed_notice(records, team) {
        records.events.was_told_by(team, now - result.permitted.notice_days)
          and records.events.had_replacement_by(team, now - result.permitted.notice_days)
      }
    }
  }

  // Whatever the plan says, a name that's calling today isn't taken to have left.
  claim if succeeds {
    every user in result.former_users { not records.usage.called(user.team, now) }
  }

  // Nobody that has called drops out of the standing unseen, or is in it twice.
  claim if succeeds {
    every team: Team {
      every day: DayNumber {
        if records.usage.called(team, day) {
          result.teams.map(row => row.team).has(team)
            != result.former_users.map(user => user.team).has(team)
        }
      }
    }
  }

  // No stage is reached by skipping a required outage, or by cutting its soak short.
  claim if succeeds {
    every later, one in result.stages {
      every stage in records.plan.stages[..later] {
        if one.blockers.is_empty() and stage.soak_days is some(days) {
          any row in result.outages {
            row.stage == stage and row.flaw is none and row.held.day_number() + days <= now
          }
        }
      }
    }
  }

  // An outage doesn't count if it could have taken a team by surprise, or the log can't show whom
  // it hit and who was still calling before it.
  claim if succeeds {
    every row in result.outages {
      held = row.held.day_number()
      if row.flaw is none {
        every team: Team {
          if is_owed_notice(records, team) {
            records.events.was_told_by(team, held - row.stage.notice_days)
              and records.events.had_replacement_by(team, held - row.stage.notice_days)
          }
        }
          and (held == now or records.usage.is_logged(held))
          and records.usage.is_logged(held - 1)
          and every day in held - row.stage.quiet_days..held { records.usage.is_logged(day) }
      }
    }
  }

  if records.future_entry(today) is some(entry) { fail entry }
  records.check_outages()

  histories = outages.judge(records, today)
  stages = stage_standings(records, histories, today)
  prove stages[0].blockers.is_empty()
  furthest = stages.find_last_where(one => one.blockers.is_empty())
    else panic("nothing holds an announcement back")

  prove every at in 0..furthest { stages[at].blockers.is_empty() } by {
    rules.stages_come_in_order(records, today, at, furthest)
  }

  prove stages.count(one => one.blockers.is_empty()) == furthest + 1 by {
    count_join(stages[..furthest + 1], stages[furthest + 1..], one => one.blockers.is_empty())
  }

  // Whoever has an extension or an objection is one of the teams that were asked.
  prove every extension in records.events.extensions { records.names(extension.team) }
  prove every objection in records.events.objections { records.names(objection.team) }

  held = outages.by_date(histories)
  proof outages.all_are_listed(held, histories, records, today)

  teams = records.teams()
  removal = records.plan.removal()
  Standing {
    feature: records.plan.feature,
    today,
    permitted: records.plan.stages[furthest],
    earliest_removal: forecast(stages[stages.size - 1].blockers, today),
    holdouts: teams.filter(team => not blockers.of_team(records, removal, team, today).is_empty()),
    stages,
    teams: records.current_teams().map(team => team_standing(records, team, today)),
    former_users: records.former_users(),
    outages: held,
    log_start: records.usage.first_day(),
    log_gaps: records.usage.gaps(today),
  }
}

// Who must never go without notice, put without the rule on former users.
spec fn is_owed_notice(records: Records, team: Team) -> Bool {
  records.plan.teams.has(team)
    or any notice in records.events.notices { notice.team == team }
    or any day: DayNumber { records.usage.called(team, day) and is_recent(records, day) }
    or any one in records.events.objections {
      one.team == team and is_recent(records, one.raised.day_number())
    }
    or any one in records.events.extensions {
      one.team == team and is_recent(records, one.granted.day_number())
    }
    or (records.names(team) and every day: DayNumber { not records.usage.called(team, day) })
}

spec fn is_recent(records: Records, day: Int) -> Bool {
  records.plan.former_before is none or is_by(records.plan.former_before, day)
}

fn stage_standings(records: Records, histories: [History], today: Date) -> List<StageStanding> {
  proved require records.events.ends_by(today.day_number())
  proved require histories.size == records.plan.stages.size
  proved require outages.are_true_of(histories, records, today)

  claim result.map(one => one.stage) == records.plan.stages
  claim every at, one in result { are_blockers_of(one.blockers, records, at, today) }

  var stages = List<StageStanding>(), unsoaked = List<Blocker>()
  for at, history in histories {
    // `unsoaked` has the blockers of just the required stages before this one.
    invariant stages.size == at and are_unsoaked_before(unsoaked, records, at, today)

    held_by = blockers.of_stage(records, history.stage, unsoaked, today)
    proof stage_is_held(held_by, unsoaked, records, at, today)
    more = blockers.for_outage(history, held_by, today)
    proof outage_holds(more, history, held_by, records, at, today)
    proof unsoaked_grows(unsoaked, more, records, at, today)
    unsoaked += more
    stages.push(StageStanding { stage: history.stage, blockers: held_by })
  }

  stages
}

fn forecast(held_by: [Blocker], today: Date) -> Forecast {
  claim every day: DayNumber {
    if day >= today.day_number() {
      lapse_within(held_by, day - today.day_number())
        == (result is :on(first) and first.day_number() <= day)
    }
  }

  claim every day: DayNumber {
    result.is_by(day)
      == (day >= today.day_number() and clear_within(held_by, day - today.day_number()))
  }

  claim if result != :past_calendar { (result is :if_held(_)) == owes_outage(held_by) }

  date = blockers.clear_on(held_by, today) else return :past_calendar
  if held_by.any(blocker => blocker.reason is :outage_owed(_, _)) { return :if_held(date) }
  if held_by.any(blocker => blocker.reason.needs_action()) { :if_settled(date) } else { :on(date) }
}

// Whether each date is the first on which the logs bear it out, and the calls are as logged.
pub spec fn TeamStanding.is_true_of(self, records: Records, today: Date) -> Bool {
  every day: Int {
    is_by(@told, day) == records.events.was_told_by(@team, day)
      and is_by(@replacement, day) == records.events.had_replacement_by(@team, day)
      and is_by(@clock_start, day) == (is_by(@told, day) and is_by(@replacement, day))
  }
    and records.usage.is_last_call(@team, @last_call)
    and (@quiet_days == 0 or records.usage.is_quiet_for(@team, today, @quiet_days))
    and not records.usage.is_quiet_for(@team, today, @quiet_days + 1)
    and records.usage.has_returns(@team, records.plan.quiet_spell(), @returns)
}

fn team_standing(records: Records, team: Team, today: Date) -> TeamStanding {
  claim result.team == team and result.is_true_of(records, today)

  TeamStanding {
    team,
    told: records.events.told_on(team),
    replacement: records.events.replacement_on(team),
    clock_start: records.events.clock_start(team),
    last_call: records.usage.last_call(team),
    quiet_days: records.usage.quiet_run(team, today),
    returns: records.usage.returns(team, records.plan.quiet_spell()),
  }
}
