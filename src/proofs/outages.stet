// What `judge` knows as it goes, and how its histories bear out the rules on soaking.
part of outages

spec fn are_teams_of(teams: [Team], records: Records) -> Bool {
  every team: Team { teams.has(team) == records.names(team) }
}

// Whether these are the clocks of all the teams but the former users.
spec fn are_clocks_of(clocks: [Clock], records: Records) -> Bool {
  every clock in clocks {
    records.names(clock.team) and not records.is_former(clock.team)
  }
    and every team: Team {
      not records.names(team)
        or records.is_former(team)
        or any clock in clocks { clock.team == team }
    }
    and every clock in clocks {
      every day: Int {
        is_by(clock.start, day)
          == (records.events.was_told_by(clock.team, day)
            and records.events.had_replacement_by(clock.team, day))
      }
    }
}

spec fn StageJudge.matches_records(self) -> Bool {
  are_teams_of(@teams, @records)
    and are_clocks_of(@clocks, @records)
    and @records.plan.stages.get(@at) == @stage
    and @earlier.size == @at
    and are_true_of(@earlier, @records, @today)
}

proof fn soaks_as_judged(earlier: [History], records: Records, today: Date, date: Date) {
  require are_true_of(earlier, records, today)

  claim soaked_before(records, earlier.size, today, date.day_number())
    == every history in earlier { not history.holds_back(date) }
}

proof fn counted_as_listed(
  listed: [OutageStanding],
  records: Records,
  at: Size,
  today: Date,
  day: Int,
) {
  require at < records.plan.stages.size
  require every one in listed { one.is_true_of(records, at, today) }
  require lists_all(listed, records.events, records.plan.stages[at])

  claim counted_by(records, at, today, day)
    == any one in listed { one.flaw is none and one.held.day_number() <= day }
}

// This is `counted_by`'s definition, in terms of `soaked_before`.
pub proof fn counted_by_an_entry(records: Records, at: Size, today: Date, day: Int) {
  require at < records.plan.stages.size

  claim counted_by(records, at, today, day) == any outage in records.events.outages {
    is_entry_for(outage, records.plan.stages[at])
      and outage.held.day_number() <= day
      and is_sound(records, records.plan.stages[at], today, outage.held.day_number())
      and soaked_before(records, at, today, outage.held.day_number())
  }
}

// What holds of one list that has the outages of all the histories.
pub proof fn all_are_listed(
  listed: [OutageStanding],
  histories: [History],
  records: Records,
  today: Date,
) {
  require histories.size == records.plan.stages.size, are_true_of(histories, records, today)
  require records.knows_every_stage()
  require every one: OutageStanding {
    listed.has(one) == any history in histories { history.outages.has(one) }
  }

  claim every one in listed {
    any at in 0..records.plan.stages.size { one.is_true_of(records, at, today) }
  }

  claim every outage in records.events.outages {
    any one in listed { one.stage.name == outage.stage and one.held == outage.held }
  } by {
    if records.plan.stages.find_where(stage => is_entry_for(outage, stage)) is some(at) {
      prove histories[at].is_true_of(records, at, today)
      if histories[at].outages.first_where(one => one.held == outage.held) is some(one) {
        prove listed.has(one)
      }
    }
  }

  claim every at, stage in records.plan.stages {
    if stage.soak_days is some(days) and counted_by(records, at, today, today.day_number() - days) {
      any one in listed {
        one.stage == stage
          and one.flaw is none
          and one.held.day_number() + days <= today.day_number()
      }
    }
  }
}
