// How the histories that `judge` builds bear out the rules on soaking.
part of outages

proof fn soaks_as_judged(earlier: [History], records: Records, today: Date, date: Date) {
  require are_true_of(earlier, records, today)

  claim soaked_before(records, earlier.size, today, date.day_number())
    == every history in earlier { not history.holds_back(date) }
}

proof fn counted_as_listed(
  listed: [OutageStanding],
  records: Records,
  at: Size,
  today: Date,
  day: Int,
) {
  require at < records.plan.stages.size
  require every one in listed { one.is_true_of(records, at, today) }
  require lists_all(listed, records.events, records.plan.stages[at])

  claim counted_by(records, at, today, day)
    == any one in listed { one.flaw is none and one.held.day_number() <= day }
}

// This is `counted_by`'s definition, in terms of `soaked_before`.
pub proof fn counted_by_an_entry(records: Records, at: Size, today: Date, day: Int) {
  require at < records.plan.stages.size

  claim counted_by(records, at, today, day) == any outage in records.events.outages {
    is_entry_for(outage, records.plan.stages[at])
      and outage.held.day_number() <= day
      and is_sound(records, records.plan.stages[at], today, outage.held.day_number())
      and soaked_before(records, at, today, outage.held.day_number())
  }
}

// What holds of one list that has the outages of all the histories.
pub proof fn all_are_listed(
  listed: [OutageStanding],
  histories: [History],
  records: Records,
  today: Date,
) {
  require histories.size == records.plan.stages.size, are_true_of(histories, records, today)
  require records.knows_every_stage()
  require every one: OutageStanding {
    listed.has(one) == any history in histories { history.outages.has(one) }
  }

  claim every one in listed {
    any at in 0..records.plan.stages.size { one.is_true_of(records, at, today) }
  }

  claim every outage in records.events.outages {
    any one in listed { one.stage.name == outage.stage and one.held == outage.held }
  } by {
    if records.plan.stages.find_where(stage => is_entry_for(outage, stage)) is some(at) {
      prove histories[at].is_true_of(records, at, today)
      if histories[at].outages.first_where(one => one.held == outage.held) is some(one) {
        prove listed.has(one)
      }
    }
  }

  claim every at, stage in records.plan.stages {
    if stage.soak_days is some(days) and counted_by(records, at, today, today.day_number() - days) {
      any one in listed {
        one.stage == stage
          and one.flaw is none
          and one.held.day_number() + days <= today.day_number()
      }
    }
  }
}
