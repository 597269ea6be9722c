import ./events { Events, Extension, Notice, Objection, Outage }
import ./helpers { ads_records, brownout, day, legacy_records, quiet_brownout_records, removal }

fn stage_on(records: Records, today: Int) -> Text {
  assess(records.as_of(day(today)), day(today)).permitted.name
}

test "a feature moves through its stages as the notice runs" {
  records = ads_records("x.........")
  expect [0, 1, 2, 3, 4, 7, 8].map(today => stage_on(records, today))
    == ["announced", "announced", "warnings", "warnings", "brownout", "brownout", "removed"]
}

test "the slowest team's clock decides" {
  var records = ads_records("x.........")
  records.usage.add_call(day(1), "maps")
  expect stage_on(records, 9) == "announced"
  records.events.notices.push(Notice { team: "maps", sent: day(6) })
  expect stage_on(records, 9) == "warnings"
  expect assess(records, day(9)).holdouts == ["maps"]
}

test "an extension holds the feature open, even for a team that has never called" {
  var records = ads_records("x..........")
  records.events.notices.push(Notice { team: "maps", sent: day(0) })
  records.events.extensions.push(Extension { team: "maps", granted: day(1), through: day(9) })
  expect stage_on(records, 9) == "brownout"
  expect stage_on(records, 10) == "removed"
}

test "a gap in the log holds removal back, and no team is blamed" {
  standing = assess(ads_records("x......?.."), day(10))
  expect standing.permitted.name == "brownout"
  expect standing.stages[removal].blockers
    == [Blocker { team: none, reason: :log_gap(2), days_left: 1 }]
  expect standing.holdouts == []
}

test "a feature with no teams still needs its quiet days in the log" {
  expect stage_on(Records { ..ads_records(""), events: Events {} }, 3) == "warnings"
  expect stage_on(Records { ..ads_records("??."), events: Events {} }, 3) == "brownout"
  expect stage_on(Records { ..ads_records("..."), events: Events {} }, 3) == "removed"
}

test "a team that returns takes removal away again, and keeps its clock" {
  records = ads_records("x........x.")
  expect stage_on(records, 8) == "removed"
  standing = assess(records, day(11))
  expect standing.permitted.name == "brownout"
  expect standing.teams[0].clock_start == day(0)
  expect standing.teams[0].returns == [Return { date: day(9), quiet_days: 8 }]
}

test "an entry that's dated after today is refused" {
  expect assess(ads_records("x........x"), day(8)) fails FutureEntry {
    date: day(9),
    source: :usage,
  }
}

fn removal_seen_from(records: Records, today: Int) -> Forecast {
  assess(records, day(today)).earliest_removal
}

test "the earliest removal waits for the notice, the last call and the last gap" {
  expect removal_seen_from(ads_records("x.."), 3) == :on(day(8))
  expect removal_seen_from(ads_records("x.......x."), 10) == :on(day(12))
  expect removal_seen_from(ads_records("x........?"), 10) == :on(day(13))
  expect removal_seen_from(ads_records("x........."), 10) == :on(day(10))
}

test "the date is conditional while somebody has to act" {
  var records = ads_records("x.........")
  records.events.objections.push(Objection { team: "ads", raised: day(1), reason: "too slow" })
  expect removal_seen_from(records, 10) == :if_settled(day(10))
  records.plan.teams.push("maps")
  expect removal_seen_from(records, 10) == :if_settled(day(18))
}

test "an extension to the calendar's last day leaves no date" {
  var records = ads_records("x.........")
  records.events.extensions.push(Extension { team: "ads", granted: day(1), through: day(30) })
  expect removal_seen_from(records, 10) == :on(day(31))
  records.events.extensions[0].through = Date.of(9999, 12, 31) else panic("that's a date")
  expect removal_seen_from(records, 10) == :past_calendar
}

test "a required outage holds removal back until it has been held and has soaked" {
  var records = quiet_brownout_records("x............", soak_days: 5)
  expect stage_on(records, 13) == "brownout"
  expect removal_seen_from(records, 13) == :if_held(day(18))
  expect assess(records, day(13)).holdouts == []

  records.events.outages = [8, 6].map(on => Outage { stage: "brownout", held: day(on) })
  expect [10, 11].map(today => stage_on(records, today)) == ["brownout", "removed"]
  expect removal_seen_from(records.as_of(day(9)), 9) == :on(day(11))
}

test "the date allows for settling an objection to an outage that was held today" {
  var records = quiet_brownout_records("x.........x", soak_days: 20)
  records.events.objections.push(Objection { team: "ads", raised: day(1), reason: "too slow" })
  expect removal_seen_from(records, 10) == :if_held(day(33))

  // Today's call puts a new outage off until day 13, but this one can still count.
  records.events.outages.push(Outage { stage: "brownout", held: day(10) })
  expect assess(records, day(10)).stages[removal].blockers[0]
    == Blocker { team: none, reason: :outage_owed("brownout", day(13)), days_left: 20 }
  expect removal_seen_from(records, 10) == :if_held(day(30))
  records.events.objections[0].resolved = day(10)
  expect removal_seen_from(records, 10) == :on(day(30))
}

test "soaks that add up to more than an Int holds leave no date" {
  var records = quiet_brownout_records("x.........", soak_days: 1 << 56)
  for number in 0..200 {
    another = Stage { ..records.plan.stages[brownout], name: "brownout {number}" }
    records.plan.stages.insert(brownout, another)
  }

  expect removal_seen_from(records, 10) == :past_calendar
}

test "a former user needs no notice or replacement, until it calls again" {
  var records = legacy_records("x.........", -30)
  records.events.replacements[0].team = "ads"
  expect [1, 2, 4, 8].map(today => stage_on(records, today))
    == ["announced", "warnings", "brownout", "removed"]
  expect removal_seen_from(records.as_of(day(3)), 3) == :on(day(8))

  records.usage.add_call(day(5), "legacy")
  expect [4, 5, 10].map(today => stage_on(records, today)) == ["brownout", "announced", "announced"]
}

test "a former user's objection still holds off outages, and asks for no notice" {
  var records = legacy_records("x.........", -30)
  records.events.objections.push(Objection {
    team: "legacy",
    raised: day(-30),
    reason: "yearly job",
  })

  expect stage_on(records, 10) == "warnings"
  expect assess(records, day(10)).holdouts == ["legacy"]
  expect removal_seen_from(records, 10) == :if_settled(day(10))
  records.events.objections[0].resolved = day(10)
  expect stage_on(records, 10) == "removed"
}

test "a former user's extension still holds off removal" {
  var records = legacy_records("x.........", -30)
  records.events.extensions.push(Extension { team: "legacy", granted: day(-30), through: day(9) })
  expect [9, 10].map(today => stage_on(records, today)) == ["brownout", "removed"]
}

test "a recent extension earns a name its notice, even once it has expired" {
  var records = legacy_records("x.........", -30)
  records.events.extensions.push(Extension { team: "legacy", granted: day(5), through: day(6) })
  expect [4, 5, 10].map(today => stage_on(records, today)) == ["brownout", "announced", "announced"]
}

test "a recent former_before doesn't cut the quiet days short" {
  var records = legacy_records("x.........", 9)
  records.plan.former_before = day(10)
  expect assess(records, day(10)).stages[removal].blockers
    == [Blocker { team: "legacy", reason: :recent_call(day(9)), days_left: 3 }]
  expect removal_seen_from(records, 10) == :on(day(13))
}

test "a future former_before is refused, and rewinding gives every name its notice" {
  var records = legacy_records("x.........", 9)
  date = day(each(11, 100_000))
  records.plan.former_before = date
  expect assess(records, day(10)) fails FutureEntry { date, source: :former_before }
  expect assess(records.as_of(day(10)), day(10)).stages[removal].blockers == [
    Blocker { team: "legacy", reason: :not_told, days_left: 8 },
    Blocker { team: "legacy", reason: :recent_call(day(9)), days_left: 3 },
  ]
}
