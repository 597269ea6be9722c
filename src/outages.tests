import ./events { Notice, Objection, Outage, Replacement }
import ./helpers { ads_records, brownout, day, legacy_records, quiet_brownout_records }

// Judges one brownout, as seen from day 9.
fn judged(take records: Records, held: Int) -> OutageStanding {
  records.events.outages = [Outage { stage: "brownout", held: day(held) }]
  [only] = by_date(judge(records, day(9))) else panic("there's one outage")
  copy only
}

test "an outage counts from the day on which the notice is served" {
  expect judged(ads_records("x........"), 3).flaw == :no_notice("ads")
  expect judged(ads_records("x........"), 4).flaw is none
}

test "a new team or a withdrawn replacement undoes an outage" {
  var records = ads_records("x........")
  records.usage.add_call(day(8), "maps")
  records.usage.add_call(day(8), "billing")
  expect judged(records, 5).flaw == :no_notice("billing")

  records = ads_records("x........")
  records.events.replacements[0].withdrawn = day(8)
  records.events.replacements.push(Replacement { name: "v3", released: day(2) })
  expect judged(records, 5).flaw == :no_notice("ads")
  expect judged(records, 6).flaw is none
}

test "an objection spoils an outage from the day after it's raised until it's resolved" {
  var records = ads_records("x........")
  records.events.notices.push(Notice { team: "maps", sent: day(0) })
  records.events.objections = [
    Objection { team: "maps", raised: day(4), reason: "", resolved: day(8) },
    Objection { team: "ads", raised: day(5), reason: "", resolved: day(7) },
  ]
  expect [4, 5, 6, 7, 8].map(held => judged(records, held).flaw)
    == [none, :objection("maps"), :objection("ads"), :objection("maps"), none]
}

test "an outage needs its day, the day before and its quiet days in the log, but not today" {
  expect judged(ads_records("x....??.."), 6).flaw == :missing_day(day(6))
  expect judged(ads_records("x....?..."), 6).flaw == :missing_day(day(5))
  expect judged(ads_records("x...?..??"), 6).flaw is none
  expect judged(quiet_brownout_records("x...?...."), 6).flaw == :missing_day(day(4))
  expect judged(quiet_brownout_records("x..?....."), 6).flaw is none
  expect judged(quiet_brownout_records("x........"), 9).flaw is none
  expect judged(ads_records("x.......?"), 9).flaw == :missing_day(day(8))
}

test "a call spoils an outage only on one of its quiet days" {
  expect judged(quiet_brownout_records(each("x...x....", "x....x...")), 6).flaw == :not_quiet("ads")
  expect judged(ads_records("x...xx..."), 6).flaw is none

  hit = judged(quiet_brownout_records("x..x..xx."), 6)
  expect hit.flaw is none and hit.callers == ["ads"]
}

test "the first reason that applies is given" {
  var records = quiet_brownout_records("x...?x...")
  expect judged(records, 6).flaw == :missing_day(day(4))
  records.events.objections.push(Objection { team: "ads", raised: day(1), reason: "" })
  expect judged(records, 6).flaw == :objection("ads")
  records.plan.teams.push("maps")
  expect judged(records, 6).flaw == :no_notice("maps")
}

test "an outage counts only once each earlier required stage has soaked" {
  var records = ads_records("x...........")
  records.plan.stages[brownout].soak_days = 2
  blackout = Stage { ..records.plan.stages[brownout], name: "blackout", soak_days: 3 }
  records.plan.stages.insert(brownout + 1, blackout)
  last = Stage { ..records.plan.stages[brownout], name: "last", soak_days: none }
  records.plan.stages.insert(brownout + 2, last)

  // The brownout on day 3 is too early to count, and the one on day 5 is a repeat.
  records.events.outages = [5, 3, 4].map(on => Outage { stage: "brownout", held: day(on) })
    + [5, 6].map(on => Outage { stage: "blackout", held: day(on) })
    + [5, 8, 9].map(on => Outage { stage: "last", held: day(on) })
  histories = judge(records, day(12))
  expect histories.map(history => history.first_counted)
    == [none, none, day(4), day(6), day(9), none]
  expect histories[brownout + 1].outages.map(one => one.flaw) == [:not_soaked("brownout"), none]
  expect histories[brownout + 2].outages.map(one => one.flaw)
    == [:not_soaked("brownout"), :not_soaked("blackout"), none]
}

test "an outage counts without a former user's notice, until it calls again" {
  var records = legacy_records("x........", -30)
  records.events.replacements[0].team = "ads"
  expect judged(records, 4).flaw is none
  records.usage.add_call(day(8), "legacy")
  expect judged(records, 4).flaw == :no_notice("legacy")
}

test "a former user's calls and objections bear on an outage as any team's do" {
  var records = legacy_records("x........", 5)
  records.plan.stages[brownout].quiet_days = 2
  hit = judged(records, 5)
  expect hit.flaw is none and hit.callers == ["legacy"]
  expect judged(records, 7).flaw == :not_quiet("legacy")
  expect judged(records, 8).flaw is none
  records.events.objections.push(Objection { team: "legacy", raised: day(1), reason: "" })
  expect judged(records, 8).flaw == :objection("legacy")
}
