import ./events { Extension, Notice, Objection, Outage, Replacement }
import ./helpers { ads_records, day, legacy_records, warnings }

test "every team that's named anywhere is listed once, in order" {
  var records = ads_records("x")
  records.plan.teams = ["planned", "ads"]
  records.usage.add_call(day(0), "caller")
  records.events.notices.push(Notice { team: "told", sent: day(0) })
  records.events.replacements[0].team = "served"
  records.events.objections.push(Objection { team: "objector", raised: day(0), reason: "" })
  records.events.extensions.push(Extension { team: "extended", granted: day(0), through: day(1) })
  expect records.teams() == ["ads", "caller", "extended", "objector", "planned", "served", "told"]
}

test "a former user's last call was before the plan's date" {
  var records = legacy_records("x....", 2)
  records.usage.add_call(day(0), "legacy")
  expect records.former_user("legacy") == FormerUser { team: "legacy", last_call: day(2) }

  records.plan.former_before = each(day(2), day(1), none)
  expect records.former_user("legacy") is none
}

test "a name that was told, is in the plan or has never called isn't a former user" {
  var records = legacy_records("x....", 2)
  records.plan.teams = ["legacy"]
  records.events.objections.push(Objection { team: "objector", raised: day(0), reason: "" })
  expect records.former_user(each("ads", "legacy", "objector", "unknown")) is none
}

table Addition  | source: Source {
  call          | :usage
  quiet_day     | :usage
  notice        | :notice("maps")
  release       | :replacement("v3")
  withdrawal    | :replacement("v2")
  objection     | :objection("maps")
  resolution    | :objection("ads")
  extension     | :extension("ads")
  outage        | :outage("brownout")
  former_before | :former_before
}

// The same records, with one more thing that happened on day 5.
fn with_entry(take records: Records, addition: Addition) -> Records {
  edit logs = records.events
  match addition {
    :call => records.usage.add_call(day(5), "maps")
    :quiet_day => records.usage.add_day(day(5))
    :notice => logs.notices.push(Notice { team: "maps", sent: day(5) })
    :release => logs.replacements.push(Replacement { name: "v3", released: day(5) })
    :withdrawal => logs.replacements[0].withdrawn = day(5)
    :objection => logs.objections.push(Objection { team: "maps", raised: day(5), reason: "" })
    :resolution => logs.objections[0].resolved = day(5)
    :extension => logs.extensions.push(Extension { team: "ads", granted: day(5), through: day(9) })
    :outage => logs.outages.push(Outage { stage: "brownout", held: day(5) })
    :former_before => records.plan.former_before = day(5)
  }

  records
}

test "each kind of entry has a date, and isn't there on the day before" {
  var before = ads_records("x.")
  before.events.objections.push(Objection { team: "ads", raised: day(0), reason: "" })
  addition = each(Addition.all)
  after = with_entry(before, addition)
  expect before.latest_entry() == Entry { date: day(1), source: :usage }
  expect after.latest_entry() == Entry { date: day(5), source: addition.source }
  expect after.as_of(day(4)) == before
  expect after.as_of(day(5)) == after
}

test "an outage has to name a trial outage stage" {
  var records = ads_records("x")
  records.events.outages = [Outage { stage: "brownout", held: day(0) }]
  records.check_outages()

  name: Text = each("warnings", "removed", "Brownout", "brownout ", "")
  records.events.outages.push(Outage { stage: name, held: day(0) })
  expect records.check_outages() fails UnknownStage { name }
}

test "an outage's stage can share its name, but not with another trial outage" {
  var records = ads_records("x")
  records.events.outages = [Outage { stage: "brownout", held: day(0) }]
  records.plan.stages[warnings].name = "brownout"
  records.check_outages()
  records.plan.stages[warnings].kind = :trial_outage
  expect records.check_outages() fails UnknownStage { name: "brownout" }
}
