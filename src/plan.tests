const announcement = `{"name": "announced", "kind": "announcement", "notice_days": 0}`
const warning = `{"name": "warnings", "kind": "warning", "notice_days": 30}`
const outage = `{"name": "brownout", "kind": "trial_outage", "notice_days": 30, "quiet_days": 2}`
const removal = `{"name": "gone", "kind": "removal", "notice_days": 90, "quiet_days": 14}`

fn source_with(stages: [Str]) -> Text {
  `{"feature": "search-v1", "stages": [` + stages.join(",") + "]}"
}

fn complaint(source: Str) -> Text {
  _ = parse(source) catch e { return "{e}" }
  "accepted"
}

test "a plan is read with its stages in order" {
  plan = parse(source_with([announcement, warning, outage, outage, removal]))
  expect plan.stages.map(stage => stage.notice_days) == [0, 30, 30, 30, 90]
  expect plan.removal() == Stage { name: "gone", kind: :removal, notice_days: 90, quiet_days: 14 }
  expect parse(source_with([announcement, removal])).stages.size == 2
}

test "a plan runs from one announcement to one removal" {
  source = each(
    source_with([]),
    source_with([removal]),
    source_with([outage, removal]),
    source_with([announcement, outage]),
    source_with([announcement, announcement, removal]),
    source_with([announcement, removal, removal]),
  )
  expect complaint(source).contains("must begin with the only announcement")
}

test "a stage can't ask less than an earlier one" {
  source = each(
    source_with([announcement, outage.replace("2}", "0}"), warning, removal]),
    source_with([announcement, outage, removal.replace("90", "29")]),
    source_with([announcement, outage, removal.replace("14", "1")]),
  )
  expect complaint(source).contains("than an earlier one")
}

test "a stage's own numbers have to make sense" {
  expect complaint(source_with([announcement.replace("0", "1"), removal])).contains("can't wait")
  expect complaint(source_with([announcement, removal.replace("14", "0")])).contains("at least 1")
  expect parse(source_with([announcement, removal.replace("90", "-1")])) fails json.Error {
    path: "stages[1].notice_days",
    ..,
  }
}

test "only a trial outage can have soak_days, of at least 1" {
  soaking = `"soak_days": 1, "kind"`
  other = outage.replace("brownout", "blackout")
  plan = parse(source_with([announcement, outage.replace(`"kind"`, soaking), other, removal]))
  expect plan.stages.map(stage => stage.soak_days) == [none, 1, none, none]

  unsoaked = outage.replace(`"kind"`, soaking.replace("1", each("0", "-1")))
  expect parse(source_with([announcement, unsoaked, removal])) fails json.Error {
    path: "stages[1].soak_days",
    ..,
  }

  kind = `"kind": "` + each("announcement", "warning", "removal")
  source = source_with([announcement, warning, removal]).replace(kind, `"soak_days": 1, ` + kind)
  expect complaint(source).contains("only a trial outage can have soak_days")
}

fn required(stage: Str) -> Text { stage.replace(`"kind"`, `"soak_days": 1, "kind"`) }

test "a required stage can't share its name with another trial outage" {
  other = required(outage.replace("brownout", "blackout"))
  (first, last) = each(
    (required(outage), copy outage),
    (copy outage, required(outage)),
    (required(outage), required(outage)),
  )
  byte_order_mark = each("", "\u{feff}")
  expect complaint(byte_order_mark + source_with([announcement, other, first, last, removal]))
    == `"stages": the required stage brownout shares its name with another trial outage`
  expect complaint(source_with([announcement, first, other, last, removal])).contains("brownout")
}

test "any other stages can share a name" {
  other = outage.replace("brownout", "blackout")
  source = source_with([announcement, warning, required(outage), other, other, removal])
  expect complaint(source.replace(each("announced", "warnings", "gone"), "brownout")) == "accepted"
}

test "a misspelled field and a padded name are refused" {
  misspelled = outage.replace("quiet_days", "quiet")
  expect complaint(source_with([announcement, misspelled, removal])).contains("quiet")
  padded = removal.replace("gone", each("gone ", ""))
  expect complaint(source_with([announcement, padded])).contains("can't be blank")
}

test "a team has gone quiet after removal's run, unless the plan says otherwise" {
  source = source_with([announcement, removal])
  expect parse(source).quiet_spell() == 14
  expect parse(source.replace(`"stages"`, `"gone_quiet_days": 5, "stages"`)).quiet_spell() == 5
  expect complaint(source.replace(`"stages"`, `"gone_quiet_days": 0, "stages"`)).contains("least 1")
}

test "a name can't be padded with, or made of, a space from outside ASCII" {
  space = each("\u{a0}", "\u{2003}", "\u{3000}")
  with_team = source_with([announcement, removal]).replace(`"stages"`, `"teams": ["?"], "stages"`)
  name = each("ads{space}", "{space}ads", "{space}")
  expect complaint(with_team.replace("?", name)).contains("can't be blank")
  expect parse(with_team.replace("?", "ads{space}eu")).teams == ["ads{space}eu"]
}

test "former_before is optional, and has to be a date" {
  source = source_with([announcement, removal])
  dated = source.replace(`"stages"`, `"former_before": "2026-01-01", "stages"`)
  expect parse(source).former_before is none
  expect parse(dated).former_before == Date.of(2026, 1, 1)
  expect parse(dated.replace("01-01", "02-30")) fails json.Error { path: "former_before", .. }
}
