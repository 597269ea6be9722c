import ./events { Extension, Objection }
import ./helpers { ads_records, announcement, brownout, day, removal, warnings }

fn held_by_ads(records: Records, stage: Int, today: Int) -> List<(Reason, Int)> {
  of_team(records, records.plan.stages[stage], "ads", day(today))
    .map(blocker => (blocker.reason, blocker.days_left))
}

test "notice is served on the day when the whole period has passed" {
  expect held_by_ads(ads_records("x"), removal, 7) == [(:notice_running(day(0)), 1)]
  expect held_by_ads(ads_records("x"), removal, 8) == []
}

test "a team without a clock holds back all but the announcement" {
  records = Records { ..ads_records("x"), events: Events {} }
  expect held_by_ads(records, announcement, 100) == []
  expect held_by_ads(records, warnings, 100) == [(:not_told, 2), (:no_replacement, 2)]
}

test "a call holds back only the stages that need quiet" {
  records = ads_records("........x")
  expect held_by_ads(records, removal, 8) == [(:recent_call(day(8)), 4)]
  expect held_by_ads(records, removal, 11) == [(:recent_call(day(8)), 1)]
  expect held_by_ads(records, removal, 12) == []
  expect held_by_ads(records, brownout, 8) == []
}

test "an objection holds back outages and removal until it's resolved" {
  var records = ads_records("x")
  records.events.objections.push(Objection { team: "ads", raised: day(1), reason: "too slow" })
  expect held_by_ads(records, warnings, 900) == []
  expect held_by_ads(records, each(brownout, removal), 900) == [(:objection(day(1), "too slow"), 0)]
  records.events.objections[0].resolved = day(900)
  expect held_by_ads(records, removal, 900) == []
}

test "the longest extension holds back removal through its last day" {
  var records = ads_records("x")
  records.events.extensions = [
    Extension { team: "ads", granted: day(1), through: day(20) },
    Extension { team: "ads", granted: day(2), through: day(10) },
    Extension { team: "maps", granted: day(2), through: day(30) },
  ]
  expect held_by_ads(records, removal, 20) == [(:extension(day(20)), 1)]
  expect held_by_ads(records, removal, 21) == []
  expect held_by_ads(records, brownout, 20) == []
}
