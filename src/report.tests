import ./events { Extension, Objection }
import ./helpers { ads_records, day }
import ./records { Records }
import ./standing { assess }

fn report_on(records: Records, today: Int) -> Text { text(assess(records, day(today))) }

test "a feature that may be removed has no blockers to list" {
  expect report_on(ads_records("x......."), 8) == """
    Feature:           search-v1
    Today:             2027-01-09
    Permitted stage:   removed (4 of 4)
    Earliest removal:  today
    Held open by:      no team

    Team  Told        Replacement  Clock from  Last call   Quiet
    ads   2027-01-01  2027-01-01   2027-01-01  2027-01-01  7 days

    """
}

test "every kind of blocker is explained, for the next stage and for removal" {
  var records = ads_records("x...x?.")
  records.plan.teams = ["maps"]
  records.events.replacements[0].team = "ads"
  records.events.objections = [Objection { team: "ads", raised: day(1), reason: "too slow" }]
  records.events.extensions = [Extension { team: "ads", granted: day(1), through: day(20) }]
  expect report_on(records, 7) == """
    Feature:           search-v1
    Today:             2027-01-08
    Permitted stage:   announced (1 of 4)
    Earliest removal:  no date yet (2027-01-22 if all that needs action is settled today)
    Held open by:      ads, maps

    Blocking warnings:
      maps  needs action  hasn't been told
      maps  needs action  has no replacement

    Blocking removed:
      (usage log)  2 days left   2027-01-06 is missing
      ads          1 day left    notice has run since 2027-01-01
      ads          1 day left    called on 2027-01-05
      ads          needs action  objected on 2027-01-02: too slow
      ads          14 days left  has an extension through 2027-01-21
      maps         needs action  hasn't been told
      maps         needs action  has no replacement

    Team  Told        Replacement  Clock from  Last call   Quiet
    ads   2027-01-01  2027-01-01   2027-01-01  2027-01-05  1 day
    maps  -           -            -           -           1 day

    Returned after going quiet:
      ads  on 2027-01-05, after 3 days

    """
}

test "a firm date says what it assumes, and repeated returns are counted" {
  printed = report_on(ads_records("x...x....x"), 10)
  expect printed.contains("2027-01-14, if there are no more calls or gaps in the log\n")
  expect printed.contains("  ads  on 2027-01-10, after 4 days (2 returns in all)\n")
}

test "an objection's reason can't forge a line" {
  var records = ads_records("x")
  records.events.objections = [Objection { team: "ads", raised: day(0), reason: "a\nFeature: b" }]
  expect report_on(records, 1).lines().count(line => line.starts_with("Feature:")) == 1
}
