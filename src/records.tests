import ./events { Extension, Notice, Objection }
import ./helpers { ads_records, day }

test "every team that's named anywhere is listed once, in order" {
  var records = ads_records("x")
  records.plan.teams = ["planned", "ads"]
  records.usage.add_call(day(0), "caller")
  records.events.notices.push(Notice { team: "told", sent: day(0) })
  records.events.replacements[0].team = "served"
  records.events.objections.push(Objection { team: "objector", raised: day(0), reason: "" })
  records.events.extensions.push(Extension { team: "extended", granted: day(0), through: day(1) })
  expect records.teams() == ["ads", "caller", "extended", "objector", "planned", "served", "told"]
}
