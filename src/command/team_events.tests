// How replacements and objections bear on the report.
import server/scenarios { CommandResult }
import ../events { Objection, Replacement }
import ../helpers { section }
import ./files { date, example, example_report }

with scenarios

test "a withdrawal with another release date withdraws nothing else" {
  on = date("2027-01-02")
  withdrawn = Replacement { name: "search-v2", released: on, withdrawn: on }
  expect example.with_events(logs => logs.replacements.push(withdrawn)).run()
    == CommandResult { stdout: example_report }
}

test "each of a team's open objections has a line, in the order in which they're listed" {
  slow = Objection { team: "ads", raised: date("2027-01-04"), reason: "too slow" }
  paging = Objection { team: "ads", raised: date("2027-01-02"), reason: "no paging" }
  printed = example.with_events(logs => logs.objections.extend([slow, paging])).report()
  expect printed.contains("Permitted stage: warnings (2 of 5)\n")
  expect printed.contains("Held open by: ads, maps, payroll\n")

  blockers = section(printed, each("Blocking one-hour outage:", "Blocking removal:"))
  expect blockers.filter(line => line.contains("objected")) == [
    "ads needs action objected on 2027-01-04: too slow",
    "ads needs action objected on 2027-01-02: no paging",
  ]
}
