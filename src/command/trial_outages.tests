// Trial outages: how they're planned and recorded, which ones count, and how long they soak.
import server/scenarios { CommandResult }
import ../events { Objection }
import ../helpers { section }
import ./files {
  Files, date, example, example_report, hour, refusal, removal_if_held, replaced, whole_day,
}

with scenarios

fn required() -> Files { example.with_both_outages_required() }

fn both_held() -> Files {
  required().with_outage(hour, "2027-01-05").with_outage(whole_day, "2027-01-13")
}

// Nobody calls again, up to the day before the second outage has soaked.
fn both_held_then_quiet() -> Files { both_held().with_quiet_days("2027-01-07", "2027-02-02") }

fn outages_in(printed: Str) -> List<Text> { section(printed, "Trial outages held:") }

test "a plan with soak_days of 0, or on removal, is refused" {
  zero = replaced(example.plan, `"notice_days": 21`, `"notice_days": 21, "soak_days": 0`)
  expect Files { ..example, plan: zero }.run()
    == refusal(`plan: "stages[2].soak_days": must be at least 1`)

  on_removal = replaced(example.plan, `"notice_days": 45`, `"notice_days": 45, "soak_days": 7`)
  expect Files { ..example, plan: on_removal }.run()
    == refusal(`plan: "stages[4]": only a trial outage can have soak_days`)
}

test "a plan is refused if a required stage shares its name with another outage" {
  shared = replaced(replaced(example.plan, hour, "outage"), whole_day, "outage")
  expect Files { ..example, plan: shared }.report().contains("stage: outage (3 of 5)\n")

  notice = each(`"notice_days": 21`, `"notice_days": 30`)
  one_required = replaced(shared, notice, notice + `, "soak_days": 7`)
  expect Files { ..example, plan: one_required }.run() == refusal(
    `plan: "stages": the required stage outage shares its name with another trial outage`
  )
}

test "an outage of an unknown stage is refused by name, even when rewinding" {
  name = each("warnings", "one hour outage", "one-hour outage ")
  (today, rewind) = each(("2027-01-07", false), ("2027-01-04", true))
  expect example.with_outage(name, "2027-01-05").run(today, rewind)
    == refusal("events: \"{name}\" must name exactly one trial outage stage in the plan")
}

test "an outage of a stage that isn't required is listed, and changes nothing else" {
  held = """
    Trial outages held:
      2027-01-03  one-hour outage  doesn't count: payroll hadn't had its notice  no calls logged
    """
  expect example.with_outage(hour, "2027-01-03").run() == CommandResult {
    stdout: replaced(example_report, "The usage log", "{held}\n\nThe usage log"),
  }
}

test "required outages that haven't been held block removal" {
  printed = required().report()
  expect printed.contains(
    "one-hour outage (3 of 5)\n{removal_if_held("2027-02-04")}Held open by: ads, maps, payroll\n"
  )
  expect section(printed, "Blocking removal:") == [
    "(usage log) 2 days left 2026-12-29 is missing",
    "(trial outage) needs action one-hour outage can be held from 2027-01-07",
    "(trial outage) needs action one-day outage can be held from 2027-01-14",
    "ads 9 days left called on 2027-01-05",
    "maps 25 days left has an extension through 2027-01-31",
    "payroll 21 days left notice has run since 2026-12-14",
  ]
  expect not printed.contains("Trial outages held:")
}

test "an outage that's held today counts, and starts its soak" {
  printed = required().with_outage(hour, "2027-01-07").report()
  expect printed.contains(removal_if_held("2027-02-04"))
  expect printed.contains("(trial outage) 7 days left one-hour outage was held on 2027-01-07\n")
  expect outages_in(printed) == ["2027-01-07 one-hour outage counts no calls logged"]
}

test "today's outage stops counting tomorrow, until its day is logged" {
  given = example.with_soak(hour, 7).with_outage(hour, "2027-01-07")
  counts = "2027-01-07 one-hour outage counts no calls logged"
  expect outages_in(given.report()) == [counts]

  unlogged = given.report("2027-01-08")
  expect outages_in(unlogged)
    == ["2027-01-07 one-hour outage doesn't count: 2027-01-07 is missing no calls logged"]
  expect unlogged.contains("Permitted stage: warnings (2 of 5)\n")
  expect unlogged.contains("one-hour outage can be held from 2027-01-09\n")

  logged = given.with_row("2027-01-07,,0").report("2027-01-08")
  expect outages_in(logged) == [counts]
  expect logged.contains("(trial outage) 6 days left one-hour outage was held on 2027-01-07\n")
}

test "a team that appears after an outage undoes it" {
  printed = required().with_outage(hour, "2027-01-05").with_row("2027-01-06,billing,5").report()
  expect printed.contains("announced (1 of 5)\n{removal_if_held("2027-02-27")}")
  expect printed.contains("one-hour outage can be held from 2027-01-28\n")
  expect printed.contains("one-day outage can be held from 2027-02-06\n")
  expect printed.contains("one-hour outage doesn't count: billing hadn't had its notice ")
}

test "an objection undoes an outage only if it was open all that day" {
  (raised, resolved, verdict, removal) = each(
    ("2027-01-04", "2027-01-06", "doesn't count: ads had objected", "2027-02-04"),
    ("2027-01-04", "2027-01-05", "counts", "2027-02-03"),
    ("2027-01-05", "2027-01-06", "counts", "2027-02-03"),
  )
  objection = Objection { team: "ads", raised: date(raised), reason: "", resolved: date(resolved) }
  printed = required()
    .with_outage(hour, "2027-01-05")
    .with_events(logs => logs.objections.push(objection))
    .report()
  expect printed.contains(removal_if_held(removal))
  expect outages_in(printed) == ["2027-01-05 one-hour outage {verdict} called that day: ads"]
}

test "a last outage that doesn't count has to be held again" {
  unlogged = both_held()
    .with_quiet_days("2027-01-07", "2027-01-12")
    .with_quiet_days("2027-01-14", "2027-02-02")
  too_soon =
    both_held_then_quiet().with_events(logs => { logs.outages[0].held = date("2027-01-07") })
  (given, reason) = each(
    (unlogged, "2027-01-13 is missing"),
    (both_held_then_quiet().with_row("2027-01-10,maps,1"), "maps wasn't quiet"),
    (too_soon, "one-hour outage hadn't soaked"),
  )
  printed = given.report("2027-02-03")
  expect printed.contains("one-day outage (4 of 5)\n{removal_if_held("2027-02-24")}")
  expect outages_in(printed).last()
    == "2027-01-13 one-day outage doesn't count: {reason} no calls logged"
}

test "a soak runs from the first outage that counts" {
  var given = required()
  for on in ["06", "05", "05", "03"] { given = given.with_outage(hour, "2027-01-{on}") }
  printed = given.report()
  expect printed.contains(removal_if_held("2027-02-03"))
  expect printed.contains("""
    Blocking removal:
    (usage log) 2 days left 2026-12-29 is missing
    (trial outage) 5 days left one-hour outage was held on 2027-01-05
    (trial outage) needs action one-day outage can be held from 2027-01-13
    ads 9 days left
    """)
  expect outages_in(printed) == [
    "2027-01-03 one-hour outage doesn't count: payroll hadn't had its notice no calls logged",
    "2027-01-05 one-hour outage counts called that day: ads",
    "2027-01-06 one-hour outage counts no calls logged",
  ]
}

test "a soak alone holds removal back, with a firm date and no team to blame" {
  expect both_held_then_quiet().report("2027-02-02").contains("""
    Permitted stage: one-day outage (4 of 5)
    Earliest removal: 2027-02-03, if there are no more calls or gaps in the log
    Held open by: no team

    Blocking removal:
    (trial outage) 1 day left one-day outage was held on 2027-01-13

    Team
    """)
}

test "removal is permitted once both outages have soaked, whomever they hit" {
  (given, calls) = each(
    (both_held_then_quiet(), "no calls logged"),
    (both_held_then_quiet().with_row("2027-01-13,maps,1"), "called that day: maps"),
  )
  printed = given.report("2027-02-03")
  expect printed.contains("Permitted stage: removal (5 of 5)\n")
  expect outages_in(printed).last() == "2027-01-13 one-day outage counts {calls}"
}

test "rewinding to between two outages keeps the first" {
  printed = both_held_then_quiet().report("2027-01-12", rewind: true)
  expect printed.contains("""
    Blocking one-day outage:
    payroll 1 day left notice has run since 2026-12-14

    Blocking removal:
    """)
  expect printed.ends_with("""
    held:
    2027-01-05 one-hour outage counts called that day: ads

    The usage log begins on 2026-12-26, and lacks:
    2026-12-29

    Rewound: usage: a row is dated 2027-02-02, the latest date that was left out
    """)
}
