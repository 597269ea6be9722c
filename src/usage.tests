import ./helpers { day, log_of }

// The run on the day after the last one that's shown.
fn run_after(days: Str) -> Int { log_of("ads", days).quiet_run("ads", day(days.size)) }

test "a quiet run goes back to the last call, or to the start of the log" {
  expect run_after("x..x...") == 3
  expect run_after("...x") == 0
  expect run_after("....") == 4
  expect run_after("") == 0
}

test "a missing day doesn't count, and nor do the quiet days before it" {
  expect run_after("x...?..") == 2
  expect run_after("x.....?") == 0
  expect run_after("x??????") == 0
}

test "today doesn't count as quiet, but a call today ends the run" {
  expect log_of("ads", "x...").quiet_run("ads", day(3)) == 2
  expect log_of("ads", "x..x").quiet_run("ads", day(3)) == 0
}

test "one team's calls cover the day for the others" {
  expect log_of("ads", "x?xx").quiet_run("maps", day(4)) == 2
}

test "days may be repeated and out of order" {
  var log = UsageLog.new()
  for number in [2, 0, 2] { log.add_call(day(number), "ads") }
  for number in [4, 2, 3, 4] { log.add_day(day(number)) }
  expect log.last_call("ads") == day(2)
  expect log.quiet_run("ads", day(5)) == 2
  expect log.logged_run(day(5)) == 3
}

test "a run may reach the calendar's first day" {
  var log = UsageLog.new()
  log.add_day(Date.of(0, 1, 1) else panic("that's a date"))
  expect log.logged_run(Date.of(0, 1, 2) else panic("that's a date")) == 1
}
