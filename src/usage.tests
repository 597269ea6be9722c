import ./helpers { day, log_of }

// The run on the day after the last one that's shown.
fn run_after(days: Str) -> Int { log_of("ads", days).quiet_run("ads", day(days.size)) }

test "a quiet run goes back to the last call, or to the start of the log" {
  expect run_after("x..x...") == 3
  expect run_after("...x") == 0
  expect run_after("....") == 4
  expect run_after("") == 0
}

test "a missing day doesn't count, and nor do the quiet days before it" {
  expect run_after("x...?..") == 2
  expect run_after("x.....?") == 0
  expect run_after("x??????") == 0
}

test "today doesn't count as quiet, but a call today ends the run" {
  expect log_of("ads", "x...").quiet_run("ads", day(3)) == 2
  expect log_of("ads", "x..x").quiet_run("ads", day(3)) == 0
}

test "one team's calls cover the day for the others" {
  expect log_of("ads", "x?xx").quiet_run("maps", day(4)) == 2
}

test "days may be repeated and out of order" {
  var log = UsageLog.new()
  for number in [2, 0, 2] { log.add_call(day(number), "ads") }
  for number in [4, 2, 3, 4] { log.add_day(day(number)) }
  expect log.last_call("ads") == day(2)
  expect log.quiet_run("ads", day(5)) == 2
  expect log.logged_run(day(5)) == 3
}

test "a run may reach the calendar's first day" {
  var log = UsageLog.new()
  log.add_day(Date.of(0, 1, 1) else panic("that's a date"))
  expect log.logged_run(Date.of(0, 1, 2) else panic("that's a date")) == 1
}

fn gap(first: Int, last: Int) -> Gap { Gap { first: day(first), last: day(last) } }

test "gaps run from the log's first day through yesterday" {
  log = log_of("ads", "??x?..??.")
  expect log.first_day() == day(2)
  expect log.gaps(day(each(0, 2, 3))) == []
  expect log.gaps(day(7)) == [gap(3, 3), gap(6, 6)]
  expect log.gaps(day(each(8, 9))) == [gap(3, 3), gap(6, 7)]
  expect log.gaps(day(12)) == [gap(3, 3), gap(6, 7), gap(9, 11)]
}

test "an empty log has no first day, and no gaps" {
  expect UsageLog.new().first_day() is none and UsageLog.new().gaps(day(0)) == []
}

fn returns_in(days: Str) -> List<Return> { log_of("ads", days).returns("ads", 3) }

test "a call after the whole quiet spell is a return, and a first call isn't" {
  expect returns_in("x..x") == []
  expect returns_in("....x") == []
  expect returns_in("x...xx....x.")
    == [Return { date: day(4), quiet_days: 3 }, Return { date: day(10), quiet_days: 4 }]
}

test "missing days don't make a team quiet, or hide that it had been" {
  expect returns_in("x????x") == []
  expect returns_in("x..?..x") == []
  expect returns_in("x...?.x") == [Return { date: day(6), quiet_days: 3 }]
}

table Mark | text: Str {
  call     | "x"
  quiet    | "."
  missing  | "?"
}

test "runs and returns match a reading of the log as text" (marks: List<(Mark, Bool)>) {
  days = marks.map(((mark, is_long)) => mark.text.repeat(if is_long { 3 } else { 1 })).join("")
  expect run_after(days) == days.replace("x", "?").split('?').last()?.size

  var expected = List<Return>()
  for at, mark in days.bytes {
    if mark != 'x' { continue }
    previous = days[..at].find_last('x') else continue
    longest = days[previous + 1..at].split('?').map(run => run.size).max() else 0
    if longest >= 3 { expected.push(Return { date: day(at), quiet_days: longest }) }
  }

  expect returns_in(days) == expected
}
