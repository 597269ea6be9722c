// What the loop in `UsageLog.returns` knows as it goes through the logged days.
part of usage

// The day after the last one that the loop has read, or at first the calendar's first day.
spec fn first_unread(days: [DayNumber], at: Int) -> Int {
  if 0 < at <= days.size { days[at - 1] + 1 } else { -719_528 }
}

// Whether the team was quiet for exactly this many logged days in a row, just before `end`.
spec fn UsageLog.is_run_before(self, team: Team, end: Int, run: Int) -> Bool {
  run >= 0
    and @went_quiet_on(team, end - run, end, run)
    and (DayNumber.of(end - run - 1) is not some(day) or not @logged.has(day) or @called(team, day))
}

// Whether that's the team's longest quiet run between its previous call and `end`.
spec fn UsageLog.is_longest_before(self, team: Team, end: Int, longest: Int) -> Bool {
  longest >= 0
    and (longest == 0 or @had_gone_quiet(team, end, longest))
    and not @had_gone_quiet(team, end, longest + 1)
}

proof fn gap_keeps_longest(log: UsageLog, team: Team, first: Int, end: Int, longest: Int) {
  require first <= end, every day in first..end { not log.is_logged(day) }
  require log.is_longest_before(team, first, longest)

  claim log.is_longest_before(team, end, longest)
}

proof fn quiet_day_extends_longest(
  log: UsageLog,
  team: Team,
  day: DayNumber,
  run: Int,
  longest: Int,
) {
  require log.logged.has(day), not log.called(team, day)
  require log.is_run_before(team, day + 1, run), log.is_longest_before(team, day, longest)

  claim log.is_longest_before(team, day + 1, max(longest, run))
}
