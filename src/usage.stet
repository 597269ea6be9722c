// The usage log: which days it covers, and on which of them each team called the feature.
part proofs/usage

import time { Date, DayNumber }
import ./plan { QuietSpell, Team }

// A day that isn't in `logged` is missing: nobody knows who called on it.
pub type UsageLog {
  pub readonly logged: Set<DayNumber> = Set(),
  pub readonly calls: Map<Team, Set<DayNumber>> = Map(),
}
  // A day with a call is never missing, so a search of `logged` can't overlook a call.
  claim every _, days in @calls {
    every day in days { @logged.has(day) }
  }

pub fn UsageLog.new() -> UsageLog { UsageLog {} }

pub spec fn UsageLog.is_logged(self, day: Int) -> Bool {
  DayNumber.of(day) is some(number) and @logged.has(number)
}

pub spec fn UsageLog.called(self, team: Team, day: DayNumber) -> Bool {
  @calls.get(team) is some(days) and days.has(day)
}

// Whether the log has no day, and no call, after the day with this number.
pub spec fn UsageLog.ends_by(self, last: Int) -> Bool {
  every day in @logged { day <= last } and every team: Team {
    every day: DayNumber { not @called(team, day) or day <= last }
  }
}

// Records that the log covers a day, so that a team with no call on it was quiet.
pub fn UsageLog.add_day(edit self, date: Date) {
  claim every day: Int {
    @is_logged(day) == ((old self).is_logged(day) or day == date.day_number())
  }

  claim identical(@calls, old @calls)

  @logged.add(date.day_number())
}

// Records that a team called on a day, which the log then covers. Days may come in any order.
pub fn UsageLog.add_call(edit self, date: Date, team: Team) {
  claim every day: Int {
    @is_logged(day) == ((old self).is_logged(day) or day == date.day_number())
  }

  claim every other: Team {
    every day: DayNumber {
      @called(other, day)
        == ((old self).called(other, day) or (other == team and day == date.day_number()))
    }
  }

  @add_day(date)
  @calls.get_or_insert(team, Set()).add(date.day_number())
}

// How many days in a row the log covers, counting back from the one before `end`.
internal fn UsageLog.logged_days_before(self, end: Date) -> Size {
  claim every day in end.day_number() - result..end.day_number() { @is_logged(day) }
  claim not @is_logged(end.day_number() - result - 1)

  var start = end.day_number()
  while DayNumber.of(start - 1) is some(previous) and @logged.has(previous) { start = previous }

  end.day_number() - start
}

// The missing day at which that count stopped, or none if it stopped at the calendar's start.
pub fn missing_day_before(end: Date, logged_days: Size) -> Date? { end.plus_days(-logged_days - 1) }

// How many days in a row the log covers, counting back from yesterday. Today isn't over, so it
// never counts.
pub fn UsageLog.logged_run(self, today: Date) -> Size {
  claim every day in today.day_number() - result..today.day_number() { @is_logged(day) }
  claim not @is_logged(today.day_number() - result - 1)

  @logged_days_before(today)
}

pub spec fn UsageLog.is_first_day(self, date: Date?) -> Bool {
  (date is not some(first) or @is_logged(first.day_number()))
    and every day in @logged { date is some(known) and known.day_number() <= day }
}

pub fn UsageLog.first_day(self) -> Date? {
  claim @is_first_day(result)

  Date.from_day_number(try @logged.keys().min())
}

// A run of missing days, including both of these.
pub data Gap { first: Date, last: Date }

spec fn Gap.covers(self, day: Int) -> Bool { @first.day_number() <= day <= @last.day_number() }

// Whether the log had begun by the day with this number, but doesn't have it.
spec fn UsageLog.lacks(self, day: Int) -> Bool {
  not @is_logged(day) and any earlier in @logged { earlier < day }
}

// Whether these are exactly the days that it lacks before `end`, as whole runs, oldest first.
pub spec fn UsageLog.has_gaps(self, end: Int, listed: [Gap]) -> Bool {
  every day: Int {
    (day < end and @lacks(day)) == any gap in listed { gap.covers(day) }
  }
    and every gap in listed { gap.first <= gap.last }
    and every at in 1..listed.size {
      listed[at - 1].last.day_number() + 1 < listed[at].first.day_number()
    }
}

// The runs of missing days from the log's first day through yesterday, oldest first.
pub fn UsageLog.gaps(self, today: Date) -> List<Gap> {
  claim @has_gaps(today.day_number(), result)

  // Today isn't over, so it ends a gap as a logged day does.
  end = today.day_number()
  days = @logged.keys().filter(day => day < end).sorted() + [end]
  var found = List<Gap>()
  for at in 1..days.size {
    invariant @has_gaps(days[at - 1], found)
    invariant every gap in found { gap.last.day_number() < days[at - 1] }

    first = days[at - 1] + 1
    last = days[at] - 1
    prove @is_logged(first - 1)
    prove every day in first..=last { @lacks(day) }
    if first <= last {
      found.push(Gap { first: Date.from_day_number(first), last: Date.from_day_number(last) })
    }
  }

  found
}

pub fn UsageLog.has_call(self, team: Team, date: Date) -> Bool {
  claim result == @called(team, date.day_number())

  @calls.get(team) is some(days) and days.has(date.day_number())
}

// Whether the team has no call from the day `first` until the one before `end`.
pub spec fn UsageLog.has_no_call(self, team: Team, first: Int, end: Int) -> Bool {
  every day: DayNumber { not @called(team, day) or day < first or day >= end }
}

// Whether the team called on any of this many days, counting back from the one before `end`.
pub fn UsageLog.has_call_in_days_before(self, team: Team, count: Size, end: Date) -> Bool {
  claim result == not @has_no_call(team, end.day_number() - count, end.day_number())

  days = @calls.get(team) else return false
  for day in end.day_number() - count..end.day_number() {
    if DayNumber.of(day) is some(number) and days.has(number) { return true }
  }

  false
}

pub spec fn UsageLog.is_last_call(self, team: Team, date: Date?) -> Bool {
  (date is not some(last) or @called(team, last.day_number())) and every day: DayNumber {
    not @called(team, day) or (date is some(known) and day <= known.day_number())
  }
}

pub fn UsageLog.last_call(self, team: Team) -> Date? {
  claim @is_last_call(team, result)

  days = try @calls.get(team)
  Date.from_day_number(try days.keys().max())
}

// Whether this many days up to yesterday are all logged, with no call on them or since.
pub spec fn UsageLog.is_quiet_for(self, team: Team, today: Date, days: Int) -> Bool {
  first = today.day_number() - days
  every day in first..today.day_number() { @is_logged(day) }
    and every day: DayNumber { not @called(team, day) or day < first }
}

// How many days in a row the team has been quiet, counting back from yesterday. A call today
// makes it 0.
pub fn UsageLog.quiet_run(self, team: Team, today: Date) -> Size {
  // **Quiet days.** Every day that counts is in the log and shows no call, and every such day
  // counts.
  claim result == 0 or @is_quiet_for(team, today, result)
  claim not @is_quiet_for(team, today, result + 1)

  covered = @logged_run(today)
  last = @last_call(team) else return covered
  if last >= today { 0 } else { min(covered, time.days_between(last, today) - 1) }
}

// A call from a team that had gone quiet, with its longest quiet run since its previous call.
pub data Return { date: Date, quiet_days: Size }

// Whether the team called on this day, not for the first time, and had been quiet for this many
// logged days in a row at some time since its previous call.
pub spec fn UsageLog.returned_on(self, team: Team, day: DayNumber, spell: Int) -> Bool {
  @called(team, day) and @called_before(team, day) and @had_gone_quiet(team, day, spell)
}

spec fn UsageLog.called_before(self, team: Team, end: Int) -> Bool {
  any day: DayNumber { @called(team, day) and day < end }
}

spec fn UsageLog.had_gone_quiet(self, team: Team, end: Int, spell: Int) -> Bool {
  any first in @logged { @went_quiet_on(team, first, end, spell) }
}

// Whether a whole spell is logged from `first` on, and the team didn't call from then until `end`.
spec fn UsageLog.went_quiet_on(self, team: Team, first: Int, end: Int, spell: Int) -> Bool {
  first + spell <= end
    and every day in first..first + spell { @is_logged(day) }
    and every day: DayNumber { not @called(team, day) or day < first or day >= end }
}

// Whether these are exactly the team's returns, oldest first, each with its longest quiet run.
pub spec fn UsageLog.has_returns(self, team: Team, spell: Int, listed: [Return]) -> Bool {
  every one in listed { one.quiet_days >= spell and @is_return(team, one) }
    and every day: DayNumber {
      not @returned_on(team, day, spell) or any one in listed { one.date.day_number() == day }
    }
    and every at in 1..listed.size { listed[at - 1].date < listed[at].date }
}

spec fn UsageLog.is_return(self, team: Team, one: Return) -> Bool {
  @returned_on(team, one.date.day_number(), one.quiet_days)
    and not @returned_on(team, one.date.day_number(), one.quiet_days + 1)
}

// The team's returns, oldest first. Its first call ever isn't one.
pub fn UsageLog.returns(self, team: Team, spell: QuietSpell) -> List<Return> {
  // **Returns.** None is missed, and none is made up.
  claim @has_returns(team, spell, result)

  // The harm, stated without that rule: a team that looked gone comes back unnoticed.
  claim every back: DayNumber {
    every left: DayNumber {
      if @called(team, left)
          and @called(team, back)
          and left + spell < back
          and every day in left + 1..back { @is_logged(day) and not @called(team, day) } {
        any one in result { one.date.day_number() == back }
      }
    }
  } by {
    prove @went_quiet_on(team, left + 1, back, spell) and @is_logged(left + 1)
    prove @returned_on(team, back, spell)
  }

  calls = @calls.get(team) else return []
  var found = List<Return>(), has_called = false, run = 0, longest = 0
  days = @logged.keys().sorted()
  for at, day in days {
    invariant has_called == @called_before(team, first_unread(days, at))
    invariant @is_run_before(team, first_unread(days, at), run)
    invariant @is_longest_before(team, first_unread(days, at), longest)
    invariant every one in found { one.date.day_number() < first_unread(days, at) }
    invariant every one in found { one.quiet_days >= spell and @is_return(team, one) }
    invariant every past: DayNumber {
      past >= first_unread(days, at)
        or not @returned_on(team, past, spell)
        or any one in found { one.date.day_number() == past }
    }

    invariant every i in 1..found.size { found[i - 1].date < found[i].date }

    prove first_unread(days, at) <= day
    prove every missing in first_unread(days, at)..day { not @is_logged(missing) }
    proof gap_keeps_longest(self, team, first_unread(days, at), day, longest)
    if calls.has(day) {
      if has_called and longest >= spell {
        found.push(Return { date: Date.from_day_number(day), quiet_days: longest })
      }

      has_called = true
      run = 0
      longest = 0
    } else {
      follows_on = DayNumber.of(day - 1) is some(previous) and @logged.has(previous)
      run = if follows_on { run + 1 } else { 1 }
      proof quiet_day_extends_longest(self, team, day, run, longest)
      longest = max(longest, run)
    }
  }

  prove every day in @logged { day < first_unread(days, days.size) }
  found
}

// Whether this has all of the whole log's days and calls up to the date, and no others. A team
// whose first call came later isn't in it.
pub spec fn UsageLog.is_rewound_from(self, whole: UsageLog, date: Date) -> Bool {
  last = date.day_number()
  every day: DayNumber { @logged.has(day) == (whole.logged.has(day) and day <= last) }
    and every team: Team {
      every day: DayNumber {
        @called(team, day) == (whole.called(team, day) and day <= last)
      }
    }
    and every _, days in @calls { not days.is_empty() }
}

// The log as it stood at the end of a day.
pub fn UsageLog.as_of(self, date: Date) -> UsageLog {
  claim result.is_rewound_from(self, date)

  last = date.day_number()
  var calls = Map<Team, Set<DayNumber>>()
  for team, days in @calls {
    invariant every _, done in calls {
      not done.is_empty() and every day in done { day <= last and @logged.has(day) }
    }

    invariant every other: Team {
      every day: DayNumber {
        (calls.get(other) is some(done) and done.has(day))
          == (not _rest.has(other) and @called(other, day) and day <= last)
      }
    }

    kept = days.filter(day => day <= last)
    if not kept.is_empty() { calls[team] = kept }
  }

  UsageLog { logged: @logged.filter(day => day <= last), calls }
}
