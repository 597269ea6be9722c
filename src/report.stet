// Writes a standing as text for people to read.
import printf
import time { Date }
import unicode
import ./blockers { Blocker }
import ./outages { Flaw, OutageStanding }
import ./records { FormerUser }
import ./standing { Forecast, StageStanding, Standing, TeamStanding }
import ./usage { Gap, missing_day_before }

pub fn text(standing: Standing) -> Text {
  var sections: List<Text> = [summary(standing)]

  // Each stage asks at least what the earlier ones do, so removal's blockers are the whole list.
  held = standing.stages.filter(one => not one.blockers.is_empty())
  for at, one in held {
    if at == 0 or at == held.size - 1 { sections.push(blocker_list(one, standing.today)) }
  }

  if not standing.teams.is_empty() { sections.push(team_table(standing.teams)) }
  if not standing.former_users.is_empty() { sections.push(former_list(standing.former_users)) }
  if standing.teams.any(team => not team.returns.is_empty()) {
    sections.push(return_list(standing.teams))
  }

  if not standing.outages.is_empty() { sections.push(outage_list(standing.outages)) }

  sections.push(gap_list(standing.log_start, standing.log_gaps))
  sections.join("\n")
}

fn summary(standing: Standing) -> Text {
  reached = standing.stages.count(one => one.blockers.is_empty())
  holdouts = if standing.holdouts.is_empty() { "no team" } else { standing.holdouts.join(", ") }
  columns([
    ["Feature:", standing.feature],
    ["Today:", "{standing.today}"],
    ["Permitted stage:", "{standing.permitted.name} ({reached} of {standing.stages.size})"],
    ["Earliest removal:", describe_forecast(standing.earliest_removal, standing.today)],
    ["Held open by:", holdouts],
  ])
}

fn describe_forecast(forecast: Forecast, today: Date) -> Text {
  match forecast {
    :on(date) if date == today => "today"
    :on(date) => "{date}, if there are no more calls or gaps in the log"
    :if_settled(date) => "no date yet ({date} if all that needs action is settled today)"
    :if_held(date) => {
      assumed = "each outage is held when first permitted and all else is settled today"
      "no date yet ({date} if {assumed})"
    }
    :past_calendar => "no date before the year 10000"
  }
}

fn blocker_list(held: StageStanding, today: Date) -> Text {
  rows = held.blockers.map(blocker => blocker_row(blocker, today))
  "Blocking {printf.replace_control_chars(held.stage.name)}:\n{columns(rows)}"
}

fn blocker_row(blocker: Blocker, today: Date) -> List<Text> {
  wait = if blocker.reason.needs_action() {
    "needs action"
  } else {
    "{days(blocker.days_left)} left"
  }

  why = match blocker.reason {
    :not_told => "hasn't been told"
    :no_replacement => "has no replacement"
    :notice_running(since) => "notice has run since {since}"
    :recent_call(last) => "called on {last}"
    :objection(raised, reason) => "objected on {raised}: {reason}"
    :extension(through) => "has an extension through {through}"
    :log_gap(logged_days) => describe_missing_day(missing_day_before(today, logged_days))
    :soaking(stage, held) => "{stage} was held on {held}"
    :outage_owed(stage, some(from)) => "{stage} can be held from {from}"
    :outage_owed(stage, none) => "{stage} can't be held before the year 10000"
  }

  ["  {blamed_on(blocker)}", wait, why]
}

fn blamed_on(blocker: Blocker) -> Str {
  match blocker.team {
    some(team) => team
    none if blocker.reason is :log_gap(_) => "(usage log)"
    none => "(trial outage)"
  }
}

fn describe_missing_day(missing: Date?) -> Text {
  if missing is some(date) { "{date} is missing" } else { "can't go back before the year 0" }
}

fn team_table(teams: [TeamStanding]) -> Text {
  var rows: List<List<Text>> = [["Team", "Told", "Replacement", "Clock from", "Last call", "Quiet"]]
  for one in teams {
    dates = [one.told, one.replacement, one.clock_start, one.last_call].map(date_or_dash)
    rows.push([one.team] + dates + [days(one.quiet_days)])
  }

  columns(rows)
}

fn former_list(users: [FormerUser]) -> Text {
  rows: List<List<Text>> = users.map(user => ["  {user.team}", "last called on {user.last_call}"])
  "Former users:\n{columns(rows)}"
}

// A team with a monthly job returns again and again, so only its latest return is spelled out.
fn return_list(teams: [TeamStanding]) -> Text {
  var rows = List<List<Text>>()
  for one in teams {
    latest = one.returns.last() else continue
    times = if one.returns.size > 1 { " ({one.returns.size} returns in all)" } else { "" }
    rows.push(["  {one.team}", "on {latest.date}, after {days(latest.quiet_days)}{times}"])
  }

  "Returned after going quiet:\n{columns(rows)}"
}

fn outage_list(held: [OutageStanding]) -> Text {
  "Trial outages held:\n{columns(held.map(outage_row))}"
}

fn outage_row(outage: OutageStanding) -> List<Text> {
  verdict = if outage.flaw is some(flaw) {
    "doesn't count: {describe_flaw(flaw)}"
  } else {
    "counts"
  }

  calls = if outage.callers.is_empty() {
    "no calls logged"
  } else {
    "called that day: {outage.callers.join(", ")}"
  }

  ["  {outage.held}", outage.stage.name, verdict, calls]
}

fn describe_flaw(flaw: Flaw) -> Text {
  match flaw {
    :no_notice(team) => "{team} hadn't had its notice"
    :objection(team) => "{team} had objected"
    :missing_day(missing) => describe_missing_day(missing)
    :not_quiet(team) => "{team} wasn't quiet"
    :not_soaked(stage) => "{stage} hadn't soaked"
  }
}

fn gap_list(log_start: Date?, gaps: [Gap]) -> Text {
  start = log_start else return "The usage log is empty.\n"
  if gaps.is_empty() {
    return "The usage log begins on {start}, and lacks no day.\n"
  }

  "The usage log begins on {start}, and lacks:\n{gaps.map(gap_line).join("")}"
}

fn gap_line(gap: Gap) -> Text {
  if gap.first == gap.last { "  {gap.first}\n" } else { "  {gap.first} to {gap.last}\n" }
}

fn date_or_dash(date: Date?) -> Text {
  if date is some(known) { "{known}" } else { "-" }
}

fn days(count: Int) -> Text { count.with_noun("day", "days") }

// This also replaces control characters, so that a name or a reason can't forge a line.
fn columns(rows: [List<Text>]) -> Text { unicode.format_table(rows, []) }
