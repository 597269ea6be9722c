// All that's on record about one feature.
import ./events { Events }
import ./plan { Plan, Team }
import ./usage { UsageLog }

pub data Records { plan: Plan, events: Events, usage: UsageLog }

pub spec fn Records.names(self, team: Team) -> Bool {
  @plan.teams.has(team)
    or @usage.calls.has(team)
    or @events.notices.any(notice => notice.team == team)
    or @events.replacements.any(replacement => replacement.team == team)
    or @events.objections.any(objection => objection.team == team)
    or @events.extensions.any(extension => extension.team == team)
}

// The consuming teams, in order of name.
pub fn Records.teams(self) -> List<Team> {
  // No team that's named anywhere is overlooked.
  claim every team: Team { result.has(team) == @names(team) }

  named = @plan.teams
    + @usage.calls.keys()
    + @events.notices.map(notice => notice.team)
    + @events.replacements.filter_map(replacement => replacement.team)
    + @events.objections.map(objection => objection.team)
    + @events.extensions.map(extension => extension.team)
  Set.of(named).keys().sorted()
}
