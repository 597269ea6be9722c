// Works out how far a feature has moved toward removal, and which teams still hold it open.
//
// This is all that other projects see. The code and its claims are in src/.
pub module

import csv
import json
import time { Date }
import ./src/blockers
import ./src/events
import ./src/outages
import ./src/plan
import ./src/records
import ./src/report
import ./src/standing
import ./src/usage
import ./src/usage_csv

// What goes in.
pub type Records = records.Records
pub type Plan = plan.Plan
pub type Stages = plan.Stages
pub type Stage = plan.Stage
pub type Kind = plan.Kind
pub type Name = plan.Name
pub type Team = plan.Team
pub type QuietSpell = plan.QuietSpell
pub type Soak = plan.Soak
pub type Events = events.Events
pub type Notice = events.Notice
pub type Replacements = events.Replacements
pub type Replacement = events.Replacement
pub type Objection = events.Objection
pub type Extension = events.Extension
pub type Outage = events.Outage
pub type UsageLog = usage.UsageLog

// What comes out.
pub type Standing = standing.Standing
pub type Forecast = standing.Forecast
pub type StageStanding = standing.StageStanding
pub type Blocker = blockers.Blocker
pub type Reason = blockers.Reason
pub type Wait = blockers.Wait
pub type TeamStanding = standing.TeamStanding
pub type FormerUser = records.FormerUser
pub type Return = usage.Return
pub type OutageStanding = outages.OutageStanding
pub type Flaw = outages.Flaw
pub type Gap = usage.Gap
pub type FutureEntry = records.FutureEntry
pub type Entry = records.Entry
pub type Source = records.Source
pub type UnknownStage = records.UnknownStage

// Reads a plan from JSON.
pub fn parse_plan(source: [u8]) -> Plan fails json.Error { plan.parse(source) }

// Reads the notices, replacements, objections, extensions and outages from JSON.
pub fn parse_events(source: [u8]) -> Events fails json.Error { events.parse(source) }

// Reads a usage log from CSV with the columns date, team and calls.
pub fn parse_usage(source: Str) -> UsageLog fails csv.ParseError | csv.RecordError {
  claim same as usage_csv.parse

  usage_csv.parse(source)
}

// The feature's standing on a day. A later entry is refused, so use `Records.as_of` for a past one.
// So is an outage that doesn't name exactly one trial outage stage.
pub fn assess(records: Records, today: Date) -> Standing fails FutureEntry | UnknownStage {
  // The command calls that function too, and all that's proved of it holds here.
  claim same as standing.assess

  standing.assess(records, today)
}

// The report that the command prints.
pub fn report_text(found: Standing) -> Text { report.text(found) }
