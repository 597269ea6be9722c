// What a feature's owners decide: the stages of its retirement, and what each one waits for.
import json { Json }
import time { Date }
import unicode

// Names are compared exactly, so a stray space would silently make a second team.
pub type Name = Text where is_name(it), "can't be blank, or begin or end with a space"
pub type Team = Name

pub fn is_name(text: Str) -> Bool { not text.is_empty() and unicode.trim(text).size == text.size }

// The kinds of stage, in the order in which they have to come.
pub table Kind | needs_notice: Bool | heeds_objections: Bool | heeds_extensions: Bool {
  announcement | false              | false                  | false
  warning      | true               | false                  | false
  trial_outage | true               | true                   | false
  removal      | true               | true                   | true
}

pub type Soak = Size where it > 0, "must be at least 1"

pub data Stage {
  name: Name,
  kind: Kind,
  notice_days: Size,     // How long each team's clock has to have run.
  quiet_days: Size = 0,  // How many days in a row, up to yesterday, have to show no calls.
  // With this, the outage is required, and later stages wait this long after it's held.
  soak_days: Soak? = none,
}
  where kind != :announcement or notice_days + quiet_days == 0,
    "an announcement can't wait for notice or quiet days",
    kind != :removal or quiet_days > 0, "removal needs quiet_days of at least 1",
    kind == :trial_outage or soak_days is none, "only a trial outage can have soak_days"

// How many days in a row, up to yesterday, the usage log has to cover. Even with no quiet days, a
// trial outage needs one, since a failed export could hide a team that hasn't been told.
pub fn Stage.log_days(self) -> Size {
  if @kind == :trial_outage { max(@quiet_days, 1) } else { @quiet_days }
}

pub type Stages = List<Stage>
  where has_both_ends(it), "must begin with the only announcement and end with the only removal",
    never_eases(it), "a stage can't be of a milder kind, or need fewer days, than an earlier one",
    ambiguous_name(it) is none, "a required stage can't share its name with another trial outage"

pub type QuietSpell = Size where it > 0, "must be at least 1"

pub data Plan {
  feature: Name,
  stages: Stages,
  // Teams that are known to depend on the feature, even if no log shows it.
  teams: List<Team> = [],
  gone_quiet_days: QuietSpell? = none,
  // A name that last called before this needs no notice, unless it has been told, is in `teams`, or
  // objected or was granted an extension on or after this.
  former_before: Date? = none,
}

pub Plan is Json

pub fn Plan.removal(self) -> read Stage {
  claim result.kind == :removal and @stages.has(result)

  @stages[@stages.size - 1]
}

// After this many quiet days a team has gone quiet, and its next call is a return.
pub fn Plan.quiet_spell(self) -> QuietSpell {
  claim result == if @gone_quiet_days is some(days) { days } else { @removal().quiet_days }

  @gone_quiet_days else @removal().quiet_days
}

pub fn has_both_ends(stages: [Stage]) -> Bool {
  stages.size >= 2 and every at in 0..stages.size {
    (stages[at].kind == :announcement) == (at == 0)
      and (stages[at].kind == :removal) == (at == stages.size - 1)
  }
}

// Without this, a late stage could be permitted while an earlier one was still refused.
pub fn never_eases(stages: [Stage]) -> Bool {
  every later in 0..stages.size {
    every earlier in 0..later { asks_no_less(stages[later], stages[earlier]) }
  }
}

fn asks_no_less(later: Stage, earlier: Stage) -> Bool {
  Int(later.kind) >= Int(earlier.kind)
    and later.notice_days >= earlier.notice_days
    and later.quiet_days >= earlier.quiet_days
}

// The name of a required stage that another trial outage has too, so that no outage could be
// recorded for it.
pub fn ambiguous_name(stages: [Stage]) -> Name? {
  trials = stages.filter(stage => stage.kind == :trial_outage)
  required = trials.filter(stage => stage.soak_days is not none)
  required.first_where(stage => trials.count(other => other.name == stage.name) > 1)?.name
}

// A plan's stages, before they're compared with each other.
data Draft is Json { stages: List<Stage> }

// A file that can't be read even as a draft is left for `parse` to explain.
fn ambiguous_name_in(source: [u8]) -> Name? {
  draft = json.decode<Draft>(source) catch _ { return none }
  ambiguous_name(draft.stages)
}

// A misspelled field is refused, since skipping it could drop a condition.
pub fn parse(source: [u8]) -> Plan {
  // `Stages` refuses this too, but its message can't say which name it is.
  if ambiguous_name_in(source) is some(name) {
    reason: LogLine = "the required stage {name} shares its name with another trial outage"
    fail json.Error { path: "stages", reason }.with_logged_path("stages")
  }

  json.decode_strict<Plan>(source)
}
