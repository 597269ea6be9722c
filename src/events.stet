// The logs that people keep: notices, replacement releases, objections, extensions and trial
// outages. None of them has to be in order.
import json { Json }
import time { Date }
import ./dates { is_by, unless_after }
import ./plan { Name, Stage, Team }

pub data Notice { team: Team, sent: Date }

pub data Replacement {
  name: Name,
  released: Date,
  team: Team? = none,  // The only team that can use it. With none, every team can.
  withdrawn: Date? = none,
} where is_in_order(released, withdrawn), "can't be withdrawn before it's released"

// A withdrawal that's logged as a second entry would leave the first one running the clocks.
pub type Replacements = List<Replacement>
  where it.all(one => not it.any(other => one.contradicts(other))),
    "a release is listed twice, and its entries disagree on `withdrawn`"

// Whether they tell some team two different things about one release.
fn Replacement.contradicts(self, other: Replacement) -> Bool {
  @withdrawn != other.withdrawn
    and @name == other.name
    and @released == other.released
    and (@team is none or other.team is none or @team == other.team)
}

pub data Objection { team: Team, raised: Date, reason: Text, resolved: Date? = none }
  where is_in_order(raised, resolved), "can't be resolved before it's raised"

// `through` is the last day on which the extension holds.
pub data Extension { team: Team, granted: Date, through: Date }
  where granted <= through, "can't end before it's granted"

// `stage` is any text, so that a wrong one is refused by name when it's compared with the plan.
pub data Outage { stage: Text, held: Date }

pub fn Outage.is_of(self, stage: Stage) -> Bool {
  stage.kind == :trial_outage and stage.name == @stage
}

pub data Events {
  notices: List<Notice> = [],
  replacements: Replacements = [],
  objections: List<Objection> = [],
  extensions: List<Extension> = [],
  outages: List<Outage> = [],
}

pub Events is Json

fn is_in_order(start: Date, end: Date?) -> Bool { start <= (end else start) }

// A misspelled field is refused, since skipping it could drop an extension.
pub fn parse(source: [u8]) -> Events { json.decode_strict<Events>(source) }

// Whether the team had been told by the day with this number.
pub spec fn Events.was_told_by(self, team: Str, day: Int) -> Bool {
  any notice in @notices { notice.team == team and notice.sent.day_number() <= day }
}

// Whether a replacement that the team can still use was out by the day with this number.
pub spec fn Events.had_replacement_by(self, team: Str, day: Int) -> Bool {
  any one in @replacements {
    one.withdrawn is none
      and (one.team is none or one.team == team)
      and one.released.day_number() <= day
  }
}

// The date of the team's first notice. A reminder doesn't restart its clock.
pub fn Events.told_on(self, team: Str) -> Date? {
  claim every day: Int { is_by(result, day) == @was_told_by(team, day) }

  earliest(@notices.filter(notice => notice.team == team).map(notice => notice.sent))
}

// When the team first had a replacement. One that was withdrawn doesn't count, since the time spent
// moving to it was lost.
pub fn Events.replacement_on(self, team: Str) -> Date? {
  claim every day: Int { is_by(result, day) == @had_replacement_by(team, day) }

  usable = @replacements.filter(one => one.withdrawn is none and (one.team else team) == team)
  earliest(usable.map(one => one.released))
}

// The day on which the team's notice period starts, or none if it hasn't.
pub fn Events.clock_start(self, team: Str) -> Date? {
  // **Notice.** The clock starts on the first day when the team has both, and never earlier.
  claim every day: Int {
    is_by(result, day) == (@was_told_by(team, day) and @had_replacement_by(team, day))
  }

  max(try @told_on(team), try @replacement_on(team))
}

fn earliest(dates: [Date]) -> Date? { dates.min() }

// Whether every event had happened by the day with this number. An extension may still run past it.
pub spec fn Events.ends_by(self, day: Int) -> Bool {
  every notice in @notices { notice.sent.day_number() <= day }
    and every one in @replacements {
      one.released.day_number() <= day and (one.withdrawn is none or is_by(one.withdrawn, day))
    }
    and every one in @objections {
      one.raised.day_number() <= day and (one.resolved is none or is_by(one.resolved, day))
    }
    and every extension in @extensions { extension.granted.day_number() <= day }
    and every outage in @outages { outage.held.day_number() <= day }
}

// Whether these are all the events that had begun by the date, and no others, with any later
// withdrawal or resolution undone.
pub spec fn Events.is_rewound_from(self, whole: Events, date: Date) -> Bool {
  every one: Notice {
    @notices.has(one) == (whole.notices.has(one) and one.sent <= date)
  }
    and every one: Extension {
      @extensions.has(one) == (whole.extensions.has(one) and one.granted <= date)
    }
    and every one: Outage {
      @outages.has(one) == (whole.outages.has(one) and one.held <= date)
    }
    and every past in @replacements {
      any one in whole.replacements { one.stood_as(past, date) }
    }
    and every one in whole.replacements {
      one.released > date or any past in @replacements { one.stood_as(past, date) }
    }
    and every past in @objections {
      any one in whole.objections { one.stood_as(past, date) }
    }
    and every one in whole.objections {
      one.raised > date or any past in @objections { one.stood_as(past, date) }
    }
}

spec fn Replacement.stood_as(self, past: Replacement, date: Date) -> Bool {
  @released <= date
    and past.name == @name
    and past.team == @team
    and past.released == @released
    and past.withdrawn == if is_by(@withdrawn, date.day_number()) { @withdrawn } else { none }
}

spec fn Objection.stood_as(self, past: Objection, date: Date) -> Bool {
  @raised <= date
    and past.team == @team
    and past.reason == @reason
    and past.raised == @raised
    and past.resolved == if is_by(@resolved, date.day_number()) { @resolved } else { none }
}

// The events as they stood at the end of a day.
pub fn Events.as_of(self, date: Date) -> Events {
  claim result.is_rewound_from(self, date)

  Events {
    notices: @notices.filter(notice => notice.sent <= date),
    replacements: @replacements
      .filter(one => one.released <= date)
      .map(one => Replacement { ..one, withdrawn: unless_after(one.withdrawn, date) }),
    objections: @objections
      .filter(one => one.raised <= date)
      .map(one => Objection { ..one, resolved: unless_after(one.resolved, date) }),
    extensions: @extensions.filter(extension => extension.granted <= date),
    outages: @outages.filter(outage => outage.held <= date),
  }
}
