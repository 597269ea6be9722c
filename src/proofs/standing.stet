// What the loop in `stage_standings` knows as it goes through the plan.
part of standing

spec fn owes_outage(found: [Blocker]) -> Bool {
  any blocker in found { blocker.reason is :outage_owed(_, _) }
}

// Whether these are all that hold the stage at this position back, and say how long it has to wait.
spec fn are_blockers_of(found: [Blocker], records: Records, at: Int, today: Date) -> Bool {
  now = today.day_number()
  found.is_empty() == permits(records, at, today, now)
    and every blocker: Blocker { found.has(blocker) == blocker.blocks(records, at, today) }
    and owes_outage(found) == any earlier in 0..at { is_owed(records, earlier, today) }
    and every day: DayNumber {
      day < now or lapse_within(found, day - now) == permits(records, at, today, day)
    }
    and every day: DayNumber {
      day < now or clear_within(found, day - now) == would_permit(records, at, today, day)
    }
}

// The same, of only the required stages before it.
spec fn are_unsoaked_before(found: [Blocker], records: Records, at: Int, today: Date) -> Bool {
  now = today.day_number()
  found.is_empty() == outages.soaked_before(records, at, today, now)
    and every blocker: Blocker {
      found.has(blocker) == any earlier in 0..at { blocker.is_for_outage(records, earlier, today) }
    }
    and owes_outage(found) == any earlier in 0..at { is_owed(records, earlier, today) }
    and every day: DayNumber {
      day < now or lapse_within(found, day - now) == outages.soaked_before(records, at, today, day)
    }
    and every day: DayNumber {
      day < now
        or clear_within(found, day - now)
          == every earlier in 0..at { rules.would_soak(records, earlier, today, day) }
    }
}

// The same, of only the stage at this position.
spec fn is_unsoaked(found: [Blocker], records: Records, at: Int, today: Date) -> Bool {
  now = today.day_number()
  found.is_empty() == has_soaked(records, at, today, now)
    and every blocker: Blocker {
      found.has(blocker) == blocker.is_for_outage(records, at, today)
    }
    and owes_outage(found) == is_owed(records, at, today)
    and every day: DayNumber {
      day < now or lapse_within(found, day - now) == has_soaked(records, at, today, day)
    }
    and every day: DayNumber {
      day < now or clear_within(found, day - now) == rules.would_soak(records, at, today, day)
    }
}

spec fn has_soaked(records: Records, at: Int, today: Date, day: Int) -> Bool {
  records.plan.stages.get(at)?.soak_days is not some(days)
    or outages.counted_by(records, at, today, day - days)
}

proof fn unsoaked_grows(
  before: [Blocker],
  more: [Blocker],
  records: Records,
  at: Size,
  today: Date,
) {
  require are_unsoaked_before(before, records, at, today), is_unsoaked(more, records, at, today)

  claim are_unsoaked_before(before + more, records, at + 1, today)
}

proof fn stage_is_held(
  found: [Blocker],
  unsoaked: [Blocker],
  records: Records,
  at: Size,
  today: Date,
) {
  require at < records.plan.stages.size, records.events.ends_by(today.day_number())
  require are_unsoaked_before(unsoaked, records, at, today)
  require found == blockers.of_stage(records, records.plan.stages[at], unsoaked, today)

  claim are_blockers_of(found, records, at, today)
}

proof fn outage_holds(
  found: [Blocker],
  history: History,
  held_by: [Blocker],
  records: Records,
  at: Size,
  today: Date,
) {
  require at < records.plan.stages.size, records.events.ends_by(today.day_number())
  require history.is_true_of(records, at, today), are_blockers_of(held_by, records, at, today)
  require found == blockers.for_outage(history, held_by, today)

  claim is_unsoaked(found, records, at, today)

  from = blockers.clear_on(held_by, today)
  prove rules.is_first_permitted(from, records, at, today)
  prove every other: Date? {
    if rules.is_first_permitted(other, records, at, today) { other == from }
  } by {
    prove if from is some(date) {
      is_by(from, date.day_number()) and is_by(other, date.day_number())
    }
  }

  prove every held: Date {
    (history.first_counted == held)
      == (outages.counted_by(records, at, today, held.day_number())
        and not outages.counted_by(records, at, today, held.day_number() - 1))
  }

  prove if history.first_counted is some(held) { held <= today } by {
    if history.first_counted is some(held) {
      outages.counted_by_an_entry(records, at, today, held.day_number())
    }
  }

  prove every blocker: Blocker {
    found.has(blocker) == blocker.is_for_outage(records, at, today)
  }
}
