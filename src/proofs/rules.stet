// What follows from the rules, for any plan.
part of rules

// No stage is skipped: while one is permitted, so is each one before it.
pub proof fn stages_come_in_order(records: Records, today: Date, earlier: Size, later: Size) {
  require earlier < later < records.plan.stages.size

  claim if permits(records, later, today, today.day_number()) {
    permits(records, earlier, today, today.day_number())
  }
}
