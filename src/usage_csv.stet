// Reads a usage log from CSV a line at a time, so that a long one needn't fit in memory.
import csv
import time { Date, DayNumber }
import ./plan { Team }
import ./usage { UsageLog }

// A row with no calls says only that the log covers its day, so it needs no team. Calls without one
// are refused, since they'd hold nobody's clock.
data Row { date: Date, team: Team?, calls: Size }
  where calls == 0 or team is not none, "calls need a team"

Row is csv.Csv

pub unique type Reader { rows: csv.LineReader, pub readonly log: UsageLog }

// Whether one of the rows that have been decoded is for the day with this number.
spec fn has_row_on(day: Int) -> Bool {
  any csv.LineReader.decode<Row>(_, _) returned row { row.date.day_number() == day }
}

// Whether one of them gives the team calls on that day.
spec fn has_row_with_calls(team: Team, day: DayNumber) -> Bool {
  any csv.LineReader.decode<Row>(_, _) returned row {
    row.date.day_number() == day and row.team == team and row.calls != 0
  }
}

// Whether the log has the days and the calls of those rows, and no others.
pub spec fn matches_rows(log: UsageLog) -> Bool {
  every day: Int { log.is_logged(day) == has_row_on(day) } and every team: Team {
    every day: DayNumber { log.called(team, day) == has_row_with_calls(team, day) }
  }
}

pub fn Reader.new() -> Reader {
  claim result.log.logged.is_empty() and result.log.calls.is_empty()

  Reader { rows: csv.named_line_reader(','), log: UsageLog.new() }
}

pub fn Reader.add_line(edit self, line: [u8]) {
  // **Reading.** The log gains a row's day and any calls on it, and nothing else changes.
  claim if succeeds {
    every day: Int {
      @log.is_logged(day) == ((old @log).is_logged(day) or has_row_on(day))
    }
  }

  claim if succeeds {
    every team: Team {
      every day: DayNumber {
        @log.called(team, day) == ((old @log).called(team, day) or has_row_with_calls(team, day))
      }
    }
  }

  // Nothing of this line is left open, so the next can't be taken for a part of it.
  claim if succeeds { not @rows.is_mid_row() }

  // Nothing is skipped: the line is parsed, and any row on it is either decoded or refused.
  claim csv.LineReader.add_line(_, line) called
  claim if succeeds {
    after csv.LineReader.add_line(_, _) returned outcome {
      outcome is :need_input or csv.LineReader.decode<Row> returned _
    }
  }

  match @rows.add_line(line) {
    :row => {
      row = @rows.decode<Row>(csv.RecordOptions { trim_cells: true })
      if row.calls > 0 and row.team is some(team) {
        @log.add_call(row.date, team)
      } else {
        @log.add_day(row.date)
      }
    }
    :need_input => @check_header()
    :invalid(kind) => fail csv.ParseError { line: @rows.error_line(), kind }
  }

  // CSV lets a cell span lines, but then two stray quotes would hide the rows between them.
  if @rows.is_mid_row() {
    fail csv.ParseError { line: @rows.line, kind: :unclosed_quote }
  }
}

pub fn Reader.finish(take self) -> UsageLog {
  claim identical(result, old @log)

  take @log
}

// Without this, a lone row would be taken for the header, and its calls lost.
fn Reader.check_header(self) {
  if @rows.names.is_empty() { return }
  for column in csv.column_names<Row>() {
    if not @rows.names.any(name => name.trim() == column) {
      fail csv.RecordError { column, line: @rows.line, message: "isn't in the header" }
    }
  }
}

pub fn parse(source: Str) -> UsageLog {
  claim if succeeds { matches_rows(result) and Reader.add_line never failed }

  var reader = Reader.new()
  for line in source.lines() { reader.add_line(line) }
  reader.finish()
}
