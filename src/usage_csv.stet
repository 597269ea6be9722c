// Reads a usage log from CSV a line at a time, so that a long one needn't fit in memory.
import csv
import time { Date }
import ./plan { Team }
import ./usage { UsageLog }

// A row with no calls says only that the log covers its day, so it needs no team. Calls without one
// are refused, since they'd hold nobody's clock.
data Row { date: Date, team: Team?, calls: Size }
  where calls == 0 or team is not none, "calls need a team"

Row is csv.Csv

pub unique type Reader { rows: csv.LineReader, log: UsageLog }

pub fn Reader.new() -> Reader {
  Reader { rows: csv.named_line_reader(','), log: UsageLog.new() }
}

pub fn Reader.add_line(edit self, line: [u8]) {
  match @rows.add_line(line) {
    :row => {
      row = @rows.decode<Row>(csv.RecordOptions { trim_cells: true })
      if row.calls > 0 and row.team is some(team) {
        @log.add_call(row.date, team)
      } else {
        @log.add_day(row.date)
      }
    }
    :need_input => @check_header()
    :invalid(kind) => fail @error(kind)
  }
}

// Fails if the input ended inside quotes, which would have swallowed the rows after them.
pub fn Reader.finish(take self) -> UsageLog {
  if @rows.end() is :invalid(kind) { fail @error(kind) }
  take @log
}

// Without this, a lone row would be taken for the header, and its calls lost.
fn Reader.check_header(self) {
  if @rows.names.is_empty() { return }
  for column in csv.column_names<Row>() {
    if not @rows.names.any(name => name.trim() == column) {
      fail csv.RecordError { column, line: @rows.line, message: "isn't in the header" }
    }
  }
}

fn Reader.error(self, kind: csv.ErrorKind) -> csv.ParseError {
  csv.ParseError { line: @rows.error_line(), kind }
}

pub fn parse(source: Str) -> UsageLog {
  var reader = Reader.new()
  for line in source.lines() { reader.add_line(line) }
  reader.finish()
}
