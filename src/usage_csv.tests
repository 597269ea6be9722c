import ./helpers { day, log_of }
import ./usage_samples { Sample, header }

fn complaint(rows: Str) -> Text {
  _ = parse("date,team,calls\n{rows}") catch e { return "{e}" }
  "accepted"
}

test "a row with no calls covers its day, and adds no team" {
  source = "date,team,calls\n2027-01-01,ads,3\n2027-01-02,,0\n2027-01-04,maps,0\n"
  expect parse(source) == log_of("ads", "x.?.")
}

test "a row with no calls doesn't cancel one that has them" {
  expect parse("date,team,calls\n2027-01-01,ads,3\n2027-01-01,ads,0").last_call("ads") == day(0)
}

test "columns go by name, and others are ignored" {
  expect parse("calls, region, date, team\r\n\r\n1, eu, 2027-01-01, ads\r\n") == log_of("ads", "x")
}

test "a date may have a zone or a midnight time, and is the day as it's written" {
  suffix = each("", "Z", "+14:00", "-08:00", "T00:00:00", " 00:00:00", "T00:00:00.000")
  expect parse("date,team,calls\n2027-01-01{suffix},ads,1") == log_of("ads", "x")
}

test "a date can't have both, or any other time" {
  suffix = each("T00:00:00Z", " 00:00:00+01:00", "T00:00:01", "T00:00")
  expect parse("date,team,calls\n2027-01-01{suffix},ads,1") fails csv.RecordError { line: 2, .. }
}

test "a row that can't be trusted is refused, with its line" {
  row = each(
    "2027-01-01,,5",
    "2027-01-01,ads,",
    "2027-01-01,ads,-1",
    "2027-01-01,ads,99999999999999999999",
    "2027-02-30,ads,1",
    "2027-01-01,ads",
    "2027-01-01,\"ads,1\n2027-01-02,ads,1",
  )
  expect complaint("2027-01-01,ads,1\n{row}\n").contains("line 3")
}

test "a log without one of its columns is refused" {
  expect parse(
    each("date,team\n2027-01-01,ads", "date,calls\n2027-01-01,0")
  ) fails csv.RecordError { .. }
}

test "a log without its header is refused, and an empty one covers no day" {
  expect parse("2027-01-01,ads,1") fails csv.RecordError { .. }
  expect parse(each("", "date,team,calls")) == UsageLog.new()
}

test "every row with calls reaches the log, and no day without a row does" (sample: Sample) {
  var calls = Map<Team, Set<DayNumber>>()
  for row in sample.rows {
    if row.count.has_calls and row.caller is some(caller) {
      calls.get_or_insert(caller.team, Set()).add(day(row.on).day_number())
    }
  }

  log = parse(sample.source())
  expect log.calls == calls
  expect log.logged == Set.of(sample.rows.map(row => day(row.on).day_number()))
}

test "a bad row is refused wherever it is" (sample: Sample, position: u8, is_short: Bool) {
  var lines = sample.lines()
  at = 1 + Int(position) % lines.size
  lines.insert(at, if is_short { "2027-01-01" } else { sample.line(["2027-01-01", "", "5", "7"]) })
  if is_short {
    expect parse(lines.join("\n")) fails csv.ParseError { line: at + 1, kind: :wrong_cell_count }
  } else {
    expect parse(lines.join("\n")) fails csv.RecordError { line: at + 1, .. }
  }
}

test "two stray quotes in the team column can't swallow the calls between them" {
  rows = "2027-01-01,\"ads,0\n2027-01-01,maps,9\n2027-01-01,mail\",{each(0, 1)}\n"
  expect complaint(rows) == "a quote isn't closed, on line 2"
}

test "even a column that's ignored can't span lines" {
  expect parse("date,team,calls,note\n\n2027-01-01,ads,1,\"a\nb\"\n") fails csv.ParseError {
    line: 3,
    kind: :unclosed_quote,
  }
}

test "two ditto marks in a column of notes can't swallow the calls between them" {
  source = "date,team,calls,note\n2027-01-01,ads,0,\"\n2027-01-01,maps,900,\"\n"
  expect parse(source) fails csv.ParseError { line: 2, kind: :unclosed_quote }
}

test "a pair of stray quotes is refused, whichever rows and column it's in" (
  sample: Sample,
  position: u8,
  span: u8,
) {
  if sample.rows.is_empty() { return }
  var grid = [header] + sample.rows.map(row => row.cells())
  opens = Int(position) % sample.rows.size
  closes = min(opens + 1 + Int(span) % 3, sample.rows.size)
  column = each(0..4)
  grid[opens][column].insert(0, `"`)
  grid[closes][column].add(`"`)
  expect parse(grid.map(cells => sample.line(cells)).join("\n")) fails _
}

test "a note that only resembles a row changes nothing" (sample: Sample) {
  note = each(
    `"2027-01-01,maps,9,7"`,
    `"Moves on: ""2027-01-31"""`,
    `"ads, mail, maps, and payroll move on 2027-01-31, they say"`,
  )
  grid = [header] + sample.rows.map(row => row.cells())
  lines = grid.map(cells => sample.line(cells[..3] + [note]))
  expect parse(lines.join("\n")) == parse(sample.source())
}

test "a cell that spans lines is refused where its row begins, whatever it holds" (
  sample: Sample,
  position: u8,
  hidden: Text,
) {
  var grid = [header] + sample.rows.map(row => row.cells())
  at = Int(position) % grid.size
  edit cell = grid[at][each(0..4)]
  cell = `"` + cell.replace(`"`, "") + each("\n", "\r\n") + hidden.replace(`"`, `""`) + `"`
  source = grid.map(cells => sample.line(cells)).join("\n")
  expect parse(source) fails csv.ParseError { line: at + 1, kind: :unclosed_quote }
}
