// Usage logs for tests to generate, written in the many ways that an export might write them.
import ./helpers { day }

pub table Caller | team: Str    | cell: Str {
  ads            | "ads"        | "ads"
  padded         | "ads"        | " ads "
  capital        | "Ads"        | "Ads"
  quoted         | `maps, "EU"` | `"maps, ""EU"""`
  null           | "null"       | "null"
}

pub table Count | cell: Str    | has_calls: Bool {
  zero          | "0"          | false
  quoted_zero   | `"0"`        | false
  one           | "1"          | true
  padded        | " 10 "       | true
  huge          | "4294967296" | true
}

// There are few days, so that rows often share one.
pub type SampleDay = Int where 0 <= it < 6
pub type Rotation = Int where 0 <= it < 4

pub data SampleRow { on: SampleDay, caller: Caller?, count: Count, follows_blank_line: Bool }
  where caller is not none or not count.has_calls

pub data Sample { rows: List<SampleRow>, rotation: Rotation, uses_crlf: Bool, ends_last_line: Bool }

pub const header: List<Text> = ["date", "team", "calls", "region"]

pub fn SampleRow.cells(self) -> List<Text> {
  ["{day(@on)}", @caller?.cell else "", @count.cell, "7"]
}

// The header, and then a line for each row.
pub fn Sample.lines(self) -> List<Text> {
  var lines: List<Text> = [@line(header)]
  for row in @rows {
    if row.follows_blank_line { lines.push("") }
    lines.push(@line(row.cells()))
  }

  lines
}

pub fn Sample.line(self, cells: List<Text>) -> Text {
  (cells[@rotation..] + cells[..@rotation]).join(",")
}

pub fn Sample.source(self) -> Text {
  ending = if @uses_crlf { "\r\n" } else { "\n" }
  @lines().join(ending) + if @ends_last_line { ending } else { "" }
}
