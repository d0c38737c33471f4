// Reads and writes items as a table: cells copied from a spreadsheet, CSV, or a Markdown table.
import csv
import ./cells { Line, drop_outer_bars, read_lines, separator_name, separator_of }
import ./columns { Layout, Purpose, read_headings, usual_layout }
import ./edits { Others, Problem, Proposal, Row, propose, tidy_id, tidy_wording }
import ./id_list { read_ids }
import ./trace { Items, Kind, Trace }

pub data Sheet {
  rows: List<Row> = [],
  problems: List<Problem> = [],
  ignored_columns: List<Text> = [],
}

pub fn read_sheet(text: Str, purpose: Purpose = :new_review) -> Sheet {
  separator = separator_of(text)
  var lines = read_lines(text, separator) catch problem { return Sheet { problems: [problem] } }
  if lines.is_empty() { return Sheet {} }
  if read_headings(lines[0].cells, purpose) is some(layout) {
    return read_rows(layout, lines[0].cells, lines[1..], separator)
  }

  if separator == '|' { drop_outer_bars(edit lines) }
  read_rows(usual_layout(lines), [], lines, separator)
}

fn read_rows(layout: Layout, headings: [Text], lines: [Line], separator: csv.Separator) -> Sheet {
  var sheet = Sheet { ignored_columns: ignored_columns(layout, headings, lines) }
  for line in lines {
    _ = sheet.rows.push(read_row(layout, line, separator)) catch problem {
      sheet.problems.push(problem)
    }
  }

  sheet
}

// A row that overruns its columns is refused, and so needs no warning.
fn ignored_columns(layout: Layout, headings: [Text], lines: [Line]) -> List<Text> {
  var names = layout.unread_headings(headings)
  if lines.any(
    line => layout.has_unnamed_text(line.cells) and not layout.is_overrun_by(line.cells)
  ) {
    names.push("one with no heading")
  }

  names
}

fn read_row(layout: Layout, line: Line, separator: csv.Separator) -> Row fails Problem {
  if layout.is_overrun_by(line.cells) {
    advice = "Put quotes round wording that has a {separator_name(separator)}."
    fail Problem { line: line.number, message: "There are more cells than columns. {advice}" }
  }

  var row = Row { id: "", wording: wording_in(layout, line), line: line.number }
  for place, column in layout.columns {
    match column {
      :id => row.id = tidy_id(cell_at(line, place))
      :kind => row.kind = read_kind(cell_at(line, place), line.number)
      :follows => {
        more = read_ids(cell_at(line, place), line.number)
        row.follows = Set.of((row.follows else []) + more).keys()
      }
      :wording | :new_wording | :other | :unnamed => {}
    }
  }

  row
}

fn cell_at(line: Line, place: Int) -> Text {
  tidy_wording(csv.unescape_formula(line.cells.get(place) else ""))
}

fn wording_in(layout: Layout, line: Line) -> Text {
  for place in layout.wording_places {
    wording = cell_at(line, place)
    if not wording.is_empty() { return wording }
  }

  ""
}

table kind_named(word: Str) -> Kind? {
  "requirement" or "req"                  => :requirement
  "design" or "specification"             => :design
  "safeguard" or "risk control" or "control" or "mitigation" => :safeguard
  "test" or "test case" or "verification" => :test
  else                                    => none
}

fn read_kind(cell: Str, line: Int) -> Kind? fails Problem {
  if cell.is_empty() { return none }
  kind_named(cell.lower_ascii()) else fail Problem {
    line,
    message: "“{cell}” isn't a kind. Use requirement, design, safeguard or test.",
  }
}

// What the items would be if this sheet were imported.
pub fn Sheet.propose(self, trace: Trace, others: Others = :keep) -> Proposal {
  if not @problems.is_empty() { return Proposal { items: trace.now, problems: @problems } }
  if @rows.is_empty() {
    return Proposal {
      items: trace.now,
      problems: [Problem { message: "There are no items here." }],
    }
  }

  propose(trace, @rows, others)
}

// The byte-order mark is for Excel, which would otherwise garble letters such as µ.
pub fn write_csv(rows: [List<Text>]) -> Text {
  var out = csv.Writer.for_people(',')
  for row in rows { out.write_row(row) }
  "\u{feff}{out.take_text()}"
}

pub fn write_items(items: Items) -> Text {
  rows: List<List<Text>> =
    items.map((id, item) => [id, item.kind.label, item.wording, item.follows.join(" ")])
  write_csv([["ID", "Kind", "Wording", "Follows"]] + rows)
}
