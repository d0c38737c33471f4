// Reads and writes items as a table: cells copied from a spreadsheet, CSV, or a Markdown table.
import csv
import ./edits {
  Others, Problem, Proposal, Row, id_separators, is_dash, propose, tidy_id, tidy_wording,
}
import ./trace { Id, Items, Kind, Trace }

type Column = id | kind | wording | new_wording | follows | other | unnamed

table column_named(heading: Str) -> Column {
  "id" or "key" or "item" or "item id" => :id
  "kind" or "type" or "item type"      => :kind
  "wording" or "text" or "description" => :wording
  "new wording"                        => :new_wording
  "follows" or "links" or "parent" or "parents" or "upstream" => :follows
  "traces to" or "depends on" or "implements" or "verifies" => :follows
  ""                                   => :unnamed
  else                                 => :other
}

table kind_named(word: Str) -> Kind? {
  "requirement" or "req"                  => :requirement
  "design" or "specification"             => :design
  "safeguard" or "risk control" or "control" or "mitigation" => :safeguard
  "test" or "test case" or "verification" => :test
  else                                    => none
}

pub data Sheet {
  rows: List<Row> = [],
  problems: List<Problem> = [],
  ignored_columns: List<Text> = [],
}

// The first cell is an ID or its heading, and neither can have a separator in it. So the first one
// in the text is the right one, however many commas the wording has.
fn separator_of(text: Str) -> csv.Separator {
  for byte in text.bytes {
    match byte {
      '\t' => return '\t'
      '|' => return '|'
      ';' => return ';'
      ',' => return ','
      else => {}
    }
  }

  ','
}

table separator_name(separator: csv.Separator) -> Str {
  '\t' => "tab"
  '|'  => "bar"
  ';'  => "semicolon"
  else => "comma"
}

// Markdown writes a bar in a cell as \|, which a CSV reader would split at. So it's read as \1, and
// every other backslash as \0.
fn hide_bars(text: Str) -> Text { text.replace(`\`, `\0`).replace(`\0|`, `\1`) }

fn show_bars(cell: Str) -> Text { cell.replace(`\1`, "|").replace(`\0`, `\`) }

// This is true of a blank row, and of the rule under a Markdown table's headings.
fn is_filler(cells: [Text]) -> Bool {
  cells.all(cell => cell.bytes.all(byte => byte is '-' | ':' | ' '))
}

// A dash is a bullet before the IDs on its line. After one it may stand for the IDs in between.
pub fn read_ids(cell: Str, line: Int? = none) -> List<Id> fails Problem {
  var ids = Set<Id>(), last_on_line: Id? = none
  var rest = cell
  while not rest.is_empty() {
    end = rest.bytes.find_in(id_separators) else rest.size
    word = tidy_id(rest[..end])
    is_mark = not word.is_empty() and word.chars.all(letter => letter == ':' or is_dash(letter))
    if is_mark and last_on_line is some(id) {
      fail Problem { line, message: "“{word}” after {id} may mean a range. List each ID instead." }
    }

    if not is_filler([word]) {
      ids.add(word)
      last_on_line = word
    }

    if rest.bytes.get(end) is some('\n' | '\r') { last_on_line = none }
    rest = rest[min(end + 1, rest.size)..]
  }

  ids.keys()
}

// The columns that aren't read, but have something in this row.
fn passed_over(columns: [Column], cells: [Text]) -> Set<Column> {
  var found = Set<Column>()
  for index, cell in cells {
    column = columns.get(index) else :unnamed
    if column is (:other | :unnamed) and not is_filler([cell]) { found.add(column) }
  }

  found
}

fn read_row(columns: [Column], cells: [Text], line: Int) -> Row fails Problem {
  var row = Row { id: "", wording: "", line }
  for index, column in columns {
    cell = tidy_wording(csv.unescape_formula(cells.get(index) else ""))
    match column {
      :id => row.id = tidy_id(cell)
      :wording if row.wording.is_empty() => row.wording = cell
      :new_wording if not cell.is_empty() => row.wording = cell
      :follows => row.follows = Set.of((row.follows else []) + read_ids(cell, line)).keys()
      :kind if not cell.is_empty() => row.kind = kind_named(cell.lower_ascii()) else fail Problem {
        line,
        message: "“{cell}” isn't a kind. Use requirement, design, safeguard or test.",
      }
      else => {}
    }
  }

  row
}

// Returns none if the cells aren't headings. Only the links can be spread over several columns.
fn read_headings(cells: [Text], is_import: Bool) -> List<Column>? {
  var columns = List<Column>()
  for cell in cells {
    column = column_named(cell.trim().lower_ascii())
    is_repeat = column is not (:follows | :unnamed) and columns.has(column)
    columns.push(if is_repeat { :other } else { column })
  }

  // A review begins with the items as they were before the change.
  if columns.find(:new_wording) is some(index) {
    if not columns.has(:wording) {
      columns[index] = :wording
    } else if not is_import {
      columns[index] = :other
    }
  }

  if columns.has(:id) and columns.has(:wording) { columns } else { none }
}

data Line { number: Int, cells: List<Text> }

// A Markdown table's outer bars make an empty cell at each end of a row. With no row that begins
// with a bar, one at the end comes before an empty Follows cell instead.
fn drop_outer_bars(edit lines: List<Line>) {
  if not lines.any(line => line.cells[0].is_blank()) { return }
  for edit line in lines {
    if line.cells[0].is_blank() { _ = line.cells.remove(0) }
    if line.cells[line.cells.size - 1].is_blank() { _ = line.cells.pop() }
  }
}

// The columns of a table that has no headings. An empty Follows column would drop every link, so
// there's only one if some row has a cell for it.
fn usual_columns(lines: [Line]) -> List<Column> {
  if lines[0].cells.size <= 2 { return [:id, :wording] }
  if lines.all(line => line.cells.size <= 3) { return [:id, :kind, :wording] }
  [:id, :kind, :wording, :follows]
}

// A quote that's left open runs on to the next one, and takes in the rows between them. The text is
// strict CSV, where each quote opens or closes a stretch, and a doubled one does both.
fn check_quotes(text: Str, separator: csv.Separator) fails Problem {
  var line = 1, cell_line = 1
  var is_quoted = false, has_break = false, has_separator = false
  for byte in text.bytes {
    if byte == '\n' { line += 1 }
    if byte == '"' {
      is_quoted = not is_quoted
    } else if is_quoted {
      if byte is ('\n' | '\r') { has_break = true }
      if byte == separator { has_separator = true }
    } else {
      (cell_line, has_break, has_separator) = (line, false, false)
    }

    if has_break and has_separator {
      name = separator_name(separator)
      fault = "A quoted cell that begins here has both a line break and a {name}"
      advice = "Close its quote, or take the {name} out."
      fail Problem {
        line: cell_line,
        message: "{fault}, so it may have taken in other rows. {advice}",
      }
    }
  }
}

// Leaves out the lines that are only filler.
fn read_lines(text: Str, separator: csv.Separator) -> List<Line> {
  has_bars = separator == '|'
  leniency = csv.Leniency { quotes: :allow_stray, trim_around_quotes: true }
  repaired = csv.repair(if has_bars { hide_bars(text) } else { text }, separator, leniency)

  // In CSV, such a cell is usually just prose with a comma in it.
  if separator is ('|' | '\t') { check_quotes(repaired, separator) }
  var reader = csv.reader(repaired, separator), lines = List<Line>()
  while reader.next() {
    cells: List<Text> = reader.row.map(cell => if has_bars { show_bars(cell) } else { cell })
    if not is_filler(cells) { lines.push(Line { number: reader.line, cells }) }
  }

  lines
}

pub fn read_sheet(text: Str, is_import: Bool = false) -> Sheet {
  separator = separator_of(text)
  var lines = read_lines(text, separator) catch failure {
    problem = match failure {
      Problem(found) => found
      csv.ParseError(error) => Problem {
        line: error.line,
        message: "This can't be read, as {error.kind.message()}.",
      }
    }

    return Sheet { problems: [problem] }
  }

  if lines.is_empty() { return Sheet {} }
  headings = read_headings(lines[0].cells, is_import)
  if headings is none and separator == '|' { drop_outer_bars(edit lines) }
  columns = headings else usual_columns(lines)
  var sheet = Sheet {}, has_unnamed_text = false
  for index, column in columns {
    if column == :other { sheet.ignored_columns.push(lines[0].cells[index].trim()) }
  }

  for line in lines[if headings is none { 0 } else { 1 }..] {
    unread = passed_over(columns, line.cells)

    // A separator in the wording makes the row too long, and pushes the rest into the next column.
    if line.cells.size > columns.size and not unread.is_empty() {
      advice = "Put quotes round wording that has a {separator_name(separator)}."
      sheet.problems.push(Problem {
        line: line.number,
        message: "There are more cells than columns. {advice}",
      })

      continue
    }

    if unread.has(:unnamed) { has_unnamed_text = true }
    _ = sheet.rows.push(read_row(columns, line.cells, line.number)) catch problem {
      sheet.problems.push(problem)
    }
  }

  if has_unnamed_text { sheet.ignored_columns.push("one with no heading") }
  sheet
}

// What the items would be if this sheet were imported.
pub fn Sheet.propose(self, trace: Trace, others: Others = :keep) -> Proposal {
  if not @problems.is_empty() { return Proposal { items: trace.now, problems: @problems } }
  if @rows.is_empty() {
    return Proposal {
      items: trace.now,
      problems: [Problem { message: "There are no items here." }],
    }
  }

  propose(trace, @rows, others)
}

// The byte-order mark is for Excel, which would otherwise garble letters such as µ.
pub fn write_csv(rows: [List<Text>]) -> Text {
  var out = csv.Writer.for_people(',')
  for row in rows { out.write_row(row) }
  "\u{feff}{out.take_text()}"
}

pub fn write_items(items: Items) -> Text {
  rows: List<List<Text>> =
    items.map((id, item) => [id, item.kind.label, item.wording, item.follows.join(" ")])
  write_csv([["ID", "Kind", "Wording", "Follows"]] + rows)
}
