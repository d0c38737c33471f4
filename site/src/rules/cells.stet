// Splits a pasted table into lines of cells, with no thought for what the cells mean.
import csv
import ./edits { Problem }

pub data Line { number: Int, cells: List<Text> }

// The first cell is an ID or its heading, and neither can have a separator in it. So the first one
// in the text is the right one, however many commas the wording has.
pub fn separator_of(text: Str) -> csv.Separator {
  for byte in text.bytes {
    match byte {
      '\t' => return '\t'
      '|' => return '|'
      ';' => return ';'
      ',' => return ','
      else => {}
    }
  }

  ','
}

pub table separator_name(separator: csv.Separator) -> Str {
  '\t' => "tab"
  '|'  => "bar"
  ';'  => "semicolon"
  else => "comma"
}

// Markdown writes a bar in a cell as \|, which a CSV reader would split at. So it's read as \1, and
// every other backslash as \0.
fn hide_bars(text: Str) -> Text { text.replace(`\`, `\0`).replace(`\0|`, `\1`) }

fn show_bars(cell: Str) -> Text { cell.replace(`\1`, "|").replace(`\0`, `\`) }

// A cell of only hyphens and colons is as good as empty. It's how people write "nothing here", and
// how Markdown draws the rule under its headings.
pub fn has_text(cell: Str) -> Bool { cell.bytes.any(byte => byte is not ('-' | ':' | ' ')) }

// A quote that's left open runs on to the next one, and takes in the rows between them. The text is
// strict CSV, where each quote opens or closes a stretch, and a doubled one does both.
fn check_quotes(text: Str, separator: csv.Separator) fails Problem {
  var line = 1, cell_line = 1
  var is_quoted = false, has_break = false, has_separator = false
  for byte in text.bytes {
    if byte == '\n' { line += 1 }
    if byte == '"' {
      is_quoted = not is_quoted
    } else if is_quoted {
      if byte is ('\n' | '\r') { has_break = true }
      if byte == separator { has_separator = true }
    } else {
      (cell_line, has_break, has_separator) = (line, false, false)
    }

    if has_break and has_separator {
      name = separator_name(separator)
      fault = "A quoted cell that begins here has both a line break and a {name}"
      advice = "Close its quote, or take the {name} out."
      fail Problem {
        line: cell_line,
        message: "{fault}, so it may have taken in other rows. {advice}",
      }
    }
  }
}

fn split_lines(text: Str, separator: csv.Separator) -> List<Line> {
  has_bars = separator == '|'
  leniency = csv.Leniency { quotes: :allow_stray, trim_around_quotes: true }
  repaired = csv.repair(if has_bars { hide_bars(text) } else { text }, separator, leniency)

  // In CSV, such a cell is usually just prose with a comma in it.
  if separator is ('|' | '\t') { check_quotes(repaired, separator) }
  var reader = csv.reader(repaired, separator), lines = List<Line>()
  while reader.next() {
    cells: List<Text> = reader.row.map(cell => if has_bars { show_bars(cell) } else { cell })
    if cells.any(cell => has_text(cell)) { lines.push(Line { number: reader.line, cells }) }
  }

  lines
}

// Leaves out the lines that have no text.
pub fn read_lines(text: Str, separator: csv.Separator) -> List<Line> fails Problem {
  split_lines(text, separator) catch csv.ParseError(error) {
    fail Problem { line: error.line, message: "This can't be read, as {error.kind.message()}." }
  }
}

// A Markdown table's outer bars make an empty cell at each end of a row. With no row that begins
// with a bar, one at the end comes before an empty Follows cell instead.
pub fn drop_outer_bars(edit lines: List<Line>) {
  if not lines.any(line => line.cells[0].is_blank()) { return }
  for edit line in lines {
    if line.cells[0].is_blank() { _ = line.cells.remove(0) }
    if line.cells.last() is some(last) and last.is_blank() { _ = line.cells.pop() }
  }
}
