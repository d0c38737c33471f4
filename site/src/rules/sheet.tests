import ./fixtures { small_items }

fn summary(text: Str) -> List<Text> {
  sheet = read_sheet(text)
  sheet.problems.map(problem => problem.words()) + sheet.rows.map(row => {
    "{row.id}/{row.kind?.name else "?"}/{row.wording}/{row.follows?.join("+") else "?"}"
  })
}

test "cells from a spreadsheet are found by their headings" {
  text = "Type\tOwner\tID\tText\tParent\tVerifies\nTest case\tAl\ttc-1\t Wait, then go \td1; d2\tS1, D1\n"
  expect summary(text) == ["TC-1/test/Wait, then go/D1+D2+S1"]
  expect read_sheet(text).ignored_columns == ["Owner"]
}

test "a Markdown table is read" {
  text =
    "| ID | Kind | Wording | Follows |\n|---|:-:|---|---|\n| S1 | Risk control | Stop, now | - |\n"
  expect summary(text) == ["S1/safeguard/Stop, now/"]
}

test "a table is read without its headings" {
  expect summary("R1\tOne, two, three, four") == ["R1/?/One, two, three, four/?"]
  expect summary("R1,req,Top\nD1,design,\"A, b\",R1")
    == ["R1/requirement/Top/", "D1/design/A, b/R1"]
}

test "quotes in the wording are kept" {
  expect summary("R1\tA 5\" screen\nR2\t\"Start\" is green")
    == ["R1/?/A 5\" screen/?", "R2/?/\"Start\" is green/?"]
}

test "wording that a comma would cut short is refused, with its line" {
  expect summary("ID,Wording\n\nR1,Stop, unless it's safe")
    == ["Line 3: There are more cells than columns. Put quotes round wording that has a comma."]
  expect summary("R1,wish,Text")
    == ["Line 1: “wish” isn't a kind. Use requirement, design, safeguard or test."]
  expect summary("R1,\"Open") == ["Line 1: This can't be read, as a quote isn't closed."]
}

const low_battery = """
  | ID    | Kind        | Wording                       | Follows |
  |-------|-------------|-------------------------------|---------|
  | REQ-1 | Requirement | Warn of a low battery.        |         |
  | DES-1 | Design      | "Low battery is shown at 10%. | REQ-1   |
  | SG-1  | Safeguard   | A buzzer sounds.              | REQ-1   |
  | DES-2 | Design      | The screen is at least 5"     | REQ-1   |
  """

fn refused_lines(text: Str) -> List<Int?> { read_sheet(text).problems.map(problem => problem.line) }

test "a quote that takes in the rows below it is refused where it begins" {
  with_tabs = low_battery.lines().filter(line => not line.contains("--")).join("\n")
  expect refused_lines(low_battery) == [4] and refused_lines(with_tabs.replace("|", "\t")) == [3]
  expect summary(low_battery.replace("Low battery", `Low battery"`)) == [
    "REQ-1/requirement/Warn of a low battery./",
    `DES-1/design/"Low battery" is shown at 10%./REQ-1`,
    "SG-1/safeguard/A buzzer sounds./REQ-1",
    `DES-2/design/The screen is at least 5"/REQ-1`,
  ]
}

test "a quoted cell may have a line break or the separator, and in CSV both" {
  expect summary("R1\t\"One,\nor | two\"\nR2\t\"Low\thigh\"")
    == ["R1/?/One,\nor | two/?", "R2/?/Low\thigh/?"]
  expect summary("R1|\"One\nor \\| two\"") == ["R1/?/One\nor | two/?"]
  expect summary("R1,\"One,\ntwo\"") == ["R1/?/One,\ntwo/?"]
  expect summary("R1;\"One;\ntwo\"") == ["R1/?/One;\ntwo/?"]
}

const three_rules = "ID\tWording\tFollows\tVerifies\nREQ-1\tOne\nREQ-2\tTwo\nREQ-3\tThree\n"

// What DES-1 follows with these cells for its links, or why it's refused.
fn links_from(cells: Str) -> Text {
  proposal = read_sheet("{three_rules}DES-1\tThe screen\t{cells}").propose(Trace {})
  proposal.problems.first()?.words() else proposal.items["DES-1"].follows.join("+")
}

test "a range of links is refused, with its line" {
  mark = each("-", "--", ":")
  expect links_from("REQ-1 {mark} REQ-3")
    == "Line 5: “{mark}” after REQ-1 may mean a range. List each ID instead."
}

test links_from {
  "REQ-1 REQ-3"          => "REQ-1+REQ-3"
  "\"- REQ-1\n- REQ-3\"" => "REQ-1+REQ-3"
  "REQ-1\t-"             => "REQ-1"
  "REQ-1\t- REQ-3"       => "REQ-1+REQ-3"
  "-"                    => ""
}

test "a bar that's escaped in a Markdown table stays in the wording" {
  expect summary("| ID | Wording |\n|-|-|\n| R1 | Low \\| high |\n| R2 | If \\|error\\| > 5 |")
    == ["R1/?/Low | high/?", "R2/?/If |error| > 5/?"]
}

test "a backslash is kept, unless it escapes a bar in a table of bars" {
  expect summary(`R1 | Log to C:\1\0\\ \| D:\`) == [`R1/?/Log to C:\1\0\\ | D:\/?`]
  expect summary(`R1,Match a\|b`) == [`R1/?/Match a\|b/?`]
}

test "a row that spills into a column that isn't read is refused" {
  expect summary("| ID | Wording |\n|-|-|\n| R1 | Alarm on low | high pressure |")
    == ["Line 3: There are more cells than columns. Put quotes round wording that has a bar."]
  expect summary("ID,Wording,Owner\nR1,At most 1,5 mL,")
    == ["Line 2: There are more cells than columns. Put quotes round wording that has a comma."]
}

test "links under no heading aren't passed over in silence" {
  expect read_sheet("ID\tWording\tFollows\t\nD1\tScreen\tR1\tR2").ignored_columns
    == ["one with no heading"]
}

table Style  | between: Str | edge: Str {
  commas     | ","          | ""
  semicolons | ";"          | ""
  tabs       | "\t"         | ""
  bars       | "|"          | ""
  markdown   | "|"          | "|"
}

fn Style.line(self, cells: [Text]) -> Text { "{@edge}{cells.join(@between)}{@edge}\n" }

fn Style.escape(self, cell: Str) -> Text {
  if self == :markdown { cell.replace("|", "\\|") } else { "\"{cell}\"" }
}

table Extra | heading: Str | cell: Str {
  kind      | "Kind"       | "Design"
  follows   | "Follows"    | "R1"
  owner     | "Owner"      | "Al"
  unnamed   | ""           | "Al"
}

type PartCount = Int where 1 <= it <= 3

test "in any table, wording is read whole, and is refused only for a separator that isn't escaped" (
  style: Style,
  extras: [(Extra, Bool); 3],
  wording_at: u8,
  parts: PartCount,
  is_escaped: Bool,
) {
  wording = List.filled(parts, Text("low")).join(style.between)
  var headings: List<Text> = ["ID"], cells: List<Text> = ["D1"]
  for (extra, is_filled) in extras {
    if headings.has(extra.heading) { continue }
    headings.push(extra.heading)
    cells.push(if is_filled { extra.cell } else { "" })
  }

  place = 1 + Int(wording_at) % headings.size
  headings.insert(place, "Wording")
  cells.insert(place, if is_escaped { style.escape(wording) } else { wording })
  sheet = read_sheet(style.line(headings) + style.line(cells))
  proposal = sheet.propose(Trace { before: small_items(), now: small_items() })
  expect proposal.problems.is_empty() == (is_escaped or parts == 1)
  if proposal.problems.is_empty() {
    expect proposal.items["D1"].wording == wording
    if cells.has("Al") { expect not sheet.ignored_columns.is_empty() }
  }
}

table Quoting | cell: Str {
  plain       | "Low"
  quoted      | `"Low"`
  first_word  | `"Low" shows`
  inches      | `A 5" screen`
  ends_in_one | `At least 5"`
  two_lines   | "\"Low\nbattery\""
  left_open   | `"Low`
}

table LineEnd | text: Str {
  unix        | "\n"
  windows     | "\r\n"
  old_mac     | "\r"
}

test "with bars or tabs, every row is read, or the first quote that's left open is named" (
  rows: [(Bool, Quoting); 4],
  line_end: LineEnd,
) {
  style = each(Style.tabs, Style.bars, Style.markdown)
  var lines: List<Text> = [style.line(["ID", "Notes", "Wording", "Follows"])]
  var line = 1, left_open_at = List<Int?>()
  for index, (has_long_note, quoting) in rows {
    note = if has_long_note { Quoting.two_lines } else { Quoting.plain }
    lines.push(style.line(["R{index}", note.cell, quoting.cell, "R9"]))
    line += note.cell.lines().size
    if quoting == :left_open { left_open_at.push(line) }
    line += quoting.cell.lines().size - 1
  }

  text = lines.map(written => written[..written.size - 1]).join(line_end.text)
  if left_open_at.is_empty() {
    expect read_sheet(text).rows.map(row => row.id) == ["R0", "R1", "R2", "R3"]
  } else {
    expect refused_lines(text) == left_open_at[..1]
  }
}

table Word | text: Str | is_id: Bool {
  first    | "REQ-1"   | true
  last     | "REQ-3"   | true
  dash     | "-"       | false
  dashes   | "--"      | false
  colon    | ":"       | false
}

table Gap   | text: Str {
  space     | " "
  comma     | ", "
  semicolon | ";"
}

type LinkLines = List<List<Word>> where it.size <= 3

test "a cell of links is read whole, unless a mark comes after an ID on one of its lines" (
  lines: LinkLines,
  gap: Gap,
  line_end: LineEnd,
) {
  cell = lines.map(words => words.map(word => Text(word.text)).join(gap.text)).join(line_end.text)
  found = links_from("\"{cell}\"")
  if lines.all(words => words == words.sorted_by(word => word.is_id)) {
    ids: List<Text> = lines.flat_map(words => words.filter(word => word.is_id)).map(id => id.text)
    expect found == Set.of(ids).keys().join("+")
  } else {
    expect found.starts_with("Line 5: ") and found.ends_with("List each ID instead.")
  }
}

test "a range with a word processor's dash is refused, with the advice to list each ID" {
  expect links_from("REQ-1 {each("–", "—", "\u{2212}")} REQ-3").ends_with("List each ID instead.")
}

type Width = Int where 2 <= it <= 4

fn narrowed(width: Width, cells: [Text]) -> List<Text> {
  if width == 2 { [cells[0], cells[2]] } else { copy cells[..width] }
}

test "a table changes links only if it has a column for them" (
  style: Style,
  width: Width,
  has_headings: Bool,
) {
  var text = ""
  if has_headings {
    text.add(style.line(narrowed(width, ["ID", "Kind", "Wording", "Follows"])))
  }

  for id, item in small_items() {
    text.add(style.line(narrowed(width, [id, item.kind.name, "New", ""])))
  }

  proposal = read_sheet(text).propose(Trace { before: small_items(), now: small_items() })
  expect proposal.problems.is_empty()
  for id, item in small_items() {
    expect proposal.items[id].follows == if width == 4 { [] } else { item.follows }
  }
}

// A selection can miss the first bar or the last.
type Selection = whole | after_first_bar | before_last_bar

test "rows with outer bars and no headings read as they do without them" (
  width: Width,
  links: [Bool; 3],
  selection: Selection,
) {
  var plain = "", barred = ""
  for index, has_link in links {
    follows = if has_link { " R1 " } else { " " }
    cells = narrowed(width, [" D{index} ", " Design ", ` Low \| high `, follows])
    plain.add(Style.bars.line(cells))
    barred.add(Style.markdown.line(cells))
  }

  copied: Text = match selection {
    :whole => barred
    :after_first_bar => barred[1..]
    :before_last_bar => barred[..barred.size - 2]
  }

  expect read_sheet(copied) == read_sheet(plain) and read_sheet(plain).rows.size == 3
}

test "a line of unseen space among rows with outer bars is refused, as it is without them" {
  space = each("\t", "\u{a0}")
  sheet = read_sheet("| REQ-1 | One |\n{space}\n| REQ-2 | Two |")
  expect sheet == read_sheet("REQ-1 | One\n{space}\nREQ-2 | Two")
  expect sheet.propose(Trace {}).problems.map(problem => problem.words())
    == ["Line 2: The ID is missing."]
}

test "headings alone don't remove every item" {
  trace = Trace { before: small_items(), now: small_items() }
  expect read_sheet("ID,Wording").propose(trace, :remove).problems.size == 1
}

test "items that are written out read back the same" (wording: Text) {
  var items = small_items()
  items["R1"].wording = tidy_wording("={wording}.")
  proposal = read_sheet(write_items(items)).propose(Trace {})
  expect proposal.problems.is_empty() and proposal.items == items
}

test "wording with doubled carriage returns isn't changed by being written out and read again" {
  items = read_sheet("REQ-1,\"Stop.\r\r\nWait.\"").propose(Trace {}).items
  expect read_sheet(write_items(items)).propose(Trace {}).items == items
  expect items["REQ-1"].wording == "Stop.\nWait."
}

test "no text makes the reader panic" (text: Text) { _ = read_sheet(text).propose(Trace {}) }
