import test_tabs { BrowserTab, css }
import ./steps { begin_with, import_changes, open_import, retype_import }

with test_tabs

const procedure: List<Text> = [
  "Close the clamp on the line.",
  "Start the motor at its lowest speed.",
  "Wait until the alarm sounds.",
  "Write each dose in a log book.",
]

// A review in which REQ-1 has these lines.
fn begin_with_wording(lines: [Text]) -> BrowserTab {
  begin_with(["REQ-1,,\"{lines.join("\n")}\",", "DES-1,,Below,REQ-1"])
}

// The row that gives REQ-1 these lines instead.
fn row_for(lines: [Text]) -> Text { "REQ-1,\"{lines.join("\n")}\"" }

test "a step that's moved to the end is marked there" {
  tab = begin_with_wording(procedure)
  import_changes(tab, 1, row_for(procedure[1..] + [procedure[0]]))
  expect tab.texts(css(".question del")) == [procedure[0]] and tab.is_visible("Moved to here")
}

// Every choice of one or more of these lines, in every order.
fn arrangements(lines: [Text]) -> List<List<Text>> {
  var all = List<List<Text>>()
  for first in lines {
    all.push([first])
    for rest in arrangements(lines.filter(line => line != first)) { all.push([first] + rest) }
  }

  all
}

fn is_in_order_within(lines: [Text], wording: [Text]) -> Bool {
  lines == wording.filter(line => lines.has(line))
}

test "the lines with no mark in a rewording are in both wordings, in the same order" {
  set_time_limit(120s)
  before = procedure[..each(1..=procedure.size)]
  tab = begin_with_wording(before)
  open_import(tab)
  for after in arrangements(procedure).filter(lines => lines != before) {
    retype_import(tab, row_for(after))
    expect tab.count(css(".preview .prose-row")) >= after.size

    // A note that shows is part of its row's text.
    unmarked =
      tab.texts(css(".preview .prose-row:not(:has(ins, del))")).filter(line => procedure.has(line))
    expect is_in_order_within(unmarked, before) and is_in_order_within(unmarked, after)
  }
}

const spacing_note = "Only the spacing changed."

test "a blank line that's added is pointed out on the card and in the report" {
  tab = begin_with_wording(["One.", "Two."])
  import_changes(tab, 1, row_for(["One.", "", "Two."]))
  expect tab.is_visible("REQ-1 → DES-1") and tab.has_text(css(".question"), spacing_note)
  tab.click("Report")
  expect tab.has_text(css(".report"), spacing_note)
}

const gaps: List<Text> = [" ", "  ", "\t", "\u{a0}", "\n", " \n", "\n ", "\n\n", "\n \n", "\n\n\n"]

test "every change has words marked, or else is said to be only in the spacing" {
  set_time_limit(120s)
  before = "One.{each(" ", "\n", "\n\n")}Two."
  tab = begin_with_wording([before])
  open_import(tab)
  for gap in gaps {
    retype_import(tab, row_for(["One.{gap}Two."]))
    expect tab.has_text(css("dialog"), spacing_note) == ("One.{gap}Two." != before)
    retype_import(tab, row_for(["One.{gap}Three."]))
    expect tab.has_text(css(".preview"), "Three") and tab.count(css(".preview ins")) > 0
    expect not tab.has_text(css("dialog"), spacing_note)
  }
}
