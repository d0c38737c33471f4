import test_tabs { BrowserTab, css, open_tab }

with test_tabs

const steps: List<Text> = [
  "Close the clamp on the line.",
  "Start the motor at its lowest speed.",
  "Wait until the alarm sounds.",
  "Write each dose in a log book.",
]

// Begins a review in which REQ-1 has these lines, and opens the dialog for its new wording.
fn open_importer(before: [Text]) -> BrowserTab {
  tab = open_tab("/")
  tab.paste("Linked items", "REQ-1,,\"{before.join("\n")}\",\nDES-1,,Below,REQ-1")
  tab.click("Start the review")
  tab.click("Import wording")
  tab
}

fn offer(tab: BrowserTab, after: [Text]) { tab.type("New wording", "REQ-1,\"{after.join("\n")}\"") }

test "a step that's moved to the end is marked there" {
  tab = open_importer(steps)
  offer(tab, steps[1..] + [steps[0]])
  tab.click("Import 1 change")
  expect tab.texts(css(".question del")) == [steps[0]] and tab.is_visible("Moved to here")
}

// Every choice of one or more of these lines, in every order.
fn arrangements(lines: [Text]) -> List<List<Text>> {
  var all = List<List<Text>>()
  for first in lines {
    all.push([first])
    for rest in arrangements(lines.filter(line => line != first)) { all.push([first] + rest) }
  }

  all
}

fn is_in_order_within(lines: [Text], wording: [Text]) -> Bool {
  lines == wording.filter(line => lines.has(line))
}

test "whatever is done to the lines, those with no mark are in both wordings, in the same order" {
  set_time_limit(120s)
  before = steps[..each(1..=steps.size)]
  tab = open_importer(before)
  for after in arrangements(steps).filter(lines => lines != before) {
    offer(tab, after)
    expect tab.count(css(".preview .prose-row")) >= after.size

    // A note that shows is part of its row's text.
    unmarked =
      tab.texts(css(".preview .prose-row:not(:has(ins, del))")).filter(line => steps.has(line))
    expect is_in_order_within(unmarked, before) and is_in_order_within(unmarked, after)
  }
}

const spacing_note = "Only the spacing changed."

test "a blank line that's added is pointed out on the card and in the report" {
  tab = open_importer(["One.", "Two."])
  offer(tab, ["One.", "", "Two."])
  tab.click("Import 1 change")
  expect tab.is_visible("REQ-1 → DES-1") and tab.has_text(css(".question"), spacing_note)
  tab.click("Report")
  expect tab.has_text(css(".report"), spacing_note)
}

const gaps: List<Text> = [" ", "  ", "\t", "\u{a0}", "\n", " \n", "\n ", "\n\n", "\n \n", "\n\n\n"]

test "every change has words marked, or else is said to be only in the spacing" {
  set_time_limit(120s)
  before = "One.{each(" ", "\n", "\n\n")}Two."
  tab = open_importer([before])
  for gap in gaps {
    offer(tab, ["One.{gap}Two."])
    expect tab.has_text(css("dialog"), spacing_note) == ("One.{gap}Two." != before)
    offer(tab, ["One.{gap}Three."])
    expect tab.has_text(css(".preview"), "Three") and tab.count(css(".preview ins")) > 0
    expect not tab.has_text(css("dialog"), spacing_note)
  }
}
