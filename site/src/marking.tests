import random
import test_tabs { BrowserTab, css, open_tab }

with test_tabs

const steps: List<Text> = [
  "Close the clamp on the line.",
  "Start the motor at its lowest speed.",
  "Wait until the alarm sounds.",
  "Write each dose in a log book.",
]

// Opens the card for a requirement whose lines have been changed.
fn open_change(before: [Text], after: [Text]) -> BrowserTab {
  tab = open_tab("/")
  tab.paste("Linked items", "REQ-1,,\"{before.join("\n")}\",\nDES-1,,Below,REQ-1")
  tab.click("Start the review")
  tab.click("Import wording")
  tab.paste("New wording", "REQ-1,\"{after.join("\n")}\"")
  tab.click("Import 1 change")
  tab
}

test "a step that's moved to the end is marked there" {
  tab = open_change(steps, steps[1..] + [steps[0]])
  expect tab.texts(css(".question del")) == [steps[0]] and tab.is_visible("Moved to here")
}

fn is_in_order_within(lines: [Text], wording: [Text]) -> Bool {
  lines == wording.filter(line => lines.has(line))
}

test "whatever is done to the lines, those with no mark are in both wordings, in the same order" (
  seed: u32,
) {
  set_time_limit(120s)
  var rng = random.new(seed)
  var before = rng.sample(steps, rng.between(1, steps.size))
  var after = rng.sample(steps, rng.between(1, steps.size))
  rng.shuffle(edit before)
  rng.shuffle(edit after)
  if before == after { return }

  // A note that shows is part of its row's text.
  unmarked = open_change(before, after)
    .texts(css(".question .prose-row:not(:has(ins, del))"))
    .filter(line => steps.has(line))
  expect is_in_order_within(unmarked, before) and is_in_order_within(unmarked, after)
}
