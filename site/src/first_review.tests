// The steps under "A first review" in README.md.
import test_tabs { css }
import ./steps {
  begin_with, figures, import_changes, on_card, queued, reword, rule_needs_work, sign,
}

with test_tabs

// They're indented as they'd be if they were copied from that file's text.
const items: List<Text> = [
  "       ID    | Kind        | Wording                              | Follows",
  "       REQ-1 | Requirement | A bolus is at most 25 mL.            |",
  "       DES-1 | Design      | The screen accepts up to 25 mL.      | REQ-1",
  "       DES-2 | Design      | The motor moves in steps of 0.05 mL. | REQ-1",
  "       SG-1  | Safeguard   | The motor is cut at 26 mL.           | DES-1",
  "       TST-1 | Test        | Force the motor on. It's cut.        | SG-1",
]

test "README.md's first review runs as it's shown" {
  tab = begin_with(items)
  import_changes(tab, 1, "       REQ-1 | A bolus is at most 10 mL.")
  expect queued(tab) == ["REQ-1 → DES-1", "REQ-1 → DES-2"]
  rule_needs_work(tab, "Accept at most 10 mL.")
  expect queued(tab) == ["REQ-1 → DES-2", "DES-1 → SG-1"]
  tab.click("Unaffected")
  rule_needs_work(tab, "Cut at 11 mL.")
  expect queued(tab) == ["SG-1 → TST-1"]
  tab.click("Unaffected")

  expect tab.is_visible("The change goes no further")
  tab.click("Read the report and sign off")
  expect figures(tab) == ["4 of 4", "2", "2", "1 of 1"]
  expect tab.texts(css(".rework .id, .reason > *")) == [
    "DES-1", "Accept at most 10 mL.", "From REQ-1",
    "SG-1", "Cut at 11 mL.", "From DES-1, after the change to REQ-1",
  ]

  sign(tab, "Ines")
  expect tab.count(css("#signature")) == 1
  reword(tab, "DES-1", "The screen accepts up to 10 mL.")
  expect on_card(tab) == ["REQ-1", "DES-1"] and tab.is_visible("Done")
}
