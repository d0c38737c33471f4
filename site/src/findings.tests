import test_tabs { BrowserTab, css, role }
import ./steps {
  can_sign, downloaded_rows, figures, first_pass, go_to, open_item, queued, reword, take_back,
}

with test_tabs

fn offered(tab: BrowserTab) -> List<Text> { tab.texts(css(".verdict strong")) }

fn to_check(tab: BrowserTab) -> List<Text> { tab.texts(css(".asked-for, .since")) }

// The first pass, and then the design is reworked.
fn reworked() -> BrowserTab {
  tab = first_pass()
  reword(tab, "DES-1", "The screen accepts up to 10 mL.")
  tab
}

test "a card marks what was done since the latest Needs work, and offers Done only for that" {
  tab = reworked()
  expect to_check(tab) == ["Accept 10 mL", "DES-1 has been reworded since then."]
  expect tab.texts(css(".to-check del, .to-check ins")) == ["25", "10"]
  expect offered(tab) == ["Done", "Still needs work"]
  tab.click("DES-1 → SG-1")
  expect to_check(tab) == ["Cut at 11 mL", "Nothing has changed in SG-1 since then."]
  expect offered(tab) == ["Not needed", "Still needs work"]
}

test "Still needs work keeps the reason unless she types another" {
  tab = reworked()
  tab.type("Reason", "Accept 5 mL")
  tab.click("Still needs work")
  tab.type("Reason", " ")
  tab.click("Still needs work")
  expect tab.texts(css(".carried"))
    == ["DES-1 needs work: Accept 5 mL", "SG-1 needs work: Cut at 11 mL"]

  reword(tab, "DES-1", "The screen accepts up to 5 mL.")
  expect to_check(tab)[0] == "Accept 5 mL"
  expect tab.texts(css(".to-check del, .to-check ins")) == ["10", "5"]
}

test "Done and Not needed share Unaffected's key, and the record names them" {
  tab = reworked()
  expect tab.has_text(css(".keys"), "Done") and tab.has_text(css(".keys"), "Still needs work")
  for _ in 0..2 { tab.press("ctrl+.") }
  expect tab.texts(css(".question [role=alert]"))
    == ["Say why the work isn't needed. It goes in the report."]
  tab.type("Reason", "26 mL is still safe")
  tab.press("ctrl+.")
  go_to(tab, "Report")
  expect tab.texts(css(".history .badge:not(.lapsed)")) == ["Done", "Not needed"]
}

test "a Done that's taken back leaves its finding to check" {
  tab = reworked()
  tab.click("Done")
  take_back(tab, "REQ-1", "DES-1")
  expect to_check(tab)[0] == "Accept 10 mL" and offered(tab)[0] == "Done"
}

test "a finding keeps its link in the queue when the change no longer comes to it" {
  tab = reworked()
  tab.click("Done")
  tab.click("Not needed")
  expect figures(tab)[0] == "1 of 3" and tab.is_focused("Reason")
  tab.type("Reason", "26 mL is still safe")
  tab.click("Not needed")
  expect queued(tab) == ["SG-1 → TST-1"] and figures(tab) == ["2 of 3", "2", "1", "0 of 1"]
  expect not can_sign(tab)

  go_to(tab, "Queue")
  tab.type("Reason", "The cut-off stays")
  tab.click("Not needed")
  expect figures(tab) == ["3 of 3", "3", "0", "1 of 1"] and can_sign(tab)
}

test "doing the rework keeps the rework list, with every finding to check" {
  tab = first_pass()
  open_item(tab, "DES-1")
  tab.type("Wording", "The screen accepts up to 10 mL.")
  expect tab.texts(css(".forecast"))
    == ["3 verdicts will lapse. 3 links will join the queue. 3 findings will become To check."]
  tab.click("Save")
  go_to(tab, "Queue")
  expect queued(tab) == ["REQ-1 → DES-1", "DES-1 → SG-1", "SG-1 → TST-1"]
  expect figures(tab) == ["0 of 3", "0", "3", "0 of 1"]
  tab.click("SG-1 → TST-1")
  expect offered(tab)[0] == "Not needed"

  go_to(tab, "Report")
  expect tab.texts(css(".rework .id, .rework .reason span, .rework .state")) == [
    "DES-1", "Accept 10 mL", "To check", "SG-1", "Cut at 11 mL", "To check", "TST-1",
    "Check 11.5 mL", "To check",
  ]
  tab.click(role(:button, "Rework list"))
  expect downloaded_rows(tab).map(row => ([row[0]] + row[3..]).join(" | ")) == [
    "ID | Reason | From | After the change to | Review | State",
    "DES-1 | Accept 10 mL | REQ-1 | REQ-1 | Draft | To check",
    "SG-1 | Cut at 11 mL | DES-1 | REQ-1 | Draft | To check",
    "TST-1 | Check 11.5 mL | SG-1 | REQ-1 | Draft | To check",
  ]
}
