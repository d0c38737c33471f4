import test_tabs { BrowserTab, css, role, wait }
import ./steps {
  begin_with, can_sign, downloaded_rows, figures, first_pass, go_to, import_changes, limits,
  map_statuses, open_item, queued, remove, reword, rule_needs_work, sign, take_back,
}

with test_tabs

fn verdict_buttons(tab: BrowserTab) -> List<Text> { tab.texts(css(".verdict strong")) }

fn to_check(tab: BrowserTab) -> List<Text> { tab.texts(css(".asked-for, .since")) }

// The first pass, and then the design is reworked.
fn reworked() -> BrowserTab {
  tab = first_pass()
  reword(tab, "DES-1", "The screen accepts up to 10 mL.")
  tab
}

test "a card marks what was done since the latest Needs work, and offers Done only for that" {
  tab = reworked()
  expect to_check(tab) == ["Accept 10 mL", "DES-1 has been reworded since then."]
  expect tab.texts(css(".to-check del, .to-check ins")) == ["25", "10"]
  expect verdict_buttons(tab) == ["Done", "Still needs work"]
  tab.click("DES-1 → SG-1")
  expect to_check(tab) == ["Cut at 11 mL", "Nothing has changed in SG-1 since then."]
  expect verdict_buttons(tab) == ["Not needed", "Still needs work"]
}

test "Still needs work keeps the reason unless she types another" {
  tab = reworked()
  tab.type("Reason", "Accept 5 mL")
  tab.click("Still needs work")
  tab.type("Reason", " ")
  tab.click("Still needs work")
  expect tab.texts(css(".carried"))
    == ["DES-1 needs work: Accept 5 mL", "SG-1 needs work: Cut at 11 mL"]

  reword(tab, "DES-1", "The screen accepts up to 5 mL.")
  expect to_check(tab)[0] == "Accept 5 mL"
  expect tab.texts(css(".to-check del, .to-check ins")) == ["10", "5"]
}

test "Done and Not needed share Unaffected's key, and the record names them" {
  tab = reworked()
  expect tab.has_text(css(".keys"), "Done") and tab.has_text(css(".keys"), "Still needs work")
  for _ in 0..2 { tab.press("ctrl+.") }
  expect tab.texts(css(".question [role=alert]"))
    == ["Say why the work isn't needed. It goes in the report."]
  tab.type("Reason", "26 mL is still safe")
  tab.press("ctrl+.")
  go_to(tab, "Report")
  expect tab.texts(css(".history .badge:not(.lapsed)")) == ["Done", "Not needed"]
}

test "a Done that's taken back leaves its finding to check" {
  tab = reworked()
  tab.click("Done")
  take_back(tab, "REQ-1", "DES-1")
  expect to_check(tab)[0] == "Accept 10 mL" and verdict_buttons(tab)[0] == "Done"
}

test "a finding keeps its link in the queue when the change no longer comes to it" {
  tab = reworked()
  tab.click("Done")
  tab.click("Not needed")
  expect figures(tab)[0] == "1 of 3" and tab.is_focused("Reason")
  tab.type("Reason", "26 mL is still safe")
  tab.click("Not needed")
  expect queued(tab) == ["SG-1 → TST-1"] and figures(tab) == ["2 of 3", "2", "1", "0 of 1"]
  expect not can_sign(tab)

  go_to(tab, "Queue")
  expect tab.texts(css("#question")) == ["Does TST-1 still need work?"]
  tab.type("Reason", "The cut-off stays")
  tab.click("Not needed")
  expect map_statuses(tab) == ["Changed", "Reworked", "Cleared", "Cleared"]
  expect figures(tab) == ["3 of 3", "3", "0", "1 of 1"] and can_sign(tab)
  expect tab.texts(css(".spread")) == ["Reached DES-1.", "Stopped at SG-1."]
}

test "doing the rework keeps the rework list, with every finding to check" {
  tab = first_pass()
  open_item(tab, "DES-1")
  tab.type("Wording", "The screen accepts up to 10 mL.")
  expect tab.texts(css(".forecast"))
    == ["3 verdicts will lapse. 3 links will join the queue. 3 findings will become To check."]
  tab.click("Save")
  go_to(tab, "Queue")
  expect queued(tab) == ["REQ-1 → DES-1", "DES-1 → SG-1", "SG-1 → TST-1"]
  expect figures(tab) == ["0 of 3", "0", "3", "0 of 1"]
  tab.click("SG-1 → TST-1")
  expect verdict_buttons(tab)[0] == "Not needed"

  go_to(tab, "Report")
  expect tab.texts(css(".rework .id, .rework .reason span, .rework .state")) == [
    "DES-1", "Accept 10 mL", "To check", "SG-1", "Cut at 11 mL", "To check", "TST-1",
    "Check 11.5 mL", "To check",
  ]
  tab.click(role(:button, "Rework list"))
  expect downloaded_rows(tab).map(row => ([row[0]] + row[3..]).join(" | ")) == [
    "ID | Reason | From | After the change to | Review | State",
    "DES-1 | Accept 10 mL | REQ-1 | REQ-1 | Draft | To check",
    "SG-1 | Cut at 11 mL | DES-1 | REQ-1 | Draft | To check",
    "TST-1 | Check 11.5 mL | SG-1 | REQ-1 | Draft | To check",
  ]
}

// Goes to the report, and reads each finding's link and state.
fn reported_findings(tab: BrowserTab) -> List<Text> {
  go_to(tab, "Report")
  tab.texts(css(".findings li > p"))
}

// The design is checked, and then the safeguard and its test are reworked and checked too.
fn all_done() -> BrowserTab {
  tab = reworked()
  wait(1m)
  tab.click("Done")
  for _ in 0..2 { tab.click("Still needs work") }
  expect figures(tab) == ["3 of 3", "1", "2", "0 of 1"]
  go_to(tab, "Report")
  expect tab.texts(css(".reason span, .rework .state"))
    == ["Cut at 11 mL", "Open", "Check 11.5 mL", "Open"]

  import_changes(
    tab,
    2,
    "SG-1 | The motor is cut at 11 mL.\nTST-1 | Force the motor on. It's cut by 11.5 mL.",
  )
  wait(1m)
  tab.click("Done")
  tab.type("Reason", "Read it through")
  tab.click("Done")
  tab
}

test "the report and its download show what was found, what was done, and the check" {
  tab = all_done()
  expect figures(tab) == ["3 of 3", "3", "0", "1 of 1"] and can_sign(tab)
  expect reported_findings(tab) == ["REQ-1 → DES-1 Done", "DES-1 → SG-1 Done", "SG-1 → TST-1 Done"]
  expect tab.texts(css(".findings .wording"))[..4] == [
    "The screen accepts up to 25 mL.", "The screen accepts up to 10 mL.",
    "The motor is cut at 26 mL.", "The motor is cut at 11 mL.",
  ]
  expect tab.texts(css(".findings li:last-child dl > *")) == [
    "Needs work",
    "Check 11.5 mL Mar 1, 2027, 9:00 AM",
    "Needs work",
    "Check 11.5 mL Mar 1, 2027, 9:01 AM",
    "When first raised",
    "Force the motor on. It's cut by 26.5 mL.",
    "Now",
    "Force the motor on. It's cut by 11.5 mL.",
    "Done",
    "Read it through Mar 1, 2027, 9:02 AM",
  ]

  tab.click(role(:button, "Findings"))
  expect downloaded_rows(tab).map(row => (row[..3] + row[4..8]).join(" | ")) == [
    "From | To | State | To, when first raised | To, now | Closing verdict | Closing reason",
    "REQ-1 | DES-1 | Done | The screen accepts up to 25 mL. | The screen accepts up to 10 mL. | Done | ",
    "DES-1 | SG-1 | Done | The motor is cut at 26 mL. | The motor is cut at 11 mL. | Done | ",
    "SG-1 | TST-1 | Done | Force the motor on. It's cut by 26.5 mL. | Force the motor on. It's cut by 11.5 mL. | Done | Read it through",
  ]
}

test "reworked items say so, and the change that reached them didn't stop there" {
  tab = all_done()
  expect map_statuses(tab) == ["Changed", "Reworked", "Reworked", "Reworked"]
  go_to(tab, "Items")
  expect tab.texts(css("tbody tr > :nth-child(5)"))
    == ["Changed", "Reworked", "Reworked", "Reworked"]
  go_to(tab, "Report")
  expect tab.texts(css(".spread")) == [
    "Reached DES-1, SG-1, and TST-1.",
    "Reached SG-1 and TST-1.",
    "Reached TST-1.",
    "Nothing follows it.",
  ]
}

test "work that's undone after signing is to check again, and can't be called Done" {
  tab = all_done()
  go_to(tab, "Report")
  sign(tab, "Ines")
  reword(tab, "TST-1", "Force the motor on. It's cut by 26.5 mL.")
  expect figures(tab) == ["2 of 3", "2", "1", "0 of 1"] and to_check(tab)[0] == "Check 11.5 mL"
  expect verdict_buttons(tab) == ["Not needed", "Still needs work"]
  expect reported_findings(tab)[2] == "SG-1 → TST-1 To check" and tab.count(css("#signature")) == 0
}

test "taking back a link's only Needs work ends its finding, and leaves those beneath to check" {
  tab = first_pass()
  take_back(tab, "REQ-1", "DES-1")
  expect verdict_buttons(tab) == ["Unaffected", "Needs work"] and to_check(tab).is_empty()
  tab.click("Unaffected")
  expect figures(tab) == ["1 of 3", "1", "2", "0 of 1"]
  expect reported_findings(tab) == ["DES-1 → SG-1 To check", "SG-1 → TST-1 To check"]
}

test "taking back a second Needs work leaves the finding as the first one had it" {
  tab = first_pass()
  reword(tab, "DES-1", "The screen accepts up to 12 mL.")
  tab.type("Reason", "12 is too much")
  tab.click("Still needs work")
  reasons = css(".findings li:first-child .given")
  expect reported_findings(tab).size == 3
    and tab.texts(reasons) == ["Accept 10 mL", "12 is too much"]
  expect tab.texts(css(".reason span"))[0] == "12 is too much"

  take_back(tab, "REQ-1", "DES-1")
  expect to_check(tab)[0] == "Accept 10 mL" and verdict_buttons(tab)[0] == "Done"
  expect reported_findings(tab)[0] == "REQ-1 → DES-1 To check"
    and tab.texts(reasons) == ["Accept 10 mL"]
}

fn add_second_test(tab: BrowserTab) { import_changes(tab, 1, "TST-2 | Test | Try it. | SG-1") }

test "a finding on an added test is taken out with it, and is to check if it's added again" {
  tab = begin_with(limits)
  add_second_test(tab)
  rule_needs_work(tab, "Too vague")
  remove(tab, "TST-2")
  expect queued(tab).is_empty() and can_sign(tab) and tab.count(css(".rework li")) == 0
  expect reported_findings(tab) == ["SG-1 → TST-2 Taken out"]
  expect tab.texts(css(".findings dd")) == ["Too vague Mar 1, 2027, 9:00 AM", "Try it.", "Removed"]

  add_second_test(tab)
  expect verdict_buttons(tab)[0] == "Not needed" and figures(tab) == ["0 of 1", "0", "1", "1 of 1"]
  expect reported_findings(tab) == ["SG-1 → TST-2 To check"]
}
