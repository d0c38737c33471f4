import test_tabs { BrowserTab, css, role, wait }
import ./steps {
  downloaded_rows, go_to, judge_example, kept, open_example, open_item, reword, rule_needs_work,
  set_kept, sign,
}

with test_tabs

fn signed() -> BrowserTab {
  tab = open_example()
  for _ in 0..4 { tab.click("Unaffected") }
  tab.click("Read the report and sign off")
  expect tab.is_disabled("Sign off")
  sign(tab, " Ines Vidal ")
  tab
}

test "the rework list gives each item's reasons, and where they came from" {
  tab = open_example()
  judge_example(tab)
  go_to(tab, "Report")
  expect tab.texts(css(".rework .id")) == ["DES-1", "DES-3", "SG-1", "TST-2"]
  expect tab.texts(css(".reason span"))
    == ["Lower the limit", "Read more often", "Cut it sooner", "Expect 11 mL"]
  expect tab.texts(css(".reason small")) == [
    "From REQ-1",
    "From REQ-2",
    "From DES-1, after the change to REQ-1",
    "From SG-1, after the change to REQ-1",
  ]
  expect tab.texts(css(".spread")) == [
    "Reached DES-1, SG-1, and TST-2. Stopped at DES-2 and TST-1.",
    "Reached DES-3. Stopped at DES-2, SG-2, and TST-4.",
  ]
  expect tab.texts(css(".coverage span")) == [
    "No valid test", "TST-2 needs work.", "Covered", "TST-5 is valid.", "Covered",
    "TST-7 is valid.",
  ]
  expect tab.is_visible("SG-1 has no valid test.") and not tab.is_visible("Sign off")
}

test "an item with two reasons is listed once, and a draft says what's still to judge" {
  tab = open_example()
  tab.click("Unaffected")
  rule_needs_work(tab, "Finer steps")
  rule_needs_work(tab, "Halt sooner")
  go_to(tab, "Report")
  expect tab.texts(css(".rework .id")) == ["DES-2"]
  expect tab.texts(css(".reason span")) == ["Finer steps", "Halt sooner"]
  expect tab.texts(css(".spread"))[1] == "Reached DES-2. Still to judge: DES-3 and TST-3."
  expect tab.is_visible("2 links are waiting for a verdict.") and not tab.is_visible("Sign off")
}

test "a signature outlasts a reload" {
  tab = signed()
  tab.reload()
  tab.click("Read the signed report")
  expect tab.has_text(css("#signature"), "Signed off by Ines Vidal on Mar 1, 2027")
  expect tab.is_visible("No item is ruled to need work.")
}

test "a signature isn't put on a change that another tab made as she signed" {
  tab = open_example()
  for _ in 0..4 { tab.click("Unaffected") }
  shown = kept(tab) else panic("the review is kept")
  reword(tab, "TST-6", "Give no doses.")
  changed = kept(tab) else panic("the review is kept")

  set_kept(tab, shown)
  go_to(tab, "Report")
  tab.type("Your name", "Ines")
  set_kept(tab, changed, is_heard: false)
  tab.click("Sign off")
  expect tab.count(css("#signature")) == 0
  expect tab.is_visible("The review changed while you were reading it. Please read it again.")
  expect tab.texts(css(".change")).last() == "TST-6 reworded"
  tab.click("Sign off")
  expect tab.count(css("#signature")) == 1
}

test "an edit after signing warns, and then takes the signature off" {
  tab = signed()
  open_item(tab, "TST-6")
  tab.type("Wording", "Give four doses.")
  expect tab.texts(css(".forecast")) == ["The sign-off will be taken off."]
  tab.click("Save")
  go_to(tab, "Report")
  expect tab.count(css("#signature")) == 0 and tab.is_visible("Sign off")
  expect tab.texts(css(".spread")).last() == "Nothing follows it."
}

test "the record keeps a lapsed verdict, with the wording that it saw" {
  tab = open_example()
  rule_needs_work(tab, "Lower the limit")
  tab.click("Unaffected")
  reword(tab, "DES-1", "Up to 10 mL")
  go_to(tab, "Report")
  expect tab.texts(css(".history td b")) == ["REQ-1 → DES-1", "REQ-1 → DES-2"]
  expect tab.texts(css(".history .badge")) == ["Needs work", "Unaffected"]
  expect tab.is_visible("Lapsed because DES-1 changed") and tab.count(css(".lapsed")) == 1

  tab.click(role(:button, "Verdicts"))
  expect downloaded_rows(tab)[1][1..] == [
    "REQ-1",
    "DES-1",
    "Needs work",
    "Lower the limit",
    "Lapsed because DES-1 changed",
    "The pump shall limit a single bolus dose to 25 mL.",
    "The pump shall limit a single bolus dose to 10 mL, or to 2 mL for a child.",
    "The dose screen accepts a bolus of 0.1 to 25.0 mL, and asks the nurse to confirm it.",
    "The dose screen accepts a bolus of 0.1 to 25.0 mL, and asks the nurse to confirm it.",
    "",
  ]
}

test "the downloaded rework list has a row for each reason, and says that it's a draft" {
  tab = open_example()
  judge_example(tab)
  go_to(tab, "Report")
  tab.click(role(:button, "Rework list"))
  rows = downloaded_rows(tab)
  expect rows.map(row => row[0]) == ["ID", "DES-1", "DES-3", "SG-1", "TST-2"]
  expect rows[4][3..] == ["Expect 11 mL", "SG-1", "REQ-1", "Draft", "Open"]
}

test "the record is in the order of the verdicts, whichever of them has lapsed" {
  tab = open_example()
  for _ in 0..2 {
    tab.click("Unaffected")
    wait(1m)
  }

  reword(tab, "DES-2", "Finer steps")
  go_to(tab, "Report")
  expect tab.texts(css(".history td b")) == ["REQ-1 → DES-1", "REQ-1 → DES-2"]
}

test "the downloaded rework list says whether it has been signed" {
  tab = open_example()
  rule_needs_work(tab, "Lower the limit")
  for _ in 0..5 { tab.click("Unaffected") }
  go_to(tab, "Report")
  tab.click(role(:button, "Rework list"))
  expect downloaded_rows(tab)[1][6..] == ["Not yet signed", "Open"]
  sign(tab, "Ines")
  tab.click(role(:button, "Rework list"))
  expect downloaded_rows(tab)[1][6..] == ["Signed off by Ines", "Open"]
}
