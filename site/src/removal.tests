import test_tabs { BrowserTab, css, role }
import ./steps {
  begin_with, can_sign, chain, downloaded_rows, figures, go_to, import_changes, import_whole_set,
  queued, remove, reword, rule_needs_work,
}

with test_tabs

test "removing a safeguard doesn't get round the removal of its only test" {
  tab = begin_with(chain)
  remove(tab, "TST-1")
  remove(tab, "SG-1")
  expect not can_sign(tab)
}

test "a removed test takes a verdict, and isn't cleared or valid after it" {
  tab = begin_with(chain)
  remove(tab, "TST-1")
  expect queued(tab) == ["SG-1 → TST-1"]
  tab.click("Unaffected")
  expect figures(tab) == ["1 of 1", "0", "0", "0 of 1"] and not can_sign(tab)
}

test "a safeguard that an import leaves out is counted until its loss is accepted" {
  tab = begin_with(chain)
  expect import_whole_set(tab, chain[..3]) == ["2 links will join the queue."]
  expect queued(tab) == ["DES-1 → SG-1", "SG-1 → TST-1"] and figures(tab)[3] == "0 of 1"
  for _ in 0..2 { tab.click("Unaffected") }
  expect figures(tab) == ["2 of 2", "0", "0", "0 of 0"] and can_sign(tab)
  expect tab.texts(css(".change")) == ["SG-1 removed", "TST-1 removed"]
  expect tab.texts(css(".lost"))
    == ["Lost the link DES-1 → SG-1: Unaffected", "Lost the link SG-1 → TST-1: Unaffected"]
  expect tab.texts(css(".history td b")) == ["DES-1 → SG-1", "SG-1 → TST-1"]
}

test "a removed safeguard that needs work blocks sign-off until it's restored and checked" {
  tab = begin_with(chain)
  _ = import_whole_set(tab, chain[..3])
  rule_needs_work(tab, "Keep the cut-off")
  tab.click("Unaffected")
  expect figures(tab) == ["2 of 2", "0", "1", "0 of 1"] and not can_sign(tab)

  expect import_whole_set(tab, chain)
    == ["2 verdicts will lapse. 1 link will join the queue. 1 finding will become To check."]
  expect figures(tab) == ["0 of 1", "0", "1", "1 of 1"]
  expect queued(tab) == ["DES-1 → SG-1"] and not can_sign(tab)
  go_to(tab, "Queue")
  expect tab.texts(css(".asked-for, .since")) == ["Keep the cut-off", "SG-1 is back."]
  tab.click("Done")
  expect tab.is_visible("The change goes no further")
  expect figures(tab) == ["1 of 1", "1", "0", "1 of 1"]
  expect can_sign(tab) and tab.count(css(".lapsed")) == 2 and tab.count(css(".rework li")) == 0
}

test "a reworded requirement's only design takes a verdict when it's removed" {
  tab = begin_with(chain[..3])
  reword(tab, "REQ-1", "A bolus is at most 10 mL.")
  remove(tab, "DES-1")
  expect queued(tab) == ["REQ-1 → DES-1"]
  rule_needs_work(tab, "Design the new limit")
  expect figures(tab) == ["1 of 1", "0", "1", "0 of 0"] and can_sign(tab)
  expect tab.texts(css(".spread"))[0] == "Reached DES-1."
}

test "a safeguard that's moved is asked about through the link that it dropped" {
  tab = begin_with(chain)
  import_changes(tab, 2, """
      DES-2 | Design    | The pump refuses more than 25 mL. | REQ-1
      SG-1  | Safeguard | The motor is cut at 26 mL.        | DES-2
      """)
  expect queued(tab).sorted() == ["DES-1 → SG-1", "DES-2 → SG-1"]
  expect tab.count(css(".loss")) == 0
  tab.click("DES-1 → SG-1")
  expect tab.texts(css(".loss")) == ["The link from DES-1 to SG-1 was dropped."]
  expect tab.is_visible("It holds without this link")
  tab.click(each("DES-1 → SG-1", "DES-2 → SG-1"))
  tab.click("Unaffected")
  expect tab.is_visible("SG-1, Waiting")
  tab.click("Unaffected")
  expect tab.is_visible("SG-1, Cleared")
}

test "a card shows both wordings, and says that its item was removed" {
  tab = begin_with(chain[..3])
  reword(tab, "REQ-1", "A bolus is at most 10 mL.")
  remove(tab, "DES-1")
  expect tab.is_visible("Does removing DES-1 leave work to do?")
    and tab.is_visible("Accepts its removal")
  expect tab.texts(css(".loss")) == ["DES-1 was removed."]
  expect tab.texts(css(".passage .badge")) == ["reworded", "removed"]
  expect tab.texts(css(".question del")) == ["25", "The screen accepts up to 25 mL."]
  expect tab.texts(css(".question ins")) == ["10"]
}

test "a removed safeguard's card says how its block is lifted" {
  tab = begin_with(chain)
  _ = import_whole_set(tab, chain[..3])
  expect tab.texts(css(".loss")) == [
    "SG-1 was removed. A removed safeguard blocks sign-off until every link into it is ruled Unaffected.",
  ]
  tab.click("Unaffected")
  expect tab.texts(css(".loss")) == ["SG-1 and TST-1 were both removed."]
  expect tab.texts(css(".passage .wording"))
    == ["The motor is cut at 26 mL.", "Force the motor on. It's cut there."]
}

// SG-1 and TST-1 were removed, and she wants SG-1 kept.
fn with_safeguard_missed() -> BrowserTab {
  tab = begin_with(chain)
  _ = import_whole_set(tab, chain[..3])
  rule_needs_work(tab, "Keep the cut-off")
  tab.click("Unaffected")
  tab
}

test "every screen marks a removed safeguard that still blocks" {
  tab = with_safeguard_missed()
  block = "SG-1 was removed. To lift the block, restore it, or rule every link into it Unaffected."
  expect tab.texts(css(".ending p")) == [block]
  expect tab.is_visible("SG-1, Removed, not covered") and tab.is_visible("TST-1, Removed")
  expect tab.is_visible(role(:img, "DES-1 → SG-1, needs work"))
  expect tab.is_visible(role(:img, "SG-1 → TST-1, unaffected"))
  go_to(tab, "Items")
  expect tab.texts(css("tbody tr > :nth-child(5)"))[2..] == ["Removed Not covered", "Removed"]
  go_to(tab, "Report")
  expect tab.texts(css(".blockers p")) == [block]
  expect tab.texts(css(".coverage span"))
    == ["Not covered", "It was removed, and its loss hasn't been accepted."]
}

test "a removed safeguard stops blocking once its Needs work is taken back and its loss accepted" {
  tab = with_safeguard_missed()
  tab.click("Take back Needs work on DES-1 → SG-1")
  for _ in 0..2 { tab.click("Unaffected") }
  expect tab.is_visible("SG-1, Removed") and can_sign(tab) and tab.count(css(".coverage li")) == 0
}

test "a removed safeguard's buttons fit a phone" {
  tab = with_safeguard_missed()
  tab.resize(360, 740)
  expect not tab.overflows_horizontally(css(".blockers li"))
}

test "a removed safeguard that's restored blocks again until it has its test" {
  tab = with_safeguard_missed()
  tab.click("Restore SG-1")
  tab.click("Restore")
  tab.click("Done")
  tab.click("Unaffected")
  expect tab.texts(css(".blockers p")) == ["SG-1 has no valid test. TST-1 was removed."]
}

test "the rework list and the downloads have a removed item, marked, with its wording" {
  tab = with_safeguard_missed()
  go_to(tab, "Report")
  expect tab.texts(css(".rework .id, .rework .badge, .rework .wording"))
    == ["SG-1", "Removed", "The motor is cut at 26 mL.", "Open"]
  expect tab.texts(css(".reason > *")) == ["Keep the cut-off", "From DES-1. SG-1 was removed."]

  tab.click(role(:button, "Rework list"))
  expect downloaded_rows(tab)[1..].map(row => row.join(" | ")) == [
    "SG-1 | Safeguard (removed) | The motor is cut at 26 mL. | Keep the cut-off | DES-1 | SG-1 | Draft | Open",
  ]
  tab.click(role(:button, "Verdicts"))
  expect downloaded_rows(tab).map(row => row[8..].join(" | ")) == [
    "To, as seen | To, before | Loss",
    " | The motor is cut at 26 mL. | SG-1 was removed.",
    " | Force the motor on. It's cut there. | SG-1 and TST-1 were both removed.",
  ]
}

test "the report follows a dropped link's change down, once it's ruled to need work" {
  tab = begin_with(chain)
  import_changes(tab, 1, "ID,Wording,Follows\nDES-1,The screen accepts up to 25 mL.,")
  go_to(tab, "Report")
  expect tab.texts(css(".lost, .spread")) == ["Lost the link REQ-1 → DES-1: Waiting"]

  go_to(tab, "Queue")
  rule_needs_work(tab, "Find it a requirement")
  rule_needs_work(tab, "Check the limit")
  go_to(tab, "Report")
  expect tab.texts(css(".lost, .spread"))
    == ["Lost the link REQ-1 → DES-1: Needs work", "Reached SG-1. Still to judge: TST-1."]
  expect tab.texts(css(".reason small"))
    == ["From REQ-1. The link from REQ-1 to DES-1 was dropped.", "From DES-1"]
}
