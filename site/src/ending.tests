import test_tabs { css, open_tab }
import ./example
import ./steps {
  begin_with, figures, go_to, import_changes, judge_example, on_card, open_example, pump, remove,
}

with test_tabs

test "a review with no change asks for one" {
  tab = open_tab("/")
  tab.paste("Linked items", example.items)
  tab.click("Start the review")
  expect tab.is_visible("What has changed?") and figures(tab) == ["0 of 0", "0", "0", "3 of 3"]
  tab.click("Import new wording")
  expect tab.is_visible("New wording")
}

test "a change that affects nothing stops at once" {
  tab = open_example()
  tab.click("Unaffected")
  tab.click("Unaffected")
  expect figures(tab) == ["2 of 4", "1", "0", "3 of 3"]
  tab.click("Unaffected")
  tab.click("Unaffected")
  expect tab.is_focused(css("#question")) and tab.has_text(css(".ending"), "Nothing needs work.")
}

test "a safeguard whose test needs work blocks the end, until that's reworked and judged" {
  tab = open_example()
  judge_example(tab)
  expect figures(tab) == ["9 of 9", "4", "4", "2 of 3"]
  expect tab.texts(css(".blockers p")) == ["SG-1 has no valid test. TST-2 needs work."]

  tab.click("Rework TST-2")
  tab.type("Wording", "Force the motor to run on. It's cut before 11 mL.")
  tab.click("Save")
  expect on_card(tab) == ["REQ-1", "DES-1", "SG-1", "TST-2"] and figures(tab)[3] == "2 of 3"
  tab.click("Done")
  expect tab.has_text(css(".ending"), "3 items need work.")
    and figures(tab) == ["9 of 9", "5", "3", "3 of 3"]
}

test "a new test unblocks a safeguard once it's judged" {
  tab = open_example()
  judge_example(tab)
  tab.click("Add a test for SG-1")
  tab.type("ID", "V-1")
  tab.type("Wording", "It's cut before 11 mL.")
  tab.click("Save")
  expect figures(tab) == ["9 of 10", "4", "4", "2 of 3"]
  tab.click("Unaffected")
  expect tab.is_visible("The change goes no further")
}

test "removing a safeguard's only test blocks the end, though no change came near it" {
  tab = open_example()
  for _ in 0..4 { tab.click("Unaffected") }
  remove(tab, "TST-7")
  tab.click("Unaffected")
  expect tab.texts(css(".blockers p")) == ["SG-3 has no valid test. TST-7 was removed."]
  tab.click("Restore TST-7")
  tab.click("Restore")
  expect tab.is_visible("The change goes no further")
}

test "ten safeguards with no valid test are listed, and the rest are counted" {
  tab = begin_with(["REQ-1,,A rule,"] + List.filled_by(12, n => "SG-{n + 1},,A guard,REQ-1"))
  expect tab.texts(css(".blockers b")) == List.filled_by(10, n => "SG-{n + 1} has no valid test.")
  expect tab.texts(css(".blockers li"))[10..] == ["And 2 more."]
}

test "relinking a safeguard's only test covers it again, and lapses the verdict on the loss" {
  tab = begin_with(pump)
  import_changes(tab, 1, "ID,Wording,Follows\nTST-2,Force the motor on. It's cut.,")
  tab.click("Unaffected")
  expect tab.texts(css(".blockers p"))
    == ["SG-1 has no valid test. TST-2 is no longer linked to it."]
  expect figures(tab) == ["1 of 1", "1", "0", "0 of 1"]

  for button in ["Relink TST-2", "Use the original", "Save"] { tab.click(button) }
  expect figures(tab) == ["0 of 0", "0", "0", "1 of 1"]
  go_to(tab, "Report")
  expect tab.texts(css(".history td:is(:first-child, :last-child)"))
    == ["SG-1 → TST-2", "Lapsed because the link changed"]
}
