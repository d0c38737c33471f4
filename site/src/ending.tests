import test_tabs { css, open_tab }
import ./example
import ./steps { figures, judge_example, on_card, open_example, remove }

with test_tabs

test "a review with no change asks for one" {
  tab = open_tab("/")
  tab.paste("Linked items", example.items)
  tab.click("Start the review")
  expect tab.is_visible("What has changed?") and figures(tab) == ["0 of 0", "0", "0", "3 of 3"]
  tab.click("Import new wording")
  expect tab.is_visible("New wording")
}

test "a change that affects nothing stops at once" {
  tab = open_example()
  tab.click("Unaffected")
  tab.click("Unaffected")
  expect figures(tab) == ["2 of 4", "1", "0", "3 of 3"]
  tab.click("Unaffected")
  tab.click("Unaffected")
  expect tab.is_focused(css("#question")) and tab.has_text(css(".ending"), "Nothing needs work.")
}

test "a safeguard whose test needs work blocks the end, until that's reworked and judged" {
  tab = open_example()
  judge_example(tab)
  expect figures(tab) == ["9 of 9", "4", "4", "2 of 3"]
  expect tab.texts(css(".blockers p")) == ["SG-1 has no valid test. TST-2 needs work."]

  tab.click("Rework TST-2")
  tab.type("Wording", "Force the motor to run on. It's cut before 11 mL.")
  tab.click("Save")
  expect on_card(tab) == ["REQ-1", "DES-1", "SG-1", "TST-2"] and figures(tab)[3] == "2 of 3"
  tab.click("Done")
  expect tab.has_text(css(".ending"), "3 items need work.")
    and figures(tab) == ["9 of 9", "5", "3", "3 of 3"]
}

test "a new test unblocks a safeguard once it's judged" {
  tab = open_example()
  judge_example(tab)
  tab.click("Add a test for SG-1")
  tab.type("ID", "V-1")
  tab.type("Wording", "It's cut before 11 mL.")
  tab.click("Save")
  expect figures(tab) == ["9 of 10", "4", "4", "2 of 3"]
  tab.click("Unaffected")
  expect tab.is_visible("The change goes no further")
}

test "removing a safeguard's only test blocks the end, though no change came near it" {
  tab = open_example()
  for _ in 0..4 { tab.click("Unaffected") }
  remove(tab, "TST-7")
  tab.click("Unaffected")
  expect tab.texts(css(".blockers p")) == ["SG-3 has no valid test. TST-7 was removed."]
  tab.click("Restore TST-7")
  tab.click("Restore")
  expect tab.is_visible("The change goes no further")
}
