import test_tabs { css, open_tab }
import ./steps {
  begin_with, figures, go_to, on_card, open_example, pump, queued, reword, rule_needs_work,
}

with test_tabs

test "the queue can be worked from the keyboard, with the caret kept in the reason" {
  tab = open_example()
  tab.press("ctrl+enter")
  expect tab.is_focused("Reason") and figures(tab)[0] == "0 of 4"
  tab.type("Reason", "Lower the limit")
  tab.press("ctrl+enter")
  expect tab.is_focused("Reason") and figures(tab)[..3] == ["1 of 6", "0", "1"]
  tab.press("ctrl+.")
  tab.press("ctrl+.")
  expect figures(tab)[..3] == ["3 of 6", "1", "1"]
}

test "the focus goes to the next heading after a click, and to the next reason after a key" {
  tab = begin_with(pump)
  reword(tab, "REQ-1", "A bolus is at most 10 mL.")
  tab.click("Unaffected")
  expect tab.is_focused(css("h2", text: "Does this change reach DES-2?"))
  tab.press("ctrl+.")
  expect tab.is_focused("Reason") and on_card(tab) == ["REQ-1", "DES-3"]
  tab.press("ctrl+.")
  expect tab.is_focused(css("h2", text: "The change goes no further"))
}

test "a key that's held judges one link" {
  tab = open_example()
  tab.key_down("ctrl")
  tab.key_down(".")
  tab.key_repeat(".")
  tab.key_repeat(".")
  expect queued(tab).size == 3
}

test "the keys judge nothing while the card is out of sight" {
  tab = open_example()
  tab.click("Edit DES-1")
  tab.press("ctrl+.")
  tab.click("Cancel")
  go_to(tab, "Items")
  tab.press("ctrl+.")
  tab.press("?")
  expect tab.is_visible("Keyboard shortcuts")
  tab.click("Close")
  go_to(tab, "Queue")
  expect queued(tab).size == 4
}

test "Undo takes back an edit along with the lapses that it caused" {
  tab = open_example()
  expect tab.is_disabled("Undo")
  rule_needs_work(tab, "Lower the limit")
  reword(tab, "REQ-1", "A slip")
  expect figures(tab)[0] == "0 of 4"
  tab.click("Undo")
  expect figures(tab)[0] == "1 of 6"
  tab.press("ctrl+z")
  expect on_card(tab) == ["REQ-1", "DES-1"] and tab.count(css(".asked-again")) == 0
  tab.click("Redo")
  tab.reload()
  expect figures(tab)[0] == "1 of 6"
}

test "Undo can't erase another tab's verdict" {
  tab = open_example()
  tab.click("Unaffected")
  open_tab("/").click("Unaffected")
  tab.press("ctrl+z")
  expect tab.is_disabled("Undo") and figures(tab)[0] == "2 of 4"
}
