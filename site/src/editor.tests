import test_tabs { css, open_tab, role }
import ./steps {
  go_to, import_changes, on_card, open_example, open_item, queued, reword, rule_needs_work,
}

with test_tabs

test "rewording a judged item says what will lapse, and then brings its link back" {
  tab = open_example()
  rule_needs_work(tab, "Lower the limit")
  tab.click("DES-1 → TST-1")
  tab.click("Unaffected")
  open_item(tab, "DES-1")
  tab.type("Wording", "The dose screen accepts 0.1 to 10.0 mL.")
  expect tab.texts(css(".forecast"))
    == ["2 verdicts will lapse. 2 links will join the queue. 1 finding will become To check."]
  tab.click("Save")
  go_to(tab, "Queue")
  expect on_card(tab) == ["REQ-1", "DES-1"] and queued(tab).size == 6
  expect tab.has_text(css(".asked-again"), "“Needs work” lapsed because DES-1 changed.")
}

test "saving the same wording, with spaces round it, lapses nothing" {
  tab = open_example()
  tab.click("Unaffected")
  open_item(tab, "DES-1")
  tab.type("Wording", " {tab.value("Wording")}\n")
  tab.click("Save")
  go_to(tab, "Queue")
  expect queued(tab).size == 3
}

test "going back to the original wording closes an edit's links" {
  tab = open_example()
  tab.click("Edit REQ-1")
  tab.click("Use the original")
  tab.click("Save")
  expect queued(tab) == ["REQ-2 → DES-2", "REQ-2 → DES-3"]
}

test "going back to the original links leaves no original to go back to" {
  tab = open_example()
  import_changes(tab, 1, "ID,Wording,Follows\nDES-2,Finer steps,REQ-2")
  open_item(tab, "DES-2")
  tab.click("Use the original")
  tab.click("Save")
  open_item(tab, "DES-2")
  expect tab.is_visible("Save") and not tab.is_visible("Use the original")
}

test "a removed item's followers are asked about, until it's restored" {
  tab = open_example()
  tab.click("DES-5, Not reached")
  tab.click("Remove")
  expect tab.is_visible("DES-5 was removed.") and queued(tab).last() == "DES-5 → SG-3"
  tab.click("DES-5, Removed")
  tab.click("Restore")
  expect queued(tab).size == 4
}

test "a new item needs an ID that's free, and is linked by picking" {
  tab = open_example()
  go_to(tab, "Items")
  tab.click("Add an item")
  tab.click("Save")
  expect tab.texts(css(".problems li")) == ["The ID is missing."]
  tab.type("ID", "req-3")
  tab.type("Wording", "Cut the power, and listen.")
  tab.click("Save")
  expect tab.texts(css(".problems li")) == ["REQ-3 is already taken."]

  tab.type("ID", "tst-8")
  tab.type(css("#follows"), "silent stop")
  tab.click(
    role(
      :option,
      "SG-3 Against a silent stop, the pump warns 30 minutes before the battery is empty.",
    )
  )
  tab.click("Save")
  go_to(tab, "Queue")
  tab.click("SG-3 → TST-8")
  expect tab.is_visible("Does TST-8 need work to check SG-3?")
    and tab.is_visible("is newly followed by")
}

test "Escape asks before it throws away what was typed" {
  tab = open_example()
  tab.click("Edit DES-1")
  tab.type("Wording", "Half a thou")
  tab.press("escape")
  tab.click("Keep editing")
  expect tab.value("Wording") == "Half a thou"
  tab.press("escape")
  tab.click("Discard")
  expect tab.count(css("dialog")) == 0 and queued(tab).size == 4
}

test "a verdict that's taken back closes the links that it opened" {
  tab = open_example()
  rule_needs_work(tab, "Lower the limit")
  tab.click("DES-1, Needs work")
  tab.click("Take back REQ-1 → DES-1")
  tab.click("Cancel")
  expect queued(tab) == ["REQ-1 → DES-1", "REQ-1 → DES-2", "REQ-2 → DES-2", "REQ-2 → DES-3"]
}

test "wording that's changed in another tab lapses this tab's verdict" {
  tab = open_example()
  tab.click("Unaffected")
  reword(open_tab("/"), "REQ-1", "No bolus at all.")
  expect tab.has_text(css(".asked-again"), "lapsed because REQ-1 changed")
}

test "an open dialog says when another tab has changed its item" {
  tab = open_example()
  tab.click("Edit DES-1")
  expect tab.count(css(".overtaken")) == 0
  reword(open_tab("/"), "DES-1", "Up to 10 mL.")
  expect tab.texts(css(".overtaken q")) == ["Up to 10 mL."]
}
