import test_tabs { css, open_tab }
import ./steps { begin_with, on_card, open_example, queued, reword, rule_needs_work }

with test_tabs

test "the first link shows the change marked, and the item that follows it" {
  tab = open_example()
  expect queued(tab) == ["REQ-1 → DES-1", "REQ-1 → DES-2", "REQ-2 → DES-2", "REQ-2 → DES-3"]
  expect on_card(tab) == ["REQ-1", "DES-1"]
  expect tab.texts(css(".question del")) == ["25"]
  expect tab.texts(css(".question ins")) == ["10", ", or to 2 mL for a child"]
  expect tab.has_text(css(".target"), "The dose screen accepts a bolus of 0.1 to 25.0 mL")
}

test "unaffected opens nothing" {
  tab = open_example()
  tab.click("Unaffected")
  expect queued(tab) == ["REQ-1 → DES-2", "REQ-2 → DES-2", "REQ-2 → DES-3"]
}

test "needs work opens the links that its button names, and they show its reason" {
  tab = open_example()
  expect tab.is_visible("Carries on to SG-1 and TST-1")
  rule_needs_work(tab, "Lower the limit")
  expect queued(tab)[3..] == ["DES-1 → SG-1", "DES-1 → TST-1"]
  expect tab.value("Reason") == ""
  tab.click("DES-1 → SG-1")
  expect on_card(tab) == ["REQ-1", "DES-1", "SG-1"]
  expect tab.texts(css(".carried")) == ["DES-1 needs work: Lower the limit"]
}

test "Needs work names up to three items that it carries on to, and counts any more" {
  (count, named) = each((3, "TST-1, TST-2, and TST-3"), (4, "4 items"))
  tests = List.filled_by(count, n => "TST-{n + 1},,A test,DES-1")
  tab = begin_with(["REQ-1,,A rule,", "DES-1,,A design,REQ-1"] + tests)
  reword(tab, "REQ-1", "A new rule")
  expect tab.texts(css(".verdict.needs_work small")) == ["Carries on to {named}"]
}

test "a card three links down draws all the wording that its verdict will cover" {
  tab = open_example()
  rule_needs_work(tab, "Lower the limit")
  tab.click("DES-1 → SG-1")
  rule_needs_work(tab, "Cut it sooner")
  tab.click("SG-1 → TST-2")
  expect on_card(tab) == ["REQ-1", "DES-1", "SG-1", "TST-2"]

  // The struck-out 25 runs straight into the new 10.
  expect tab.texts(css(".passage .wording")) == [
    "The pump shall limit a single bolus dose to 2510 mL, or to 2 mL for a child.",
    "The dose screen accepts a bolus of 0.1 to 25.0 mL, and asks the nurse to confirm it.",
    "Against overdose, a second processor cuts the motor if a bolus passes 26 mL.",
    "Force the motor to run on. It's cut before 26.5 mL has been delivered.",
  ]
  expect tab.texts(css(".carried"))
    == ["DES-1 needs work: Lower the limit", "SG-1 needs work: Cut it sooner"]
}

test "needs work is refused without a reason" {
  tab = open_example()
  rule_needs_work(tab, "  ")
  expect tab.texts(css(".question [role=alert]"))
    == ["Say what has to be done. It goes on the rework list."]
  expect tab.is_focused("Reason") and queued(tab).size == 4
}

test "a double click judges one link" {
  tab = open_example()
  tab.double_click("Unaffected")
  expect queued(tab).size == 3
}

test "a link that's put off goes to the back, and keeps its half-typed reason" {
  tab = open_example()
  tab.type("Reason", "Ask Ola")
  tab.click("Later")
  expect queued(tab).last() == "REQ-1 → DES-1" and tab.value("Reason") == ""
  for _ in 0..3 { tab.click("Unaffected") }
  expect on_card(tab) == ["REQ-1", "DES-1"] and tab.value("Reason") == "Ask Ola"
}

test "a second reason to rework an item brings back the links below it" {
  tab = open_example()
  tab.click("REQ-1 → DES-2")
  rule_needs_work(tab, "Finer steps")
  tab.click("DES-2 → TST-3")
  tab.type("Reason", "Same weight")
  tab.click("Unaffected")
  tab.click("REQ-2 → DES-2")
  rule_needs_work(tab, "Halt sooner")
  tab.click("DES-2 → TST-3")
  expect tab.has_text(
    css(".asked-again"),
    "“Unaffected” lapsed because a verdict above it changed.",
  )
  tab.click("Use that reason")
  expect tab.value("Reason") == "Same weight"
}

test "verdicts outlast a reload, and two tabs add to the same review" {
  first = open_example()
  second = open_tab("/")
  first.click("Unaffected")
  second.click("Unaffected")
  first.reload()
  expect queued(first) == ["REQ-2 → DES-2", "REQ-2 → DES-3"] and queued(second) == queued(first)
}

test "the Queue tab counts the waiting links" {
  tab = open_example()
  rule_needs_work(tab, "Lower the limit")
  expect tab.texts(css("[role=tab] .badge")) == ["5"]
}

test "a link that comes back doesn't have its old reason typed in already" {
  tab = open_example()
  rule_needs_work(tab, "Lower the limit")
  reword(tab, "DES-1", "Up to 10 mL.")
  expect on_card(tab) == ["REQ-1", "DES-1"] and tab.value("Reason") == ""
}
