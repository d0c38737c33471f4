import test_tabs { BrowserTab, css, wait }
import ./steps { go_to, judge_example, open_example, rule_needs_work }

with test_tabs

fn column(tab: BrowserTab, number: Int) -> List<Text> {
  tab.texts(css("tbody tr > :nth-child({number})"))
}

test "the Items table lists each item with its links and its status" {
  tab = open_example()
  rule_needs_work(tab, "Lower the limit")
  go_to(tab, "Items")
  expect column(tab, 1).size == 19 and tab.texts(css("tbody del")) == ["25", "30"]
  tab.type(css("input[type=search]"), "bolus")
  wait(1s)
  expect column(tab, 1) == ["REQ-1", "DES-1", "SG-1", "TST-1", "TST-3"]
  expect column(tab, 2) == ["Requirement", "Design", "Safeguard", "Test", "Test"]
  expect column(tab, 4)[1..] == ["REQ-1", "DES-1", "DES-1", "DES-2"]
  expect column(tab, 5) == ["Changed", "Needs work", "Waiting", "Waiting", "Not reached"]
}

test "the Items table marks just the safeguard that has no valid test" {
  tab = open_example()
  judge_example(tab)
  go_to(tab, "Items")
  expect column(tab, 5)[9..12] == ["Needs work No valid test", "Cleared", "Not reached"]
}
