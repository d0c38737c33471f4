import test_tabs { BrowserTab, css }
import ./steps { open_example, rule_needs_work }

with test_tabs

fn nodes(tab: BrowserTab, status: Str) -> List<Text> { tab.texts(css(".node.{status} .name")) }

// Whether just these links are drawn with this class.
fn draws(tab: BrowserTab, class: Str, links: [Str]) -> Bool {
  tab.count(css(".edge.{class}")) == links.size
    and links.all(link => tab.count(css(".edge.{class}[aria-label^='{link},']")) == 1)
}

test "the map colors each item and link as it stands" {
  tab = open_example()
  rule_needs_work(tab, "Lower the limit")
  for _ in 0..2 { tab.click("Unaffected") }
  tab.click("DES-1 → SG-1")
  rule_needs_work(tab, "Cut it sooner")

  expect nodes(tab, "changed") == ["REQ-1", "REQ-2"]
  expect nodes(tab, "needs_work") == ["DES-1", "SG-1"]
  expect nodes(tab, "cleared") == ["DES-2"]
  expect nodes(tab, "waiting") == ["DES-3", "TST-1", "TST-2"]
  expect nodes(tab, "not_reached").size == 11
  expect tab.texts(css(".node:has(.untested) .name")) == ["SG-1"]

  expect draws(tab, "needs_work", ["REQ-1 → DES-1", "DES-1 → SG-1"])
  expect draws(tab, "unaffected", ["REQ-1 → DES-2", "REQ-2 → DES-2"])
  expect draws(tab, "waiting", ["REQ-2 → DES-3", "DES-1 → TST-1", "SG-1 → TST-2"])
  expect draws(tab, "current", ["REQ-2 → DES-3"]) and tab.count(css(".edge")) == 16
}
