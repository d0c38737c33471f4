import test_tabs { BrowserTab, css, open_tab }
import ./steps { go_to, judge_example, open_example, reword }

with test_tabs

fn fits(tab: BrowserTab) -> Bool { not tab.overflows_horizontally(css("html")) }

test "every screen fits a phone" {
  set_time_limit(120s)
  tab = open_tab("/")
  tab.resize(360, 740)
  expect fits(tab)
  tab.click("Try the example")
  expect fits(tab)
  judge_example(tab)
  for screen in ["Queue", "Items", "Report"] {
    go_to(tab, screen)
    expect fits(tab)
  }

  reword(tab, "DES-1", "The dose screen accepts up to 10 mL.")
  expect tab.is_visible("Still needs work") and fits(tab)
}

test "a printed draft says that it's one, and has no controls" {
  set_time_limit(120s)
  tab = open_example()
  go_to(tab, "Report")
  expect tab.is_visible("Print") and tab.is_visible("Import wording")
  tab.set_printing(true)
  expect not tab.is_visible("Print") and not tab.is_visible("Import wording")
  expect tab.is_visible(css(".history th button", text: "Verdict"))
  expect tab.is_visible("This is a draft. It can't be signed off until these are settled.")
}
