// The steps and readings that the page tests share.
import test_tabs { BrowserTab, css, open_tab }

pub fn open_example() -> BrowserTab {
  tab = open_tab("/")
  tab.click("Try the example")
  tab
}

pub fn queued(tab: BrowserTab) -> List<Text> { tab.texts(css(".up-next li")) }

// The IDs on the card, from the top of the trail down to the item in question.
pub fn on_card(tab: BrowserTab) -> List<Text> { tab.texts(css(".passage .id")) }

pub fn flag(tab: BrowserTab, reason: Str) {
  tab.type("Reason", reason)
  tab.click("Needs work")
}

pub fn go_to(tab: BrowserTab, screen: Str) { tab.click(css("[role=tab] span", text: screen)) }

// Opens an item's dialog from the table, on whichever screen the test was.
pub fn open_item(tab: BrowserTab, id: Str) {
  go_to(tab, "Items")
  tab.click("Edit {id}")
}

pub fn reword(tab: BrowserTab, id: Str, wording: Str) {
  open_item(tab, id)
  tab.type("Wording", wording)
  tab.click("Save")
  go_to(tab, "Queue")
}
