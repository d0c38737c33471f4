import test_tabs { BrowserTab, open_tab }
import ./steps { go_to, open_example }

with test_tabs

// Reloads the page, and returns whether the browser asked first.
fn asks_at_reload(tab: BrowserTab) -> Bool {
  tab.reload()
  tab.browser_messages() == ["Leave site?"]
}

test "a reload asks first while a verdict hasn't been saved" (has_room_again: Bool) {
  tab = open_example()
  tab.set_storage_full(true)
  tab.click("Unaffected")
  tab.set_storage_full(not has_room_again)
  tab.click("Unaffected")
  expect asks_at_reload(tab) != has_room_again
}

test "a reload asks first while a link that was put off has a half-typed reason" {
  tab = open_example()
  tab.type("Reason", "Ask Ola")
  tab.click("Later")
  expect asks_at_reload(tab)
}
