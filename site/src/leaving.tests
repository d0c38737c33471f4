// Work that hasn't been saved, and leaving the page over it.
import test_tabs { BrowserTab, css, open_tab }
import ./steps { go_to, open_example, open_import }

with test_tabs

// Reloads the page, and returns whether the browser asked first.
fn asks_at_reload(tab: BrowserTab) -> Bool {
  tab.reload()
  tab.browser_messages() == ["Leave site?"]
}

test "a verdict that can't be saved isn't lost in silence" {
  tab = open_example()
  tab.set_storage_full(true)
  tab.click("Unaffected")
  expect tab.has_text(css("body"), "Your changes couldn't be saved on this device.")
}

test "a reload asks first while a verdict hasn't been saved" {
  has_room_again = each(false, true)
  tab = open_example()
  tab.set_storage_full(true)
  tab.click("Unaffected")
  tab.set_storage_full(not has_room_again)
  tab.click("Unaffected")
  expect asks_at_reload(tab) != has_room_again
}

test "a reload asks first while a link that was put off has a half-typed reason" {
  tab = open_example()
  tab.type("Reason", "Ask Ola")
  tab.click("Later")
  expect asks_at_reload(tab)
}

table Field   | label: Str {
  first_items | "Linked items"
  reason      | "Reason"
  pass_all    | "Reason for them all"
  wording     | "Wording"
  follows     | "Follows"
  new_id      | "ID"
  new_item    | "Wording"
  new_wording | "New wording"
}

fn open_field(field: Field) -> BrowserTab {
  if field == :first_items { return open_tab("/") }
  tab = open_example()
  match field {
    :first_items | :reason => {}
    :pass_all => tab.click("All 2 unaffected…")
    :wording | :follows => tab.click("Edit DES-1")
    :new_id | :new_item => {
      go_to(tab, "Items")
      tab.click("Add an item")
    }
    :new_wording => open_import(tab)
  }

  tab
}

test "a reload asks first just when a field has typing in it" {
  (field, has_typed) = (each(Field.all), each(false, true))
  tab = open_field(field)
  if has_typed { tab.type(field.label, "Half a thou") }
  expect asks_at_reload(tab) == has_typed
}

test "a reload doesn't ask about a reason that was given, or whose link has closed" {
  tab = open_example()
  tab.type("Reason", "Same screen")
  tab.click("Unaffected")
  tab.type("Reason", "Half a thou")
  tab.click("Edit REQ-1")
  tab.click("Use the original")
  tab.click("Save")
  tab.reload()
  expect tab.browser_messages().is_empty()
}
