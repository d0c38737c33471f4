import test_tabs { css, open_tab }
import ./example

with test_tabs

test "pasted items are counted, and begin a review with nothing waiting" {
  tab = open_tab("/")
  expect tab.is_disabled("Start the review") and tab.count(css(".problems")) == 0
  tab.paste("Linked items", example.items)
  expect tab.texts(css(".census"))
    == ["4 requirements, 5 designs, 3 safeguards, and 7 tests, with 16 links."]
  tab.click("Start the review")
  expect tab.count(css(".node.not_reached")) == 19 and tab.count(css(".question")) == 0
}

test "a broken link is reported with its line, and the review can't start" {
  tab = open_tab("/")
  tab.paste("Linked items", "REQ-1,,Top\nDES-1,,Below,REQ-7")
  expect tab.texts(css(".problems li"))
    == ["Line 2: DES-1 follows REQ-7, but there's no such item."]
  expect tab.is_disabled("Start the review")
}

test "a column of links under an unknown heading isn't passed over in silence" {
  tab = open_tab("/")
  tab.paste("Linked items", "ID,Text,Owned by\nREQ-1,Top,\nDES-1,Below,REQ-1")
  expect tab.has_text(css(".problems"), "Nothing is linked.")
  expect tab.texts(css(".ignored")) == ["These columns aren't read: Owned by."]
}

test "a dropped file fills the field, unless it isn't text" {
  tab = open_tab("/")
  tab.add_file("items.xlsx", "application/zip", [0xff, 0xfe, 0x00])
  tab.drop_files(css(".paste"), ["items.xlsx"])
  expect tab.has_text(css(".paste [role=alert]"), "isn't UTF-8 text")
  tab.add_file("items.csv", "text/csv", "REQ-1,,Top\nDES-1,,Below,REQ-1".bytes)
  tab.drop_files(css(".paste"), ["items.csv"])
  expect not tab.is_disabled("Start the review") and tab.count(css(".paste [role=alert]")) == 0
}

test "six of a table's problems are listed, and the rest are counted" {
  tab = open_tab("/")
  tab.paste("Linked items", List.filled_by(8, n => "REQ-{n + 1},").join("\n"))
  expect tab.texts(css(".problems li"))
    == List.filled_by(6, n => "Line {n + 1}: REQ-{n + 1} has no wording.") + ["And 2 more."]
}

test "a dash that isn't a hyphen is no bullet in Follows, and its row is refused" {
  tab = open_tab("/")
  tab.paste("Linked items", "REQ-1,,One,\nDES-1,,Two,– REQ-1")
  expect tab.texts(css(".problems li")) == ["Line 2: DES-1 follows –, but there's no such item."]
  expect tab.is_disabled("Start the review")
}
