// Typing in the Follows field of an item's dialog.
import test_tabs { BrowserTab, css }
import ./steps {
  begin_with, figures, go_to, kept, kept_review, open_item, pump, queued, remove, reword,
}

with test_tabs

const field = "#follows"

// The item's links as the browser keeps them, or none if it doesn't keep the item.
fn saved_links(tab: BrowserTab, id: Str) -> List<Text>? {
  kept_review(tab).trace.now.get(id)?.follows
}

fn is_told(tab: BrowserTab, typed: Str) -> Bool {
  tab.texts(css("dialog .problems li")).any(problem => problem.contains("“{typed}”"))
}

// A design that follows REQ-5, and then REQ-120 down to REQ-1.
fn newest_first() -> BrowserTab {
  begin_with(["DES-1,,The screen,REQ-5"] + List.filled_by(120, n => "REQ-{120 - n},,A rule,"))
}

test "an ID that's left in Follows stops Save, until Enter adds it" {
  tab = begin_with(pump)
  open_item(tab, "DES-2")
  tab.type(css(field), "REQ-2")
  tab.press("tab")
  tab.click("Save")
  expect is_told(tab, "REQ-2") and saved_links(tab, "DES-2") == ["REQ-1"]

  tab.press_in(css(field), "enter")
  expect tab.is_focused(css(field)) and tab.value(css(field)) == ""
  tab.click("Save")
  expect saved_links(tab, "DES-2") == ["REQ-1", "REQ-2"]
  reword(tab, "REQ-2", "Each dose is logged.")
  expect queued(tab) == ["REQ-2 → DES-2", "REQ-2 → DES-3"]
  expect figures(tab) == ["0 of 2", "0", "0", "1 of 1"]
}

test "Enter adds all of several IDs, or none if one is no item's" {
  tab = begin_with(pump)
  go_to(tab, "Items")
  tab.click("Add an item")
  tab.type("ID", "DES-4")
  tab.type("Wording", "The log screen.")
  tab.type(css(field), "REQ-1, REQ-9")
  tab.press("enter")
  expect is_told(tab, "REQ-1, REQ-9") and saved_links(tab, "DES-4") is none
  expect not tab.is_visible("Remove: REQ-1")

  tab.type(css(field), "REQ-1, REQ-2")
  tab.press("enter")
  expect tab.is_visible("Remove: REQ-1")
  tab.click("Save")
  expect saved_links(tab, "DES-4") == ["REQ-1", "REQ-2"]
}

test "Enter on a whole ID adds that item, and Enter on another suggestion adds that one" {
  set_time_limit(120s)
  has_moved = each(false, true)
  tab = newest_first()
  open_item(tab, "DES-1")
  tab.type(css(field), "REQ-1")
  if has_moved { tab.press("down") }
  tab.press("enter")
  tab.click("Save")
  expect saved_links(tab, "DES-1") == ["REQ-5", if has_moved { "REQ-120" } else { "REQ-1" }]
}

test "a range that's left in Follows is told apart from other text" {
  (typed, advice) = each(
    ("REQ-1 - REQ-2", "“-” after REQ-1 may mean a range. List each ID instead."),
    (
      "log",
      "Press Enter there on the IDs of items in this review, pick a suggestion, or clear it.",
    ),
  )
  tab = begin_with(pump)
  open_item(tab, "DES-2")
  tab.type(css(field), typed)
  tab.press("tab")
  tab.click("Save")
  expect tab.texts(css(".problems li")) == ["“{typed}” in Follows isn't a link yet. {advice}"]
}

test "Enter on text that's no whole ID picks the marked suggestion" {
  tab = begin_with(["REQ-1,,One,", "REQ-90,,Ninety,", "DES-1,,The screen,REQ-1"])
  open_item(tab, "DES-1")
  tab.type(css(field), "REQ-9")
  tab.press("enter")
  tab.click("Save")
  expect saved_links(tab, "DES-1") == ["REQ-1", "REQ-90"]
}

// Each ID here begins one that's listed before it, and so would be suggested first.
const shadowed: List<Text> = [
  "REQ-10,,Ten,", "REQ-20,,Twenty,", "REQ-30,,Thirty,", "DES-10,,Unlike REQ-2,", "REQ-1,,One,",
  "REQ-2,,Two,", "REQ-3,,Three,", "DES-1,,The screen,REQ-1",
]

// What's typed for DES-1 once REQ-3 has been removed, and what it follows if Enter can take that.
table Typed | text: Str             | links: Str? {
  one       | "REQ-2"               | "REQ-1 REQ-2"
  several   | " req-2;REQ-10 REQ-1" | "REQ-1 REQ-2 REQ-10"
  linked    | "REQ-1"               | "REQ-1"
  removed   | "REQ-3"               | "REQ-1 REQ-3"
  itself    | "DES-1"               | none
  range     | "REQ-1 - REQ-10"      | none
  unknown   | "REQ-2, REQ-9"        | none
}

type Ending = save | enter | enter_with_the_list_closed

test "whatever is typed in Follows, exactly that is saved, or nothing is and she's told" {
  set_time_limit(120s)
  (typed, ending) = (each(Typed.all), each(Ending.all))
  tab = begin_with(shadowed)
  remove(tab, "REQ-3")
  open_item(tab, "DES-1")
  tab.type("Wording", "A new screen")
  before = kept(tab)
  tab.type(css(field), typed.text)
  if ending != :enter { tab.press("tab") }
  if ending != :save { tab.press_in(css(field), "enter") }
  tab.click("Save")
  if ending != :save and typed.links is some(links) {
    expect tab.count(css("dialog")) == 0 and saved_links(tab, "DES-1")?.join(" ") == links
  } else {
    expect tab.count(css("dialog .problems li")) == 1 and kept(tab) == before
  }
}
