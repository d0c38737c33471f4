// Reviews that can't be read, or whose links can't be followed.
import json
import test_tabs { css, open_tab }
import ./rules/trace { Item, Items, Trace }
import ./steps { Source, begin_with, kept, open_from, reword, set_kept }

with test_tabs

test "a kept review that can't be read is reported" {
  tab = open_tab("/")
  set_kept(tab, `{"review":7}`)
  tab.reload()
  expect tab.has_text(css(".pitch [role=alert]"), "can't be read")
}

test "a kept review whose links run in a circle can't be read" {
  tab = begin_with(["DES-1,,One,", "DES-2,,Two,DES-1", "DES-3,,Three,DES-2"])
  reword(tab, "DES-1", "New")
  circular = (kept(tab) else panic("the review is kept")).replace(
    `"New","follows":[]`,
    `"New","follows":["DES-3"]`,
  )
  set_kept(tab, circular)
  tab.reload()
  expect tab.count(css(".question")) == 0
  expect tab.has_text(css(".pitch [role=alert]"), "can't be read")
  tab.click("Save what was kept")
  expect tab.downloads()[0].text() == circular
}

// Designs with the IDs A, B and C. "A BA" is A, and B following A.
table Links         | before: Str | now: Str   | is_sound: Bool {
  straight          | "A BA CB"   | "A BA CB"  | true
  moved_and_removed | "A BA CB"   | "A CA"     | true
  loop_on_itself    | "A BA"      | "AA BA"    | false
  circle_now        | "A BA CB"   | "AC BA CB" | false
  circle_before     | "AB BA C"   | "C"        | false
  through_a_dropped | "A BA"      | "AB B"     | false
  through_a_removed | "A BA CB"   | "AC CB"    | false
  repeated          | "A BA"      | "A BAA"    | false
  leading_nowhere   | "A BA"      | "A BC"     | false
}

fn designs(outline: Str) -> Items {
  Map.of(outline.words().list(), word => {
    ids: List<Text> = word.chars.list().map(letter => "{letter}")
    (ids[0], Item { kind: :design, wording: "Words", follows: ids[1..] })
  })
}

test "wherever a review comes from, it opens just when its links can be followed" {
  set_time_limit(120s)
  links = each(Links.all)
  items = json.encode(Trace { before: designs(links.before), now: designs(links.now) })
  tab = open_from(each(Source.all), `{"title":"T","verdicts":[],"lapses":[],"trace":` + items + "}")
  expect tab.is_visible("Import wording") == links.is_sound
  expect tab.is_visible("Try the example") != links.is_sound
}
